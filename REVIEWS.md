# Reviews

## 2027-01-09, at a56912b
I tried these on the built program, and found one bug:
- About 13,000 random runs of three windows, with comments, edits by hand, takes, drops and changing rules. Each save was compared with the same save without "latest".
- Odd numbers, names, paths, arguments and rules, and deep nesting. Files that were cut short, blank, deleted or linked, and `run` inside `run`.
- 40 windows at once, saves killed at random moments, signals, and programs that fork.
- 30,000 clashes of each kind, a shuffled list of 200,000 and a 20 MB value. No command took much over 2 s.

### Bug: removing a commented item from an array in a keyed entry panics, and then no window can open
    echo '{"keys": {"/projects": "name"}}' > s.json.rules
    echo '{"font": 11, "projects": [{"name": "web", "exclude": [
      // build output
      "dist", // safe to delete
      "logs"
    ]}]}' > s.json
    manywin run s.json sed -i '/"dist"/d; s/11/14/' {}
    manywin run s.json echo started

**Right:** the font is 14, `"dist"` goes with the comment at the end of its line, `// build output` stays, and the second command prints `started`. There's one window and no clash, comments are allowed, and NOTES.md says which of them go with a removal. Without the rules file, the program does just that.

**Seen:** the first command exits with 101 and `Panic at src/document.stet:276 "an edited entry has other comments"`. Nothing is merged, not even the font. From then on every `run`, `open` and `recover` of that file panics in the same way, so the application can't be started at all. `discard` frees it, at the cost of all of that window's changes.

The item needs a comment before it and another of its own, in the shared file. One that follows the opening bracket, as in `"exclude": [ // skipped`, counts as before it. `save` panics too, as does a `take` of a member that makes such a removal. It needs no "latest".

### For the owner to decide
I saw each of these. README.md, NOTES.md or the ticket allows them, but they could hurt.
1. **"latest" silently brings back what you removed from an array that's a single value.** Cover `"ports": [80, 443]`. One window removes 80, an older one adds 8080, and the file has `[80, 443, 8080]`, with no clash. So it goes for any array of just numbers, one under `"singles"`, and one inside a keyed entry.
2. **A covered group with a list in it keeps clashing, though you removed nothing.** Cover a group with a position and `"tabs": ["a"]`. Window 1 opens b, then window 2 opens c and wins. Each time that window 1 moves, it now waits, since b "would come back", and `take` needs `--restore`. The ticket asks for the saving window's group.
3. **Other covered changes still wait,** so cursor lines can still reach the list: an edit to a keyed entry that another window removed, and a keyed list that repeats an identity, if it would undo a member. These and 2 are the open questions in NOTES.md.
4. **A list with no key loses the promise about removed entries.** Remove `{"file": "a", "line": 1}`, let an older window move its cursor, and a is back, with no clash. That's so with or without "latest". An entry also returns if two windows each add it, and you remove it between their saves.
5. **A recovery lets an older value win.** A window writes a covered setting and dies unmerged. Another saves a newer value. The next recovery puts the dead window's value back.
6. **A comment that you type in a window is lost** when it closes, with no warning. That includes editing the settings as text in the application itself.
7. **A name that can never match is accepted.** `"latest": ["/recent/*/line"]` or `["/recent/line"]` does nothing, and those lines go on clashing. Only a numbered position is refused.

Too small to count as bugs: a value inside exactly 1,000 objects is refused, where NOTES.md says "over 1,000". `run` drops variables such as `STET_X` from its program's environment, and exits with 126 for a script that has no `#!` line.
