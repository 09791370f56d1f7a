# Reviews

## 2027-01-09, at a56912b
I tried these on the built program, and found one bug:
- About 13,000 random runs of three windows, with comments, edits by hand, takes, drops and changing rules. Each save was compared with the same save without "latest".
- Odd numbers, names, paths, arguments and rules, and deep nesting. Files that were cut short, blank, deleted or linked, and `run` inside `run`.
- 40 windows at once, saves killed at random moments, signals, and programs that fork.
- 30,000 clashes of each kind, a shuffled list of 200,000 and a 20 MB value. No command took much over 2 s.

### Bug: removing a commented item from an array in a keyed entry panics, and then no window can open
    echo '{"keys": {"/projects": "name"}}' > s.json.rules
    echo '{"font": 11, "projects": [{"name": "web", "exclude": [
      // build output
      "dist", // safe to delete
      "logs"
    ]}]}' > s.json
    manywin run s.json sed -i '/"dist"/d; s/11/14/' {}
    manywin run s.json echo started

**Right:** the font is 14, `"dist"` goes with the comment at the end of its line, `// build output` stays, and the second command prints `started`. There's one window and no clash, comments are allowed, and NOTES.md says which of them go with a removal. Without the rules file, the program does just that.

**Seen:** the first command exits with 101 and `Panic at src/document.stet:276 "an edited entry has other comments"`. Nothing is merged, not even the font. From then on every `run`, `open` and `recover` of that file panics in the same way, so the application can't be started at all. `discard` frees it, at the cost of all of that window's changes.

The item needs a comment before it and another of its own, in the shared file. One that follows the opening bracket, as in `"exclude": [ // skipped`, counts as before it. `save` panics too, as does a `take` of a member that makes such a removal. It needs no "latest".

### For the owner to decide
I saw each of these. README.md, NOTES.md or the ticket allows them, but they could hurt.
1. **"latest" silently brings back what you removed from an array that's a single value.** Cover `"ports": [80, 443]`. One window removes 80, an older one adds 8080, and the file has `[80, 443, 8080]`, with no clash. So it goes for any array of just numbers, one under `"singles"`, and one inside a keyed entry.
2. **A covered group with a list in it keeps clashing, though you removed nothing.** Cover a group with a position and `"tabs": ["a"]`. Window 1 opens b, then window 2 opens c and wins. Each time that window 1 moves, it now waits, since b "would come back", and `take` needs `--restore`. The ticket asks for the saving window's group.
3. **Other covered changes still wait,** so cursor lines can still reach the list: an edit to a keyed entry that another window removed, and a keyed list that repeats an identity, if it would undo a member. These and 2 are the open questions in NOTES.md.
4. **A list with no key loses the promise about removed entries.** Remove `{"file": "a", "line": 1}`, let an older window move its cursor, and a is back, with no clash. That's so with or without "latest". An entry also returns if two windows each add it, and you remove it between their saves.
5. **A recovery lets an older value win.** A window writes a covered setting and dies unmerged. Another saves a newer value. The next recovery puts the dead window's value back.
6. **A comment that you type in a window is lost** when it closes, with no warning. That includes editing the settings as text in the application itself.
7. **A name that can never match is accepted.** `"latest": ["/recent/*/line"]` or `["/recent/line"]` does nothing, and those lines go on clashing. Only a numbered position is refused.

Too small to count as bugs: a value inside exactly 1,000 objects is refused, where NOTES.md says "over 1,000". `run` drops variables such as `STET_X` from its program's environment, and exits with 126 for a script that has no `#!` line.

## 2027-01-09, second review, at 8b74211
I looked where the review above didn't, and found two more bugs. Its own bug is still there. I tried these on the built program:
- Windows that are started by other windows, and lists that repeat an entry.
- What `run`'s program inherits: limits, odd variables, ignored or blocked signals, and closed streams. Ctrl-C and a hangup on a real terminal, zombies, and a process whose main thread has ended.
- Writes that fail partway, too few file descriptors, a renamed folder, the file's owner and extended attributes, and another program opening it during 600 saves.
- 12,000 random runs of two windows, with comments between any two tokens, three kinds of line end and a BOM, looking only for failures and broken JSON. 58 ended in the panic that's quoted above, and nothing else failed.
- 300 windows in turn on a 1 MB file, each leaving a clash on a large group. The last close took 0.7 s.

### Bug 1: a window that's started from another window can get that window's copy, and both lose changes
Here an editor goes into the background, and also starts a second window through a launcher script:

    echo '{"theme": "plain", "font": 11}' > s.json
    cat > one.sh <<'END'
    loaded=$(cat "$MANYWIN_FILE")
    sleep 1; echo "$loaded" | sed s/11/14/ > "$MANYWIN_FILE"
    sleep 2; echo "$loaded" | sed s/11/16/ > "$MANYWIN_FILE"
    END
    cat > two.sh <<'END'
    sleep 0.3
    exec manywin run s.json sh -c 'sed -i s/plain/dark/ "$MANYWIN_FILE"; sleep 2'
    END
    manywin run s.json sh -c 'sh one.sh & sh two.sh &'
    cat s.json

**Right:** `{"theme": "dark", "font": 16}`. Each editor was started through its own `run`, so each has a private copy, and they changed different settings. That's the result if two.sh is started from outside.

**Seen,** 5 times out of 5: `{"theme": "plain", "font": 14}`, with exit 0 and no clash. Both editors get window 1's copy. The first one's save undoes the theme, which it never changed. When the second quits, the copy and its folder are removed while the first is still running, so its next save fails with "Directory nonexistent". manywin only says, by then, that it "can't watch for saves, so they'll be merged at exit". That breaks rules 2, 5 and 8 in NOTES.md.

It needs the first editor's original process to have exited, as it has when an editor forks. It needs no slow launcher:
- **New Window.** A forked editor saves, and at once runs `setsid -f manywin run s.json printenv MANYWIN_FILE`. That printed the first editor's path 38 times out of 50.
- **Restart.** An editor runs `manywin run s.json cat {} &` and exits. The new window had the old copy, without a change that another window had saved, 30 times out of 30.
- **A script** that the editor started calls `open --pid $$` before and after the editor exits. It gets two different copies, and the second is the editor's.

### Bug 2: when two windows each remove or add a repeated entry, one change is lost, and a removed entry can return
A toolbar has two separators. The inner window removes the second, and the older one removes the first:

    echo '{"bar": ["cut", "-", "copy", "-", "paste"]}' > t.json
    manywin run t.json sh -c '
      manywin run t.json sed -i "s/\"-\", //2" {}
      sed -i "s/\"-\", //1" "$MANYWIN_FILE"'
    cat t.json

**Right:** `["cut", "copy", "paste"]`, or at least a clash. These are two different removals, as their neighbors show. SPEC.md says that a removed entry never returns because an older window remembered it, README.md that "additions, removals and moves all count", and NOTES.md that "a repeated entry counts each time". Its exception is only for an addition that both windows made.

**Seen:** `["cut", "copy", "-", "paste"]`, with exit 0 and no clash or warning. The separator that the first save removed is back. That breaks rules 3 and 5. None of these gives a clash either:

| Loaded | First save | Older window's save | The file gets |
|-|-|-|-|
| `["cut","copy","-","paste"]` | `["cut","-","copy","-","paste"]` | `["cut","copy","paste"]` | `["cut","copy","-","paste"]`, so both changes are lost |
| `["-I","a","-I","b"]` | `["-I","b"]` | `["-I","a"]` | `["-I"]` |
| `["-I","a"]` | `["-I","a","-I","b"]` | `["-I","a","-I","c"]` | `["-I","a","-I","b","c"]` |
| `[true,false,false]` | `[true,true,false]` | `[true,false,true]` | `[true,true,false]` |

The claims allow this, since they only count how often a list has each value.

### For the owner to decide
I saw each of these, and the review above doesn't list them.
1. **Removing an object can leave a piece of it.** One window removes the server `"x": {"host": "h", "port": 1}`, and an older one gives it a `"user"`. The file gets `"x": {"user": "u"}`, with no host and no clash. README.md allows that an object is "made in order to hold another setting". A keyed list's entry would wait instead.
2. **An editor gets SIGTERM twice** if that's sent to its whole process group, since `run` passes its own on. An editor that saves on the first and quits at once on a second lost that save 19 times out of 20. Without `run`, it never did.
3. **An array whose places matter grows,** unless it's all numbers or under `"singles"`. Two windows change different colors in `["#000", "#000", "#fff"]`, and the file has four. Two move `[[0, 0], [800, 600]]`, and it has two positions and a size. Neither clashes.
4. **A first save makes a private file readable by others.** If there's no shared file yet, and the application gives its copy mode 600 because it holds a token, the shared file is still made with 644, under the usual umask.
