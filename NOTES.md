# Notes

## Open questions
- Should "latest" let a single value, such as `false`, replace a list in which the file has added or removed a repeated entry? The rule on repeats speaks of two lists, but rule 14 has no exception. So outside a group that value waits.

## Rules that must always hold
1. A window that changed nothing leaves my file exactly as it found it.
2. A window never undoes a setting that it didn't change, except in a group that it wins by "latest".
3. An entry that I removed from a list or a set never returns because an older window still remembered it, even by a `take`, unless I give that `--restore`.
4. A group, such as window position and size, always comes whole from one window.
5. No change of mine is lost: it's in the file, or in the list of clashes until I settle it, unless "latest" covers it and a later save replaces it. A `take` that's refused changes nothing.
6. Windows that save at once, a crash or a power cut never leave my file half written, or a save half counted.
7. A file or a copy that can't be read is never taken for an empty one, or overwritten.
8. Two windows never share a copy, and one window's copy is never merged or removed as another's.
9. No save or `take` gives a keyed list one identity twice, unless the file or that window already had it twice.
10. Without `--restore`, an entry that I removed from a keyed list never returns because an older window edited it.
11. A save never undoes a member that its window didn't change, except in a group that it wins by "latest", and each edit or removal is in the file or in the list of clashes.
12. A window only wins a setting or a group that "latest" covers, and that it changed in that save.
13. Comments never stop a valid save or `take`.
14. In an ordered list outside a group, my adding or removing a repeated entry is in the file or waiting, and an older window's save never undoes it.
15. No copy is removed while its program is running, except by its own `close` or a `discard`.

## Other rules
- The format is JSON alone: one object, with comments and trailing commas allowed. INI, TOML and YAML are refused.
- The longest file name that works is 240 bytes, since a merge's draft adds 15 to it, and most file systems allow 255. A longer one is refused.
- An entry with no identity is known by its whole value, so editing one removes it and adds another. It may be repeated in a keyed list, which is still merged by entry. A keyed list may also be under "lists".
- An entry that two windows each added counts as each one's own addition. So it's back if I remove it before the second of them saves.
- Outside "latest", the first save wins until I settle the clash. The list of clashes has no cap. It has one heading for each setting or group, at most one value from each window, and no repeats.
- Taking the removal of an object's last setting leaves `{}`, even if that window removed the object too.
- Comments, layout and the order of names aren't settings. The shared file's are kept, and a window's edits to them aren't merged. A removed setting or entry takes along the comments inside it and at the end of its line, and a value that becomes another kind takes those inside it. The comments above a removed entry stay in its place. An entry that a window edits keeps the ones that the window left in it. If an array that's a single value keeps its length, its comments keep their places.
- A window doesn't see the others' changes until it's opened again. Defaults that an application writes into its copy count as changes.
- A missing or blank shared file has no settings. A missing copy has no changes, and a blank copy is broken. So is a link that leads nowhere, in place of the rules, the ledger or a copy. A command that uses one of those exits at once, with 1 and its path, if it's anything but a regular file or a link to one.
- A file that gives one name twice, or is nested over 1,000 deep, is refused.
- Outside a group, a missing list or set counts as an empty one. Removing an entry wins over moving it.
- If two windows add at the start of a list, the later one's entries come first. At the end, they come last. So they do if that window kept none of the list's entries.
- A setting that's an object in one version and a value in another is merged as a group. Groups that overlap become one.
- A window's waiting value follows its later saves, under a new number. A clash ends by itself once the file has that value. Taking one leaves other windows' values for that setting in the list.
- `take` is refused if it would change only part of a group, as the order of a list in one is, or if the setting's object has become a value. `--restore` doesn't change that, and those reasons are given first.
- The waiting value decides what's a list or a set for `take`, even inside an object that's declared a single value. One of just numbers is a single value, unless it's declared otherwise. The file's array counts whatever its kind, and if there's none, the file lacks every entry.
- A repeated entry counts each time, but an addition that two of a clash's windows both made counts once. An addition stops waiting once its window removes the entry, or wins that list whole, or any of that window's clashes that holds it is taken or dropped. A clash from before additions were recorded has none.
- In a keyed list, an identity that's there twice counts twice for "would bring back". An addition that was waiting before the rule was added counts, unless that window's waiting saves also removed or edited an entry with its identity. The release before keyed lists didn't record those, so its additions need `--restore`, as do those that were made under another key.
- A window's waiting member becomes its waiting entry once that window removes the entry. Either becomes its waiting list once the window has that identity twice. A member's removal stops waiting once the file has no such entry.
- While the file has an identity twice, its clashes show both values, joined by "and". In a heading, the names of both members are spelled as in a JSON Pointer.
- A waiting member or entry keeps the key that it clashed under, even if the rule is changed or removed. So does a waiting order, while the list has no other key, until its window saves again. An edit doesn't give a waiting order a new number.
- Even with `--restore`, taking a member or an entry is refused if the list is now in a group, or has become something other than an array, or if it would repeat an identity under a new key.
- "latest" covers a group only if it covers each of the group's names, and those of any group that overlaps it. Otherwise all of it clashes as before. That goes too for an object that's declared a single value, or is a value in another version.
- In a covered keyed list, removing an entry wins over an earlier edit to it. To tell what a whole list would undo, repeats of an identity are matched by counting from the front.
- A waiting order that's covered is won once its window adds, removes or moves an entry of that list, and a waiting whole list once its window changes it at all, even if that change merges by itself. But while a list that clashed over its repeats is waiting, its window wins neither it nor its order. An edit to a keyed entry wins no order and no other member. A waiting group that's no longer one, or a waiting entry that the file has again, is only won a setting or a member at a time.
- A window that wins the removal of an object's last setting removes the object too, if its copy lacks it.
- While a clash in the ledger is damaged, merges, `clashes` and `take` are refused, with its number. `drop` removes it.
- A copy's path is `FILE.windows/NUMBER-TAG/FILE`, with a random tag. A window from before there were tags keeps `FILE.windows/NUMBER/FILE`.
- A `run` from an earlier release that's still running may refuse the newer ledger, so its copy is merged by the first `open`, `run` or `recover` after it quits.
- If the ledger or all of `FILE.windows/` is deleted, numbers start again at 1, skipping those that still have a folder. An older window's copy is then kept, and reported as needing a merge by hand, with exit 1. `save` and `close` can't tell which is their process's, so they name every such copy.
- Every `run` gets a new copy of the file as it is then. If a script that had opened a window becomes a `run`, that window is closed as the `run` ends.
- To `--pid`, a window belongs to the process that opened it, or to its `run` and the program that that started. A process that the program leaves running only keeps the window open, so it can't `save` or `close` it, and gets its own copy from `open`.
- Opening twice from one process gives the same copy. Closing leaves any other files that the application put beside it.
- A merge keeps the file's mode and symbolic links to it, but not its other hard links. A read-only file isn't replaced. If the file itself is replaced by a link, the windows that were open can't merge until it's put back, and their copies are kept.
- Edits made without manywin are kept, unless one lands in the instant before the merged file is renamed into place. If another program keeps the file open for writing, a merge gives up after about three seconds, and the copy is kept.
- `run` waits for every process that its program leaves running, since many editors fork, but not for the children that it had when it started. After SIGTERM or SIGHUP it waits only for the program itself, as it does after Ctrl-C once that has exited. The window then stays open for the rest.
- `run` sees a save when a file in the copy's folder is closed or renamed into place. An application that keeps its copy open is merged when it exits.
- `run` passes on SIGTERM, SIGHUP, SIGUSR1 and SIGUSR2, and leaves SIGINT and SIGQUIT to the terminal. Its program survives if it's killed.
- Once `run` has gone, its window stays open for the program, for the processes that `run` had inherited, and for any later one that was started with that copy in `MANYWIN_FILE`. If it's killed so early that a recovery comes before the program has started, the program gets a new window.
- All of a file's windows have to belong to one user, on one machine and in one pid namespace. Any other window would be taken to have quit.
