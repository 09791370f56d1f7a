# Notes

## Rules that must always hold
1. A window that changed nothing leaves my file exactly as it found it.
2. A window never undoes a setting, or a member of a keyed entry, that it didn't change, except in a group that it wins by "latest".
3. An entry that I removed from a list or a set never returns because an older window still remembered it, or edited it in a keyed list. Only `take --restore` brings it back.
4. A group, such as window position and size, always comes whole from one window.
5. No change of mine is lost, be it to a setting, an entry or a member. It's in the file, or in the list of clashes until I settle it, unless "latest" covers it and a later save replaces it. Even "latest" never undoes my adding or removing a repeated entry in an ordered list outside a group. A `take` that's refused changes nothing.
6. A window only wins a setting or a group that "latest" covers, and that it changed in that save.
7. No save or `take` gives a keyed list one identity twice, unless the file or that window already had it twice.
8. Comments never stop a valid save or `take`.
9. Windows that save at once, a crash or a power cut never leave my file half written, or a save half counted.
10. A file or a copy that can't be read is never taken for an empty one, or overwritten.
11. Two windows never share a copy, and one window's copy is never merged or removed as another's.
12. No copy is removed while its program is running, except by its own `close` or a `discard`. The one limit is that once `run` is killed, a background process that it hadn't recorded, and that drops or hides `MANYWIN_FILE`, doesn't keep the window open.

## Other rules

### Files
- The file is one JSON object, with comments and trailing commas allowed. It's refused if it gives one name twice, or is nested over 1,000 deep.
- A file's name is refused if it's over 240 bytes, since a merge's draft adds 15 to it, and most file systems allow 255.
- A missing or blank shared file has no settings. A missing copy has no changes, and a blank copy is broken.
- If the rules, the ledger or a copy is anything but a regular file or a link to one, a command that uses it exits at once, with 1 and its path. That includes a link that leads nowhere.
- A merge keeps the file's mode and symbolic links to it, but not its other hard links. A read-only file isn't replaced. If the file itself is replaced by a link, the windows that were open can't merge until it's put back, and their copies are kept.
- Edits made without manywin are kept, unless one lands in the instant before the merged file is renamed into place. If another program keeps the file open for writing, a merge gives up after about three seconds, and the copy is kept.

### Comments and layout
- Layout, the spelling of a value and the order of names aren't settings, so a window's edits to them aren't merged.
- A removed setting or entry takes along the comments inside it and at the end of its line, and the comments above it stay in its place. A value that becomes another kind takes those inside it.
- An entry with no identity that a window edits keeps the comments that the window left in it. If an array that's a single value keeps its length, its comments keep their places.

### Merging
- Outside a group, a missing list or set counts as an empty one. Removing an entry wins over moving it.
- If two windows add at the start of a list, the later one's entries come first. At the end, they come last. So they do if that window kept none of the list's entries.
- An entry that two windows each added counts as each one's own addition. So it's back if I remove it before the second of them saves.
- A setting that's an object in one version and a value in another is merged as a group. Groups that overlap become one.
- A keyed list may repeat an entry that has no identity, and is still merged by entry. It may also be named under "lists".

### The list of clashes
- It has no cap. It has one heading for each setting or group, at most one value from each window, and no value twice.
- A window's waiting value follows its later saves, under a new number, but an edit to a keyed entry doesn't give a waiting order a new number. A clash ends by itself once the file has its value.
- A window's waiting member becomes its waiting entry once that window removes the entry. Either becomes its waiting list once the window has that identity twice. A member's removal stops waiting once the file has no such entry.
- While the file has an identity twice, its clashes show both values, joined by "and". In a heading, the names of both members are spelled as in a JSON Pointer.
- A waiting member or entry keeps the key that it clashed under, even if the rule is changed or removed. So does a waiting order, while the list has no other key, until its window saves again.

### Taking a clash
- Taking one value leaves other windows' values for that setting in the list.
- Taking the removal of an object's last setting leaves `{}`, even if that window removed the object too.
- `take` is refused if it would change only part of a group, as the order, an entry or a member of a list in one is, or if the setting's object has become a value. A member or an entry is also refused if its list has become something other than an array, or if it would repeat an identity under a new key. `--restore` doesn't change that, and those reasons are given first.

### What a `take` would bring back
- The waiting value decides what's a list or a set, even inside an object that's declared a single value. One of just numbers is a single value, unless it's declared otherwise. The file's array counts whatever its kind, and if there's none, the file lacks every entry.
- An addition that two of a clash's windows both made counts once. In a keyed list, an identity that's there twice counts twice.
- An addition stops waiting once its window removes the entry or wins that list whole, or once any of that window's clashes that holds it is taken or dropped.
- An addition that was waiting before its list had a key still counts, unless that window's waiting saves also removed or edited an entry with its identity. One that was made under another key needs `--restore`.

### "latest"
- It only covers a group if it also covers each group that overlaps it. An object that's declared a single value, or is a value in another version, is only covered if all of it is.
- Outside a group, a value such as `false` waits, even though it's covered, rather than replace a list in which the file has added or removed a repeated entry.
- While a list that clashed over its repeats is waiting, its window wins neither it nor its order.
- Otherwise a waiting order that's covered is won once its window adds, removes or moves an entry of that list, and a waiting whole list once its window changes it at all, even if that change merges by itself. An edit to a keyed entry wins no order and no other member.
- A waiting group that's no longer one, or a waiting entry that the file has again, is only won a setting or a member at a time.
- To tell what a whole keyed list would undo, repeats of an identity are matched by counting from the front.
- A window that wins the removal of an object's last setting removes the object too, if its copy lacks it.

### Windows
- A copy's path is `FILE.windows/NUMBER-TAG/FILE`, with a random tag. Closing leaves any other files that the application put beside it.
- Opening twice from one process gives the same copy. If a script that had opened a window becomes a `run`, that window is closed as the `run` ends.
- To `--pid`, a window belongs to the process that opened it, or to its `run` and the program that that started. A process that the program leaves running only keeps the window open, so it can't `save` or `close` it, and gets its own copy from `open`.
- Defaults that an application writes into its copy count as changes.
- All of a file's windows have to belong to one user, on one machine and in one pid namespace. Any other window would be taken to have quit.

### `run`
- It sees a save when a file in the copy's folder is closed or renamed into place. An application that keeps its copy open is merged when it exits.
- It waits for every process that its program leaves running, since many editors fork, but not for the children that it had when it started. After SIGTERM or SIGHUP it waits only for the program itself, as it does after Ctrl-C once that has exited. The window then stays open for the rest.
- It passes on SIGTERM, SIGHUP, SIGUSR1 and SIGUSR2, and leaves SIGINT and SIGQUIT to the terminal.
- Once it has gone, its window stays open for the program, for the processes that it had inherited, and for any later one that was started with that copy in `MANYWIN_FILE`. If it's killed so early that a recovery comes before the program has started, the program gets a new window.

### The ledger
- While a clash in the ledger is damaged, merges, `clashes` and `take` are refused, with its number. `drop` removes it.
- If the ledger or all of `FILE.windows/` is deleted, numbers start again at 1, skipping those that still have a folder. An older window's copy is then kept, and reported as needing a merge by hand, with exit 1. `save` and `close` can't tell which is their process's, so they name every such copy.
- A ledger from any earlier release opens. A window in it that has no tag uses `FILE.windows/NUMBER/FILE`. A clash from before additions were recorded has none, and an addition to a keyed list needs `--restore` if it's from before there were keyed lists.
- A `run` from an earlier release that's still running may refuse a newer ledger, so its copy is merged by the first `open`, `run` or `recover` after it quits.
