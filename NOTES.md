# Notes

## Open questions
SPEC.md is silent on these. Each has the answer that the program gives today.
- **Which file format?** One JSON object, with comments and trailing commas allowed, as editors write it. INI, TOML and YAML are refused.
- **Who wins a clash until it's settled?** The window that saved first. The later value waits in the list.
- **How short is the short list?** It has one heading for each setting or group, at most one value from each window, and no repeats. It has no cap, since a cap would lose a change.
- **What if two rules meet, as when a group holds a list?** The group stays whole. So if she takes an older window's group by hand, she gets its list as it's shown, even with an entry that was removed. The same goes for an array that's a single value, and for a list that another window replaced with something that isn't a list.

## Rules that must always hold
1. A window that changed nothing leaves my file exactly as it found it.
2. A window never undoes a setting that it didn't change.
3. An entry that I removed from a list or a set never returns because an older window still remembered it.
4. A group, such as window position and size, always comes whole from one window.
5. No change of mine is lost: it's in the file, or in the list of clashes until I settle it.
6. Windows that save at once, a crash or a power cut never leave my file half written, or a save half counted.
7. A file or a copy that can't be read is never taken for an empty one, or overwritten.

## Other rules
- Comments, layout and the order of names aren't settings. The shared file's are kept, and a window's edits to them aren't merged. A removed setting or entry takes along the comments inside it and at the end of its line, and a value that becomes another kind takes those inside it. An entry that a window edits keeps the ones that the window left in it. If an array that's a single value keeps its length, its comments keep their places.
- A window doesn't see the others' changes until it's opened again. Defaults that an application writes into its copy count as changes.
- A missing or blank shared file has no settings. A missing copy has no changes, and a blank copy is broken.
- A file that gives one name twice, or is nested over 1,000 deep, is refused.
- A missing list or set counts as an empty one. An entry is known by its whole value, so editing one removes it and adds another. Removing an entry wins over moving it.
- If two windows add at the start of a list, the later one's entries come first. At the end, they come last.
- A setting that's an object in one version and a value in another is merged as a group. Groups that overlap become one.
- A window's waiting value follows its later saves, under a new number. A clash ends by itself once the file has that value. Taking one leaves other windows' values for that setting in the list.
- `take` is refused if it would change only part of a group, as the order of a list in one is, or if the setting's object has become a value.
- While a clash in the ledger is damaged, merges, `clashes` and `take` are refused, with its number. `drop` removes it.
- Opening twice from one process gives the same copy. Closing leaves any other files that the application put beside it.
- A merge keeps the file's mode and symbolic links to it, but not its other hard links. A read-only file isn't replaced.
- Edits made without manywin are kept, unless one lands in the instant before the merged file is renamed into place. If another program keeps the file open for writing, a merge gives up after about three seconds, and the copy is kept.
- `run` waits for every process that its program leaves running, since many editors fork. After SIGTERM or SIGHUP it waits only for the program itself, as it does after Ctrl-C once that has exited. The window then stays open for the rest.
- `run` passes on SIGTERM, SIGHUP, SIGUSR1 and SIGUSR2, and leaves SIGINT and SIGQUIT to the terminal. Its program survives if it's killed.
- All of a file's windows have to belong to one user, on one machine and in one pid namespace. Any other window would be taken to have quit.
