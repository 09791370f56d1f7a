# Notes

## Open questions
SPEC.md is silent on these. Each has the answer that the program gives today.
- **Which file format?** One JSON object, with comments and trailing commas allowed, as editors write it. INI, TOML and YAML are refused.
- **Who wins a clash until it's settled?** The window that saved first. The later value waits in the list.
- **How short is the short list?** It has one heading for each setting or group, at most one value from each window, and no repeats. It has no cap, since a cap would lose a change.
- **What if two rules meet, as when a group holds a list?** The group stays whole. So if she takes an older window's group by hand, she gets its list as it's shown, even with an entry that was removed. The same goes for an array that's a single value, and for a list that another window replaced with something that isn't a list.

## Rules that must always hold
1. A window that changed nothing leaves my file exactly as it found it.
2. A window never undoes a setting that it didn't change.
3. An entry that I removed from a list or a set never returns because an older window still remembered it.
4. A group, such as window position and size, always comes whole from one window.
5. No change of mine is lost: it's in the file, or in the list of clashes until I settle it.
6. Windows that save at once, a crash or a power cut never leave my file half written, or a save half counted.
7. A file or a copy that can't be read is never taken for an empty one, or overwritten.
