# manywin

When several copies of an application share one settings file, the last one to quit usually erases what the others saved. manywin prevents that. It gives each running copy, called a *window*, a private copy of the file, and merges only what that window changed back into the shared one. If two windows changed the same setting differently, that's a *clash*: the file keeps the value that was saved first, and the other waits for you to choose.

It runs on Linux. The file has to be JSON, and its comments and layout are kept.

## Getting started
Build it with `stet build`, and put tmp/main on your PATH as `manywin`.

Then try this in an empty folder. `sed` plays two editors. The outer one starts first. The inner one changes the theme, removes a recent file and quits. The outer one, which still has the old settings, then changes the font.

```sh
echo '{"theme": "plain", "font": 11, "recent": ["a.txt", "b.txt"]}' > settings.json
manywin run settings.json sh -c '
  manywin run settings.json sed -i "s/plain/dark/; s/\"a.txt\", //" {}
  sed -i s/11/14/ "$MANYWIN_FILE"'
cat settings.json
```

It prints one line, which has all three changes:

```text
{"theme": "dark", "font": 14, "recent": ["b.txt"]}
```

To use a real application, start each copy through `run`, and tell it to keep its settings in `{}`. manywin replaces that with the path of the private copy, which is also in `$MANYWIN_FILE`. For an editor with a `--settings` option, the launcher would be `manywin run settings.json editor --settings={}`.

Each save is merged as it happens. Every `run` gets a new copy of the file as it is then, even if another window starts it, and doesn't see what the others save later. If `run` is killed, the application carries on, and its changes are merged once it has quit.

## Settling clashes
In the same folder, let both editors change the theme:

```sh
manywin run settings.json sh -c '
  manywin run settings.json sed -i s/dark/blue/ {}
  sed -i s/dark/light/ "$MANYWIN_FILE"'
manywin clashes settings.json
```

`run` says on standard error that there's a clash to settle, and `clashes` lists it:

```text
/theme
  in the file: "blue"
  [1] from window 3: "light"
```

`manywin take settings.json 1` puts the waiting value in the file. To keep the file's value, use `manywin drop settings.json 1`, which takes several numbers, or `--all`.

A waiting value may have a list or a set with entries that you've since removed, as when an older window's group holds your tabs. `take` then refuses, names those entries and keeps the clash. The only entries that it lets in are those that one of the clash's windows added in a save that's still waiting. To take the value with all of its entries, add `--restore`.

## From an application or a script
A program can also manage its own window, in place of `run`:

```sh
copy=$(manywin open settings.json --pid $$)
sed -i s/14/12/ "$copy"
manywin save settings.json --pid $$     # as often as you like
manywin status settings.json            # lists the windows
manywin close settings.json --pid $$
```

If a process dies first, its copy is merged by the next `open` or `run`, or by `recover FILE`. A copy that isn't valid JSON stays in `settings.json.windows/` until you mend it or use `discard FILE WINDOW`.

Commands exit with 0, even after a clash, with 1 after a failure, and with 2 for a wrong command line. Unless it fails, `run` exits as its program did, by a shell's numbering.

## How settings are treated
| Kind | Which settings | How it's merged | It clashes if |
|-|-|-|-|
| Single value | Strings, numbers, booleans, null, arrays of just numbers, and any array or object that you declare | Whole | Two windows changed it differently |
| Ordered list | Other arrays | Additions, removals and moves all count | No order honors both windows' moves, and then only the order waits. Or over [repeated entries](#repeated-entries) |
| Keyed list | Those that you declare | As an ordered list, but by identity, and each entry by its members | As an ordered list does, or two windows changed one member differently, or one edited an entry that another removed |
| Set | Those that you declare | Additions and removals count, and order doesn't | Never, while it stays an array |
| Group | Those that you declare | All of it from one window | Two windows changed any parts of it, and disagree |

An object's members are settings of their own. To say otherwise, write `settings.json.rules` beside the file, or beside its target if it's a link. Each part is optional. Names are JSON Pointers, and one in a group covers all that's below it. A name can't reach inside an array, as `/position/0`, `/recent/line` or `/recent/*/line` would. Once that array has an item, opens and merges are refused until you name all of it.

```json
{
  "sets": ["/spelling/words"],
  "lists": ["/rulers"],
  "singles": ["/terminal/command"],
  "keys": {"/recent": "file"},
  "groups": {"geometry": ["/window/position", "/window/size"]},
  "latest": ["/lastDir", "/window", "/recent"]
}
```

## Keyed lists
If a list's entries are objects, name the member that tells them apart under `"keys"`. Its value is an entry's *identity*, if it's a string or a number. Any other entry is known by its whole value. A keyed list can't also be a set or a single value.

Here the inner editor pins a.txt, moves its cursor and removes b.txt. The outer one moves both cursors:

```sh
echo '{"keys": {"/recent": "file"}}' > editor.json.rules
echo '{"recent": [{"file": "a.txt", "line": 1, "pin": false}, {"file": "b.txt", "line": 1}]}' > editor.json
manywin run editor.json sh -c '
  manywin run editor.json sed -i "s/1, .*]/5, \"pin\": true}]/" {}
  sed -i "s/1/9/g" "$MANYWIN_FILE"'
cat editor.json
manywin clashes editor.json
```

```text
{"recent": [{"file": "a.txt", "line": 5, "pin": true}]}
/recent[file="a.txt"]/line
  in the file: 5
  [1] from window 1: 9
/recent[file="b.txt"]
  in the file: not set
  [2] from window 1: {"file":"b.txt","line":9}
```

`manywin take editor.json 1` changes just that line, and `manywin take editor.json 2 --restore` puts b.txt back, at the end.

- Each member is a single value, even an array or an object. An edited entry keeps its place, its comments and its layout. Changing its identity removes it and adds another.
- If two windows add one identity, there's one entry with the members of both.
- An edit to an entry that the file no longer has waits as that whole entry. So does the removal of one that someone else has edited. That window then has no clashes on its members.
- A member can't be taken once the file lacks its entry, even with `--restore`. Neither a member nor an entry can while the file has that identity twice.
- If the file or the window has an identity twice, or had at its last save, that save treats the list as one value. In a group, the list comes whole from one window. Either way, `take` goes by identity to tell what it would bring back.

## Letting the latest save win
Under `"latest"`, name the settings for which the newest value will do. Each name *covers* that setting and all that's below it. Where a save, a close or a recovery would leave a clash on something that's covered, that window's value goes into the file, and the one that it replaces is gone.

```sh
echo '{"latest": ["/lastDir"]}' > app.json.rules
echo '{"lastDir": "/home", "font": 11}' > app.json
manywin run app.json sh -c '
  manywin run app.json sed -i "s/home/etc/; s/11/12/" {}
  sed -i "s/home/srv/; s/11/14/" "$MANYWIN_FILE"'
cat app.json
```

The later folder wins, and only the font is left waiting:

```text
{"lastDir": "/srv", "font": 12}
```

- A window only wins what it changed in that save. Removing a setting is a change too.
- A group is covered if all of its names are. It's replaced whole, even in the parts that the window left alone.
- In a keyed list, the window wins the members that clashed, and its removal of an entry that someone else edited.
- If two orders clash, the window's is used, as if you had taken it.
- Adding the rule settles nothing. A waiting clash stays until you settle it, the file has its value, or its window changes that setting again.

**A win never brings back an entry that you removed.** So a covered group or list still waits if `take` would need `--restore` for it, and so do an edit to a keyed entry that the file no longer has, and a list that clashes over its repeats. A keyed list that clashes as one value, as when it repeats an identity, also waits if it would undo a member that the window didn't change, or drop an entry that someone else added. But an array that's a single value, such as one of just numbers or one inside a keyed entry, has no entries: the winner's replaces it, even with items that you removed.

## Repeated entries
Repeats, such as a toolbar's separators, can't always be told apart. An entry is *repeated* if it's there more than once in the file, in the window's save, or in what that window last loaded or saved. If the file and the window have both changed an ordered list, differently, and either has changed how often a repeated entry is there, **the list clashes whole.** The file keeps its list and the window's waits, even under "latest". That includes a keyed list's entries that have no identity, but not sets or groups. `take` counts each repeat to tell what it would bring back.

**Repeats that are only moved don't clash this way.** While each is there as often as before, the list is merged as usual, and repeats are matched by counting from the front. So one may end up in a place that neither window chose. Removing one separator and adding another elsewhere counts as a move.

## Limits
- **A comment that you type in a window isn't kept.** Write it in the shared file.
- **Without a key, an entry is known by its whole value,** so editing an object in a list removes one entry and adds another. If one window removes `{"path": "a", "line": 1}` and an older one changes its line, that path is back in the list, with no clash. If two windows edit it differently, it's there twice. So give such a list a key. If you declare it under `"singles"` instead, two windows' changes to it clash, and you choose one whole list. A single value has no entries, so `take` won't warn you of any that it brings back.
- **An array that's a single value has no entries,** so nothing keeps an item that you removed out of it. That includes a list that's left with just numbers.
- **An object that you removed can stay, or come back,** to hold a setting that another window put in it.
- **A new shared file gets the usual mode,** rather than its copy's. If it's to be private, create it with that mode first.
- **A SIGTERM to the whole process group can reach the editor twice,** since `run` passes its own on. An editor that quits at once on a second one may lose its last save.
- **Once `run` is killed, a process that the editor leaves in the background is known by its `MANYWIN_FILE`.** One that drops or hides that variable doesn't keep the window open, unless `run` had already recorded it.

## How it's checked
The proofs are about one command at a time. They start once the files and the rules have been read, and say what the command does if it finishes, but not that it will. Editing the file's text isn't proved. Instead it's checked on every call: a save or a `take` reads its new text back, and stops without saving if that has the wrong settings, or has gained a comment or lost one that should stay.

Everything else is only tested, with examples, generated runs of several windows, simulated crashes and real processes. These are the rules that must always hold, as NOTES.md numbers them:

| Rule | Proved | Only tested |
|-|-|-|
| 1. A window that changed nothing leaves the file alone. | Unchanged settings give no new text, and only a save's or a `take`'s new text replaces the file. | A new layout or spelling isn't a change. |
| 2. A window never undoes what it didn't change. | This holds of every setting, unless the window wins its group. It also holds of members, in the step that merges entries by identity. | Keyed entries are taken apart and put together correctly. A keyed list that's won whole undoes no member. |
| 3. A removed entry doesn't return. | A list or a set with no key only gains what the window added in that save, or, for a win, what manywin has noted as its waiting additions. A `take` without `--restore` only lets in such noted additions. Merging by identity never brings an entry back for an edit. | Those notes are dropped once a clash is settled, and tell a keyed list's edits from its additions. A keyed list that's replaced whole brings nothing back. |
| 4. A group comes whole from one window. | This holds of every save and `take`, however groups overlap. | An object under `"singles"` is treated as a group. |
| 5. No change is lost. | Apart from keyed lists under "latest", each changed value, addition and removal reaches the file or the list of clashes. Later saves keep it listed, with its window's latest value, until that's found in the file. Outside a group, no save undoes the file's adding or removing of a repeated entry. | The order of a list is right, and so is a keyed list under "latest". A clash holds the right value, and is compared with the file correctly. A list that clashes over its repeats goes on waiting under "latest". A refused `take` changes nothing. |
| 6. A window only wins what's covered, if it changed that or its group. | This holds of values, groups and orders, and the file gets each value that's won. | The members of a keyed list are won correctly, and every change that should win does. |
| 7. No identity is doubled. | Merging by identity lists each entry once, if no version had it twice. | A repeated identity is noticed, and neither a win nor a `take` makes one. |
| 8. Comments never stop a save or a `take`. | Nothing is proved. | All of it is tested. |
| 9. A crash never leaves half a file or half a save. | Nothing is proved. | All of it is tested. |
| 10. An unreadable file isn't taken for an empty one. | Nothing is proved. | All of it is tested. |
| 11. Two windows never share a copy. | `run` makes a new window before it starts anything. | Each window has its own path, and a process is matched to the right one. |
| 12. No copy is removed while its program runs. | A recovery only closes a window whose processes it has found, under the lock, to have quit. | It tells correctly whether they have. |

It's also proved that a `take` leaves every setting outside its clash alone, that taking a whole value gives the file all of it, and that taking an order adds and removes nothing. What taking a member or an entry does inside its list is only tested.
