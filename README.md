# manywin

Lets several copies of an application on Linux save the same settings file, so that the last to quit doesn't erase the rest. Each copy, or *window*, works on a private file. manywin remembers what that window loaded and, under a lock, merges only what it changed. The file is JSON, and its comments and layout are kept.

Build it with `stet build`, and put tmp/main on your PATH as `manywin`.

## Running an application
Start each copy through `run`, and tell the application to keep its settings in `{}`, which is also in `$MANYWIN_FILE`. Each save is merged as it happens. For an editor with a `--settings` option, the launcher would be `manywin run settings.json editor --settings={}`.

Here `sed` plays two editors. The inner one opens, saves and quits while the outer one is running:

    echo '{"theme": "plain", "font": 11, "recent": ["a.txt", "b.txt"]}' > settings.json
    manywin run settings.json sh -c '
      manywin run settings.json sed -i "s/plain/dark/; s/\"a.txt\", //" {}
      sed -i "s/plain/light/; s/11/14/" "$MANYWIN_FILE"'
    cat settings.json    # {"theme": "dark", "font": 14, "recent": ["b.txt"]}

Every `run` gets a new copy, even if another window starts it. If `run` is killed, the window stays open while the application runs, and is recovered once that has quit.

There are some limits:
- **A SIGTERM to the whole process group can reach the editor twice,** since `run` passes its own on. An editor that quits at once on a second one may lose its last save.
- **A new shared file gets the usual mode,** rather than its copy's. If it's to be private, create it with that mode first.
- **A comment that you type in a window isn't kept.** Write it in the shared file.
- Once `run` is killed, a process that the editor leaves in the background is known by its `MANYWIN_FILE`. One that drops or hides that variable doesn't keep the window open, unless `run` had already recorded it.

## Settling clashes
Both changed the theme, so the file kept the first value and the other is waiting:

    manywin clashes settings.json
    # /theme
    #   in the file: "dark"
    #   [1] from window 1: "light"
    manywin take settings.json 1

To keep the file's value, use `drop FILE NUMBER...` or `drop FILE --all`.

An older window's value may have a list or a set with entries that you've since removed, as when a group holds your tabs. `take` refuses that, names the entries and keeps the clash. It only lets in entries that one of the clash's windows added in a save that's still waiting. To take the value with all of its entries, use `take FILE NUMBER --restore`.

## How settings are treated
| Kind | Which settings | How it's merged | It clashes if |
|-|-|-|-|
| Single value | Strings, numbers, booleans, null, arrays of just numbers, and any array or object that you declare | Whole | Two windows changed it differently |
| Ordered list | Other arrays | Additions, removals and moves all count | No order honors both windows' moves, and then only the order waits. Or over [repeated entries](#repeated-entries) |
| Keyed list | Those that you declare | As an ordered list, but by identity, and each entry by its members | As an ordered list does, or two windows changed one member differently, or one edited an entry that another removed |
| Set | Those that you declare | Additions and removals count, and order doesn't | Never, while it stays an array |
| Group | Those that you declare | All of it from one window | Two windows changed any parts of it, and disagree |

An object's members are settings of their own. To say otherwise, write `settings.json.rules` beside the file, or beside its target if it's a link. Each part is optional. Names are JSON Pointers, and one in a group covers all that's below it. A name can't reach inside an array, as `/position/0`, `/recent/line` or `/recent/*/line` would. Once that array has an item, opens and merges are refused until you name all of it.

```json
{
  "sets": ["/spelling/words"],
  "lists": ["/rulers"],
  "singles": ["/terminal/command"],
  "keys": {"/recent": "file"},
  "groups": {"geometry": ["/window/position", "/window/size"]},
  "latest": ["/lastDir", "/window", "/recent"]
}
```

**Without a key, an entry is known by its whole value,** so editing an object in a list removes one entry and adds another. If one window removes `{"path": "a", "line": 1}` and an older one changes its line, that path is back in the list, with no clash. If two windows edit it differently, it's there twice. So give such a list a key. If you declare it under `"singles"` instead, two windows' changes to it clash, and you choose one whole list. A single value has no entries, so `take` won't warn you of any that it brings back.

## Repeated entries
Repeats, such as a toolbar's separators, can't always be told apart. An entry is *repeated* if it's there more than once in the file, in the window's save, or in what that window last loaded or saved. If the file and the window have both changed an ordered list, differently, and either has changed how often a repeated entry is there, **the list clashes whole.** The file keeps its list and the window's waits, even under "latest". That includes a keyed list's entries that have no identity, but not sets or groups. `take` counts each repeat to tell what it would bring back.

**Repeats that are only moved don't clash this way.** While each is there as often as before, the list is merged as usual, and repeats are matched by counting from the front. So one may end up in a place that neither window chose. Removing one separator and adding another elsewhere counts as a move.

## Keyed lists
Under `"keys"`, name the member that tells a list's entries apart. Its value is an entry's *identity*, if it's a string or a number. Any other entry is known by its whole value. A keyed list can't also be a set or a single value.

Here the inner editor pins a.txt, moves its cursor and removes b.txt. The outer one moves both cursors:

    echo '{"keys": {"/recent": "file"}}' > editor.json.rules
    echo '{"recent": [{"file": "a.txt", "line": 1, "pin": false}, {"file": "b.txt", "line": 1}]}' > editor.json
    manywin run editor.json sh -c '
      manywin run editor.json sed -i "s/1, .*]/5, \"pin\": true}]/" {}
      sed -i "s/1/9/g" "$MANYWIN_FILE"'
    cat editor.json    # {"recent": [{"file": "a.txt", "line": 5, "pin": true}]}
    manywin clashes editor.json
    # /recent[file="a.txt"]/line
    #   in the file: 5
    #   [1] from window 1: 9
    # /recent[file="b.txt"]
    #   in the file: not set
    #   [2] from window 1: {"file":"b.txt","line":9}
    manywin take editor.json 1              # changes just that line
    manywin take editor.json 2 --restore    # puts b.txt back, at the end

- Each member is a single value, even an array or an object. An edited entry keeps its place, its comments and its layout. Changing its identity removes it and adds another.
- If two windows add one identity, there's one entry with the members of both.
- An edit to an entry that the file no longer has waits as that whole entry. So does the removal of one that someone else has edited. That window then has no clashes on its members.
- A member can't be taken once the file lacks its entry, even with `--restore`. Neither a member nor an entry can while the file has that identity twice.
- If the file or the window has an identity twice, or had at its last save, that save treats the list as one value. In a group, the list comes whole from one window. Either way, `take` goes by identity to tell what it would bring back.

## Letting the latest save win
Under `"latest"`, name the settings for which the newest value will do. Each name *covers* that setting and all that's below it. Where a save, a close or a recovery would leave a clash on something that's covered, that window's value goes into the file, and the one that it replaces is gone.

    echo '{"latest": ["/lastDir"]}' > app.json.rules
    echo '{"lastDir": "/home", "font": 11}' > app.json
    manywin run app.json sh -c '
      manywin run app.json sed -i "s/home/etc/; s/11/12/" {}
      sed -i "s/home/srv/; s/11/14/" "$MANYWIN_FILE"'
    cat app.json    # {"lastDir": "/srv", "font": 12}, and only the font is waiting

- A window only wins what it changed in that save. Removing a setting is a change too.
- A group is covered if all of its names are. It's replaced whole, even in the parts that the window left alone.
- In a keyed list, the window wins the members that clashed, and its removal of an entry that someone else edited.
- If two orders clash, the window's is used, as if you had taken it.
- Adding the rule settles nothing. A waiting clash stays until you settle it, the file has its value, or its window changes that setting again.

**A win never brings back an entry that you removed.** So a covered group or list still waits if `take` would need `--restore` for it, and so do an edit to a keyed entry that the file no longer has, and a list that clashes over its repeats. A keyed list that clashes as one value, as when it repeats an identity, also waits if it would undo a member that the window didn't change, or drop an entry that someone else added. But an array that's a single value, such as one of just numbers or one inside a keyed entry, has no entries: the winner's replaces it, even with items that you removed.

## From an application or a script

    copy=$(manywin open settings.json --pid $$)
    sed -i s/14/12/ "$copy"
    manywin save settings.json --pid $$     # as often as you like
    manywin status settings.json            # lists the windows
    manywin close settings.json --pid $$

If a process dies first, its copy is merged by the next `open` or `run`, or by `recover FILE`. A copy that isn't valid JSON stays in `settings.json.windows/` until you mend it or use `discard FILE WINDOW`.

Commands exit with 0, even after a clash, with 1 after a failure, and with 2 for a wrong command line. Unless it fails, `run` exits as its program did, by a shell's numbering.

## How it's checked
The proofs are about one save or one `take`. They share these limits:
- They start once the files and the rules have been read, and end at the settings that the new text reads back as. So they rely on the first check under "Checked on every call".
- They say what a command does if it finishes, and not that it will finish. It may stop without saving.
- An array that's a single value has no entries, so nothing here keeps a removed item out of one. That includes a list that's left with just numbers.
- A single value that you declare is treated as a group. Making it one is only tested.
- An object may be kept or made in order to hold another setting.

**Proved of a save:**
- A window whose settings haven't changed produces no new file, and has nothing held back.
- Except where the window wins by "latest", a setting that it didn't change keeps the file's value. So does a single value that someone else changed.
- With the same exception, a set or a list with no key only gains entries that the window added, and only loses those that it removed.
- Outside a group, a list in which the file has added or removed a repeated entry stays exactly as it is if the window's differs, even under "latest". If the window has added or removed one, its list is taken whole or held back whole, before anything is won. That it then waits under "latest", and goes on waiting through later saves, is only tested. So is that other lists don't clash whole.
- Each group in the rules comes whole from the window or whole from the file, however groups overlap or nest.
- Each changed value, addition and removal is either made or held back. Keyed lists have their own rules, below.
- A change is only held back if someone else changed that setting or its group. A setting is only in a group if the rules say so, or if it's at or below one that changed between an object and a value.
- Whatever is held back reaches the list of clashes, unless it's found to be in the file already. A member may be listed as its whole entry or list, and an entry as its list.
- The window's earlier clashes move on to its latest values, except for an order that it won. Other windows' clashes stay, under their numbers, until they're found to be in the file.
- Only tested: copying a window's values into a clash, and comparing clashes with each other and with the file.

**Proved of a keyed list** that's merged by identity, before anything is won by "latest":
- An entry only arrives if the window added it, so an edit never brings one back. It only leaves if the window removed it and nobody else had edited it.
- A member only changes if the window changed it and nobody else had.
- Each addition, edit and removal is made or waits. An entry or its member only waits if both sides changed that entry.
- Each entry that's kept is listed once. Those with no identity are added and removed as in an ordered list.
- Only tested: taking entries apart into members and putting them together again, noticing a repeated identity, and the order of the entries.

**Proved of "latest":**
- A window only wins a value or an order that's covered, and only if it changed that setting or its group in that save.
- The file gets each value that's won. Winning an order adds and removes nothing.
- A covered single value that the window set always reaches the file, unless it's in a group, you declared it under `"singles"`, or it would replace a list whose repeats have changed or are waiting.
- A set or a list with no key that's won whole only gains entries that the window added in this save, or is recorded as adding in one that's still waiting.
- The step that wins a keyed list's members adds no entry. It gives the window just the members and removals that clashed, and leaves an edit to a removed entry waiting. That the step is run, and that its answer reaches the file and the list of clashes, are only tested.
- Also only tested: that every other covered change is won whenever it should be, that a won order is the window's, that a change with no clash merges as before, and what a keyed list that's won whole may bring back or undo.

**Proved of a `take` that isn't refused:**
- Every setting outside the clash is left alone.
- Taking a value gives the file all of that value. Taking an order adds and removes nothing, and changes no member. What taking a member or an entry does inside its list is only tested.
- Each group in the rules stays as it is, or comes whole from the clash.

**Proved of the entries that a `take` adds:**
- Without `--restore`, a list or a set only gains entries that one of the clash's windows is recorded as adding. The check for that always lets those in. A keyed list's entries are counted by identity, and no record counts for a clash on just one entry or member.
- A window's additions are only recorded if that change was held back, and its removals cancel them. Other windows' records are left alone. For a keyed list, that's only proved of a save that's held back whole.
- Only tested: reading an identity, choosing the key to read it by, telling a keyed list's edits from its additions, forgetting the records when their clash ends, and reading the items of an array that's a single value.

**Proved of the commands:**
- Only a save or a `take` asks for the shared file to be replaced, and only with the text of its result.
- A save only counts once its clashes are recorded, together with any change to the file.
- `close` only removes a copy once it has been merged, or found to be missing or unchanged. Only `discard` skips the merge.
- A recovery only merges a window whose processes were found, under the lock, to have quit.
- `run` always makes a new window before it starts anything, and its child only turns into the program after the step that records it in the ledger.
- Only tested: which window a process is given or recorded in, telling whether a process has quit or left others running, and giving a merge the right versions of the file and the right ledger.

**Checked on every call,** or the program stops without saving:
- The new text reads back as exactly the settings that the save or `take` chose.
- It has each of the file's comments, except those that go with a setting or an entry that was removed or replaced, and it has no others. That an edited entry of a keyed list keeps the comments inside it is checked too. That these checks let every correct save through, and where a comment stands, are only tested.

**Only tested:**
- With generated inputs: reading JSON, that two windows' additions and removals don't clash, that groups are only joined if they overlap, that whatever a group or a single names comes whole from one side, that a name is refused just if it's inside an array, that comments never stop or change a save or a `take`, and when a `take` is refused for splitting a group or lacking its object. The order of a merged list is tried for every two orders of four entries.
- With generated runs of three windows and edits by hand: that each change stays in the file or the list through later saves, closes, takes and drops, that a `take` brings back only the entries that its refusal named, and that the commands agree with a plain model while windows save, close, die and reopen.
- With generated runs on a keyed list: that its members and clashes agree with a plain model, and that no identity doubles or returns and no edit is lost, while identities repeat and the rules change.
- With "latest": both of those models again, the runs with repeats, runs that add and remove separators, and generated saves compared with the same save without the rule.
- With generated deletions of the ledger or its folder, and processes that a `run` inherits: that no path is given out twice, and a window only ever acts on its own copy.
- With examples, simulated faults and real processes: reading the rules, the layout of a merged file, damaged files, ledgers from earlier releases, links, pipes and devices, the lock, recovery from kills and power cuts, windows that start other windows, and following processes and signals.
