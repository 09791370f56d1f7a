# manywin

Lets several copies of an application on Linux save the same settings file, so that the last to quit doesn't erase the rest. Each copy, or *window*, works on a private file. manywin remembers what that window loaded and, under a lock, merges only what it changed. The file is JSON, and its comments and layout are kept.

Build it with `stet build`, and put tmp/main on your PATH as `manywin`.

## Running an application
Start each copy through `run`, and tell the application to keep its settings in `{}`, which is also in `$MANYWIN_FILE`. Each save is merged as it happens. For an editor with a `--settings` option, the launcher would be `manywin run settings.json editor --settings={}`.

Here `sed` plays two editors. The inner one opens, saves and quits while the outer one is running:

    echo '{"theme": "plain", "font": 11, "recent": ["a.txt", "b.txt"]}' > settings.json
    manywin run settings.json sh -c '
      manywin run settings.json sed -i "s/plain/dark/; s/\"a.txt\", //" {}
      sed -i "s/plain/light/; s/11/14/" "$MANYWIN_FILE"'
    cat settings.json    # {"theme": "dark", "font": 14, "recent": ["b.txt"]}

## Settling clashes
Both changed the theme, so the file kept the first value and the other is waiting:

    manywin clashes settings.json
    # /theme
    #   in the file: "dark"
    #   [1] from window 1: "light"
    manywin take settings.json 1

To keep the file's value, use `drop FILE NUMBER...` or `drop FILE --all`.

## How settings are treated
| Kind | Which settings | How it's merged | It clashes if |
|-|-|-|-|
| Single value | Strings, numbers, booleans, null, and arrays of just numbers | Whole | Two windows changed it differently |
| Ordered list | Other arrays | Additions, removals and moves all count | No order honors both windows' moves. Only the order waits |
| Set | Those that you declare | Additions and removals count, and order doesn't | Never, while it stays an array |
| Group | Those that you declare | All of it from one window | Two windows changed any parts of it, and disagree |

An object's members are settings of their own. To say otherwise, write `settings.json.rules` beside the file, or beside its target if it's a link. Each part is optional. Names are JSON Pointers, and one in a group covers all that's below it.

```json
{
  "sets": ["/spelling/words"],
  "lists": ["/rulers"],
  "singles": ["/terminal/command"],
  "groups": {"geometry": ["/window/position", "/window/size"]}
}
```

## From an application or a script

    copy=$(manywin open settings.json --pid $$)
    sed -i s/14/12/ "$copy"
    manywin save settings.json --pid $$     # as often as you like
    manywin status settings.json            # lists the windows
    manywin close settings.json --pid $$

If a process dies first, its copy is merged by the next `open` or `run`, or by `recover FILE`. A copy that isn't valid JSON stays in `settings.json.windows/` until you mend it or use `discard FILE WINDOW`.

Commands exit with 0, even after a clash, with 1 after a failure, and with 2 for a wrong command line. Unless it fails, `run` exits as its program did, by a shell's numbering.

## How it's checked
**Proved,** of one merge of settings that have been read and sorted into groups:
- A window whose settings haven't changed produces no new file.
- A setting that the window didn't change keeps the file's value. So does a single value that someone else changed.
- A list or a set only gains entries that the window added, and only loses those that it removed. Putting a list in a clash's order adds and removes nothing.
- Each group comes whole from the window or whole from the file.
- Each changed value, addition and removal is either made or held back. It's only held back if someone else changed that setting or its group.

**Checked on every merge:** the new text reads back as exactly the merged settings, or the program stops without saving it.

**Only tested:** reading JSON and the rules, finding a setting's group, that two windows' additions and removals don't clash, the order of a merged list, keeping and settling the clashes, remembering what each window loaded, the lock, recovery from kills and power cuts, and following processes and signals.
