// Chooses the order of a merged list. Which entries the list has is decided in entries.stet.

// Repeats of an entry are told apart by counting them from the front.
type Occurrence { entry: Text, nth: Int }

pub data Proposal {
  entries: List<Text>,
  is_clash: Bool,  // No order honors both sides' moves, so the file's order was kept.
}

// Two entries change places if either side swapped them. New entries stay by their neighbors.
pub fn merge(base: [Text], mine: [Text], file: [Text]) -> Proposal {
  (in_base, in_mine, in_file) = (occurrences(base), occurrences(mine), occurrences(file))
  common = in_base.intersection(in_mine).intersection(in_file)
  file_order = in_file.keys().filter(one => common.has(one))
  agreed = combine_moves(
    in_base.keys().filter(one => common.has(one)),
    in_mine.keys().filter(one => common.has(one)),
    file_order,
  )

  is_clash = agreed is none
  removed = in_base.difference(common)
  merged = weave(weave(agreed else file_order, in_file.keys(), removed), in_mine.keys(), removed)
  Proposal { entries: merged.map(one => one.entry), is_clash }
}

// Puts the file's entries in the preferred order, as far as that names them.
pub fn follow(preferred: [Text], file: [Text]) -> List<Text> {
  in_file = occurrences(file)
  known = occurrences(preferred).keys().filter(one => in_file.has(one))
  weave(known, in_file.keys(), Set()).map(one => one.entry)
}

fn occurrences(entries: [Text]) -> Set<Occurrence> {
  var seen = Map<Text, Int>(), found = Set<Occurrence>()
  for entry in entries {
    seen.increment(entry)
    found.add(Occurrence { entry, nth: seen[entry] })
  }

  found
}

// The three lists are orders of the same entries. Returns none if the pairs' orders make a cycle.
fn combine_moves(base: [Occurrence], mine: [Occurrence], file: [Occurrence]) -> List<Occurrence>? {
  if mine == base { return copy file }
  if file == base { return copy mine }

  (in_base, in_mine, in_file) = (positions(base), positions(mine), positions(file))
  var merged = copy file
  merged.sort_with((a, b) => {
    (mine_agrees, file_agrees) = (in_mine[a] < in_mine[b], in_file[a] < in_file[b])
    if in_base[a] < in_base[b] { mine_agrees and file_agrees } else { mine_agrees or file_agrees }
  })

  // A sort gives some order even for a cycle. This checks every pair without visiting each: the
  // order has what the sides agree on, and each side's swaps, which it shares with `swapped`.
  swapped = base.reversed()
  honors_both = is_between(mine, merged, file)
    and is_between(mine, merged, swapped)
    and is_between(file, merged, swapped)
  if honors_both { merged } else { none }
}

// Whether `middle` keeps every pair's order that `left` and `right` agree on.
fn is_between(left: [Occurrence], middle: [Occurrence], right: [Occurrence]) -> Bool {
  swapped_pairs(left, middle) + swapped_pairs(middle, right) == swapped_pairs(left, right)
}

// Counts the pairs that two orders disagree on, with a Fenwick tree of the positions seen so far.
fn swapped_pairs(first: [Occurrence], second: [Occurrence]) -> Int {
  in_first = positions(first)
  var tree = List.filled(first.size + 1, 0), pairs = 0
  for one in reverse second {
    var below = in_first[one], above = below + 1
    while below > 0 {
      pairs += tree[below]
      below -= below & (-below)
    }

    while above < tree.size {
      tree[above] += 1
      above += above & (-above)
    }
  }

  pairs
}

fn positions(order: [Occurrence]) -> Map<Occurrence, Int> {
  var found = Map<Occurrence, Int>()
  for at, one in order { found[one] = at }
  found
}

// Adds the entries of `side` that aren't placed yet, each after the one that it follows in `side`.
// Those at its very start or end go to the very start or end, as recent files and histories need.
// The `removed` ones aren't added, but still show where its end is.
fn weave(placed: [Occurrence], side: [Occurrence], removed: Set<Occurrence>) -> List<Occurrence> {
  in_placed = positions(placed)
  var gaps = List.filled(placed.size + 1, List<Occurrence>()), gap = 0
  last_known = side.find_last_where(one => in_placed.has(one) or removed.has(one)) else -1
  for at, one in side {
    if in_placed.get(one) is some(position) {
      gap = position + 1
    } else if not removed.has(one) {
      gaps[if at > last_known { placed.size } else { gap }].push(one)
    }
  }

  var woven = copy gaps[0]
  for at, one in placed {
    woven.push(one)
    woven.extend(gaps[at + 1])
  }

  woven
}
