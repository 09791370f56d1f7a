// Merges the entries of a list or a set. order.stet only proposes an order, so nothing that it does
// can lose an entry or bring one back.
import ./order

pub spec fn times(entries: [Text], entry: Text) -> Int { entries.count(other => other == entry) }

// How often an entry belongs in the merged list, given how often each version has it. A change that
// both sides made counts once.
fn wanted(base: Size, mine: Size, file: Size) -> Int {
  claim result >= 0
  claim if mine == base { result == file }
  claim if file == base or file == mine { result == mine }

  // Only a window that added an entry can add it, and only one that removed it can remove it.
  claim if mine <= base { result <= file } else { result >= mine - base }
  claim if mine >= base { result >= file }

  if mine >= base and file >= base { return max(mine, file) }
  if mine <= base and file <= base { return min(mine, file) }
  file + mine - base
}

pub spec fn merged_times(base: Int, mine: Int, file: Int) -> Int {
  added = max(max(mine - base, file - base), 0)
  removed = max(max(base - mine, base - file), 0)
  base + added - removed
}

pub spec fn is_merge(base: [Text], mine: [Text], file: [Text], merged: [Text]) -> Bool {
  every entry: Text {
    times(merged, entry) == merged_times(times(base, entry), times(mine, entry), times(file, entry))
  }
}

pub fn merge_list(base: [Text], mine: [Text], file: [Text]) -> order.Proposal {
  claim is_merge(base, mine, file, result.entries)

  proposal = order.merge(base, mine, file)
  order.Proposal { ..proposal, entries: select(base, mine, file, proposal.entries) }
}

// A set is kept sorted, so that shuffling it isn't a change.
pub fn merge_set(base: [Text], mine: [Text], file: [Text]) -> List<Text> {
  claim is_merge(base, mine, file, result)

  select(base, mine, file, []).sorted()
}

// Settles a clash of orders. The preferred order may be old, so it adds and removes nothing.
pub fn reorder(preferred: [Text], file: [Text]) -> List<Text> {
  claim every entry: Text { times(result, entry) == times(file, entry) }

  select([], [], file, order.follow(preferred, file))
}

// Takes each entry as often as it's wanted, in the proposed order.
fn select(base: [Text], mine: [Text], file: [Text], proposed: [Text]) -> List<Text> {
  claim is_merge(base, mine, file, result)

  (in_base, in_mine, in_file) = (tally(base), tally(mine), tally(file))
  candidates = proposed + file + mine
  var selected = List<Text>(), in_selected = Map<Text, Size>()
  for at, candidate in candidates {
    invariant every entry: Text { count_in(in_selected, entry) == times(selected, entry) }
    invariant every entry: Text {
      times(selected, entry) == min(
        times(candidates[..at], entry),
        wanted(count_in(in_base, entry), count_in(in_mine, entry), count_in(in_file, entry)),
      )
    }

    taken = count_in(in_selected, candidate)
    limit = wanted(
      count_in(in_base, candidate),
      count_in(in_mine, candidate),
      count_in(in_file, candidate),
    )
    if taken < limit {
      selected.push(candidate)
      in_selected[candidate] = taken + 1
    }
  }

  selected
}

// The entries that one of the lists repeats, and that `side` has more or less often than `base`.
pub fn recounted(base: [Text], side: [Text], other: [Text]) -> List<Text> {
  claim every entry: Text {
    result.has(entry)
      == (times(side, entry) != times(base, entry)
        and (times(base, entry) > 1 or times(side, entry) > 1 or times(other, entry) > 1))
  }

  (in_base, in_side, in_other) = (tally(base), tally(side), tally(other))
  (in_base.keys() + in_side.keys()).filter(entry => {
    (had, has) = (count_in(in_base, entry), count_in(in_side, entry))
    has != had and (had > 1 or has > 1 or count_in(in_other, entry) > 1)
  })
}

// Leaves out one entry for each that's in `others`.
pub fn without(entries: [Text], others: [Text]) -> List<Text> {
  claim every entry: Text {
    times(result, entry) == max(times(entries, entry) - times(others, entry), 0)
  }

  var unmatched = tally(others), left = List<Text>()
  for at, next in entries {
    invariant every entry: Text {
      extra = times(entries[..at], entry) - times(others, entry)
      times(left, entry) == max(extra, 0) and count_in(unmatched, entry) == max(-extra, 0)
    }

    count = count_in(unmatched, next)
    if count > 0 { unmatched[next] = count - 1 } else { left.push(next) }
  }

  left
}

fn tally(entries: [Text]) -> Map<Text, Size> {
  claim every entry: Text { count_in(result, entry) == times(entries, entry) }

  var counts = Map<Text, Size>()
  for at, next in entries {
    invariant every entry: Text { count_in(counts, entry) == times(entries[..at], entry) }

    counts[next] = count_in(counts, next) + 1
  }

  counts
}

fn count_in(counts: Map<Text, Size>, entry: Text) -> Size { counts.get(entry) else 0 }
