// The rule on repeated entries, such as a toolbar's separators.
import ./entries
import ./keyed
import ./merge { Held, Value, are_lists, entries_of, is_list, is_whole, times_in }

// Counting can't tell which of a list's repeats was added or removed. So the list can't be merged
// by entry, and no other value may replace it unasked.
pub fn clashes_over_repeats(base: Value?, mine: Value?, file: Value?, key_member: Text?) -> Bool {
  claim if has_recounted(base, file, mine, key_member) { result }

  if not (is_list(base) and is_list(mine) and is_list(file)) {
    return file is some(:list(_)) and changes_repeats(base, file, mine, key_member)
  }

  entries_of(mine) != entries_of(file)
    and (changes_repeats(base, mine, file, key_member)
      or changes_repeats(base, file, mine, key_member))
}

// Whether `side` has added or removed a repeated entry that has no identity.
fn changes_repeats(base: Value?, side: Value?, other: Value?, key_member: Text?) -> Bool {
  claim result == any entry: Text {
    is_recounted(entry, base, side, other) and has_no_identity(entry, key_member)
  }

  recounted = entries.recounted(entries_of(base), entries_of(side), entries_of(other))
  member = key_member else return not recounted.is_empty()
  recounted.any(entry => keyed.name_of(entry, member) == entry)
}

// The entry is repeated in one of the three versions, and `side` has changed how often it's there.
pub spec fn is_recounted(entry: Text, base: Value?, side: Value?, other: Value?) -> Bool {
  times_in(side, entry) != times_in(base, entry)
    and (times_in(base, entry) > 1 or times_in(side, entry) > 1 or times_in(other, entry) > 1)
}

// `side` is an ordered list that has added or removed a repeated entry, and `other` has other
// entries.
pub spec fn has_recounted(base: Value?, side: Value?, other: Value?, key_member: Text?) -> Bool {
  (side is some(:list(_)) or are_lists(base, side, other))
    and entries_of(side) != entries_of(other)
    and any entry: Text {
      is_recounted(entry, base, side, other) and has_no_identity(entry, key_member)
    }
}

// Such a list stays as it is if it's the file's, and is written whole or held whole if it's the
// window's.
pub spec fn keeps_repeats(
  base: Value?,
  mine: Value?,
  file: Value?,
  key_member: Text?,
  merged: Value?,
  held: Held?,
) -> Bool {
  (not has_recounted(base, file, mine, key_member)
      or (merged == file and (held is none or is_whole(held))))
    and (not has_recounted(base, mine, file, key_member) or merged == mine or is_whole(held))
}

spec fn has_no_identity(entry: Text, key_member: Text?) -> Bool {
  some(member) = key_member else return true
  keyed.name_of(entry, member) returns _ and keyed.name_of(entry, member) == entry
}
