// The rule on repeats, as README.md gives it. It shares no code with the merge.
import /src/document

pub fn entries_in(text: Str) -> List<Text> { document.parse(text).entries_at("/l") }

pub fn changes_a_repeat(base: [Text], side: [Text], other: [Text]) -> Bool {
  (base + side).any(entry => {
    counts = [base, side, other].map(list => list.count(one => one == entry))
    counts[0] != counts[1] and counts.any(count => count > 1)
  })
}

pub fn clashes_whole(loaded: Str, saved: Str, current: Str) -> Bool {
  (base, mine, file) = (entries_in(loaded), entries_in(saved), entries_in(current))
  mine != base
    and file != base
    and mine != file
    and (changes_a_repeat(base, mine, file) or changes_a_repeat(base, file, mine))
}
