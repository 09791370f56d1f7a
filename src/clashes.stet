// The list of changes that couldn't be merged, and wait for the user to take or drop them.
import json { Json }
import ./keyed { KeyedList, Spot }
import ./latest { Won }
import ./list_notes { ListNotes, Scope }
import ./merge { Held, is_whole }
import ./offers { Meaning, Offer, Part, offer_of }
import ./saving { Combined }
import ./setting_paths { SettingPath }
import ./treatments { Group, Rules, is_in }
import ./versions { Version }

// A number is never reused, so one that she has read can't come to mean another value.
pub data Clash { number: Int, windows: List<Int>, offer: Offer }

// The windows whose additions a take may let in. A lone entry that the file lacks is never theirs.
pub fn Clash.adders(self) -> List<Int> {
  if @offer.part is :entry(_) { [] } else { @windows }
}

// The entry that it holds for each of its windows, if it's for a whole one.
pub fn Clash.whole_entries(self) -> List<(Int, SettingPath, Spot)> {
  (:entry(spot), [path]) = (@offer.part, @offer.subject.roots) else return []
  if spot.member is none { @windows.map(window => (window, path, spot)) } else { [] }
}

pub data Clashes { list: List<Clash> = [], last_number: Int = 0, notes: ListNotes = ListNotes {} }

pub Clashes is Json { notes as "added" }

// The list of each waiting entry or member, with the key that it clashed under.
pub fn Clashes.keyed_lists(self) -> List<KeyedList> {
  @list.filter_map(clash => {
    :entry(spot) = clash.offer.part else return none
    (clash.offer.subject.roots[0], spot.key_member)
  })
}

// Where these clashes' notes are. Only a whole value has any.
pub fn scope_of(list: [Clash]) -> Scope {
  var scope: Scope = Set()
  for clash in list {
    if clash.offer.part is not :value { continue }
    for window in clash.windows {
      for root in clash.offer.subject.roots { scope.add((window, root)) }
    }
  }

  scope
}

// Adds what a window's save left held. The window's earlier offers move on to its latest values,
// and windows that want the same thing share one entry.
pub fn Clashes.record(
  edit self,
  window: Int,
  combined: Combined,
  base: Version,
  mine: Version,
  file: Version,
  rules: Rules,
) {
  // Each change that was held is in an offer of this window's.
  claim every path, held in combined.held, part: Part {
    if has_part(held, part) {
      any subject: Group, wide: Part {
        is_in(path, subject)
          and includes(wide, part)
          and is_offered(@list, window, subject, wide, mine, file, rules)
      }
    }
  }

  // So is each setting that it had waiting, with its latest value, except for an order that it won.
  claim every clash in old @list {
    is_won = clash.offer.part is :order
      and clash.offer.subject.roots is [path]
      and combined.won.orders.has(path)
    if clash.windows.has(window) and not is_won {
      any wide: Part {
        includes(wide, clash.offer.part)
          and is_offered(@list, window, clash.offer.subject, wide, mine, file, rules)
      }
    }
  }

  // Another window's offer stays, under its number, unless the file now has it.
  claim every clash in old @list, other in clash.windows {
    other == window or is_over(clash.offer, file, rules) or is_kept(@list, clash, other)
  }

  @notes.note_save(window, base, mine, combined.held, rules.keying)
  @notes.forget_won(window, combined.won.values)
  subjects = widen(@subjects_of(window, combined), mine)
  @renew(window, subjects, mine, file, rules)
}

// Makes these the window's only offers.
fn Clashes.renew(
  edit self,
  window: Int,
  subjects: [(Group, Part)],
  mine: Version,
  file: Version,
  rules: Rules,
) {
  claim every (subject, part) in subjects {
    is_offered(@list, window, subject, part, mine, file, rules)
  }

  claim every clash in old @list, other in clash.windows {
    other == window or is_over(clash.offer, file, rules) or is_kept(@list, clash, other)
  }

  var by_meaning = @withdraw(window, rules)
  for at, (subject, part) in subjects {
    invariant every done in subjects[..at] {
      is_offered(@list, window, done.0, done.1, mine, file, rules)
    }

    @add(window, offer_of(mine, subject, part, rules), edit by_meaning, file, rules)
  }

  @list.retain(clash => not clash.windows.is_empty())
  @forget_met(file, rules)
}

// The list has this clash's number and offer, for this window.
spec fn is_kept(list: [Clash], clash: Clash, window: Int) -> Bool {
  any kept in list {
    kept.number == clash.number and kept.offer == clash.offer and kept.windows.has(window)
  }
}

// What `mine` has for the subject is in the list or in the file, though maybe spelled differently.
spec fn is_offered(
  list: [Clash],
  window: Int,
  subject: Group,
  part: Part,
  mine: Version,
  file: Version,
  rules: Rules,
) -> Bool {
  offer_of(mine, subject, part, rules) returns _
    and is_listed_or_met(list, window, offer_of(mine, subject, part, rules), file, rules)
}

spec fn is_listed_or_met(
  list: [Clash],
  window: Int,
  offer: Offer,
  file: Version,
  rules: Rules,
) -> Bool {
  any same: Offer {
    offer.meaning(rules) returns _
      and has_meaning(same, offer.meaning(rules), rules)
      and (is_over(same, file, rules) or is_listed(list, window, same))
  }
}

spec fn is_listed(list: [Clash], window: Int, offer: Offer) -> Bool {
  any clash in list { clash.offer == offer and clash.windows.has(window) }
}

spec fn has_meaning(offer: Offer, meaning: Meaning, rules: Rules) -> Bool {
  offer.meaning(rules) returns _ and offer.meaning(rules) == meaning
}

spec fn is_over(offer: Offer, file: Version, rules: Rules) -> Bool {
  offer.is_met(file, rules) returns _ and offer.is_met(file, rules)
}

// A value that's won ends its clash by being in the file. An order with repeats may not, since
// following it a second time can move them again.
fn Clash.goes_on(self, window: Int, won: Won) -> Bool {
  @windows.has(window)
    and not (@offer.part is :order and @offer.subject.roots is [path] and won.orders.has(path))
}

// What the window had waiting, and then what its save left held.
fn Clashes.subjects_of(self, window: Int, combined: Combined) -> List<(Group, Part)> {
  claim every clash in @list {
    if clash.goes_on(window, combined.won) { result.has((clash.offer.subject, clash.offer.part)) }
  }

  claim every path, held in combined.held, part: Part {
    if has_part(held, part) {
      any subject: Group { is_in(path, subject) and result.has((subject, part)) }
    }
  }

  var subjects = Set<(Group, Part)>()
  for at, clash in @list {
    invariant every done in @list[..at] {
      if done.goes_on(window, combined.won) { subjects.has((done.offer.subject, done.offer.part)) }
    }

    if clash.goes_on(window, combined.won) { subjects.add((clash.offer.subject, clash.offer.part)) }
  }

  for path, part in combined.held {
    invariant every done in @list {
      if done.goes_on(window, combined.won) { subjects.has((done.offer.subject, done.offer.part)) }
    }

    invariant every done, held in combined.held, one: Part {
      _rest.has(done)
        or not has_part(held, one)
        or any subject: Group { is_in(done, subject) and subjects.has((subject, one)) }
    }

    add_parts(edit subjects, combined.groups.subject_of(path), part)
  }

  subjects.keys()
}

fn add_parts(edit subjects: Set<(Group, Part)>, subject: Group, held: Held) {
  claim every known in old subjects { subjects.has(known) }
  claim every part: Part {
    if has_part(held, part) { subjects.has((subject, part)) }
  }

  for part in parts_of(held) { subjects.add((copy subject, part)) }
}

spec fn has_part(held: Held, part: Part) -> Bool {
  match part {
    :value => is_whole(held)
    :order => held is :order or (held is :keyed(parts) and parts.has_order)
    :entry(spot) => held is :keyed(parts) and parts.spots.has(spot)
  }
}

fn parts_of(held: Held) -> List<Part> {
  claim every part: Part { result.has(part) == has_part(held, part) }

  match held {
    :value | :repeats => [:value]
    :order => [:order]
    :keyed(parts) => {
      parts.spots.map(spot => Part.entry(spot)) + if parts.has_order { [Part.order] } else { [] }
    }
  }
}

// A list includes its entries, and an entry its members.
spec fn includes(wide: Part, part: Part) -> Bool {
  wide == part
    or (part is :entry(spot) and (wide is :value or wide == :entry(Spot { ..spot, member: none })))
}

// A member only waits by itself while the window has its entry, and that isn't waiting whole. An
// entry only does while its identity tells which one it is.
fn widen(subjects: [(Group, Part)], mine: Version) -> List<(Group, Part)> {
  claim every (subject, part) in subjects {
    any wide: Part { includes(wide, part) and result.has((subject, wide)) }
  }

  spots_waiting = Set.of(subjects.filter(((_, part)) => part is :entry(_)))
  var widened = List<(Group, Part)>()
  for (subject, part) in subjects {
    widened.push((subject, widest(subject, part, spots_waiting, mine)))
  }

  widened
}

fn widest(subject: Group, part: Part, spots_waiting: Set<(Group, Part)>, mine: Version) -> Part {
  claim includes(result, part)

  :entry(spot) = part else return part
  count = mine.positions(subject.roots[0], spot).size
  whole = Part.entry(spot.entry())
  if count > 1 {
    :value
  } else if count == 0 or spots_waiting.has((subject, whole)) {
    whole
  } else {
    part
  }
}

// Where each offer is in the list.
type Index = Map<Meaning, Size>

spec fn is_index(index: Index, list: [Clash], rules: Rules) -> Bool {
  every meaning, at in index {
    at < list.size and has_meaning(list[at].offer, meaning, rules)
  }
}

// Takes the window's name off its offers. They stay for now, so that one it renews keeps its
// number.
fn Clashes.withdraw(edit self, window: Int, rules: Rules) -> Index {
  claim is_index(result, @list, rules)
  claim every clash in old @list, other in clash.windows {
    other == window or is_kept(@list, clash, other)
  }

  var index: Index = Map()
  for at, clash in @list { index[clash.offer.meaning(rules)] = at }

  for edit clash in @list { clash.windows.retain(other => other != window) }
  index
}

fn Clashes.add(
  edit self,
  window: Int,
  take offer: Offer,
  edit index: Index,
  file: Version,
  rules: Rules,
) {
  proved require is_index(index, @list, rules)
  claim is_index(index, @list, rules)
  claim every clash in old @list, other in clash.windows { is_kept(@list, clash, other) }
  claim is_listed_or_met(@list, window, old offer, file, rules)

  meaning = offer.meaning(rules)
  if index.get(meaning) is some(at) {
    @list[at].windows.push_unique(window)
  } else if not offer.is_met(file, rules) {
    @last_number += 1
    index[meaning] = @list.size
    @list.push(Clash { number: @last_number, windows: [window], offer })
  }
}

// A clash is over once the file has what it offers.
pub fn Clashes.forget_met(edit self, file: Version, rules: Rules) {
  claim every clash in old @list { @list.has(clash) or is_over(clash.offer, file, rules) }

  @list.retain(clash => not clash.offer.is_met(file, rules))
  @notes.forget_outside(scope_of(@list))
}
