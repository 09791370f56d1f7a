// What SPEC.md and NOTES.md ask, for one small application. It shares no code with the program.
import json { Json }

pub const rules_text = `
  {"sets": ["/spelling/words"],
   "groups": {"geometry": ["/window/x", "/window/width", "/window/tabs"]}}
  `

// These cover all but the theme.
pub const latest_part = `"latest": ["/spelling", "/window", "/recent"], `

// The settings that can clash as a whole.
pub table Subject | heading: Str {
  theme           | "/theme"
  language        | "/spelling/language"
  geometry        | "geometry"
  recent          | "/recent"
}

pub data Spelling is Json { language: Int = 0, words: List<Text> = [] }
pub data Geometry is Json { x: Int = 0, width: Int = 0, tabs: List<Text> = [] }

// The application leaves out an empty list, a language of 0 and an empty section.
pub data Preferences is Json {
  theme: Int = 0,
  recent: List<Text> = [],
  spelling: Spelling = Spelling {},
  window: Geometry = Geometry {},
}

pub fn Preferences.text(self) -> Text {
  var spelling = List<Text>(), members = List<Text>()
  if @spelling.language != 0 { spelling.push("\"language\": {@spelling.language}") }
  if not @spelling.words.is_empty() { spelling.push("\"words\": {json.encode(@spelling.words)}") }
  members.push("\"theme\": {@theme}")
  members.push("\"window\": {json.encode(@window)}")
  if not @recent.is_empty() { members.push("\"recent\": {json.encode(@recent)}") }
  if not spelling.is_empty() { members.push("\"spelling\": \{{spelling.join(", ")}}") }
  "\{{members.join(", ")}}"
}

// As the list of clashes shows it.
pub fn Preferences.shown(self, subject: Subject) -> Text {
  match subject {
    :theme => "{@theme}"
    :language => if @spelling.language == 0 { "not set" } else { "{@spelling.language}" }
    :geometry => "/window/x = {@window.x}, /window/width = {@window.width}, "
      + "/window/tabs = {json.encode(@window.tabs)}"
    :recent => if @recent.is_empty() { "not set" } else { json.encode(@recent) }
  }
}

fn Preferences.entries(self, subject: Subject) -> List<Text> {
  match subject {
    :theme | :language => []
    :geometry => @window.tabs
    :recent => @recent
  }
}

fn Preferences.adopt(edit self, subject: Subject, from: Preferences) {
  match subject {
    :theme => @theme = from.theme
    :language => @spelling.language = from.spelling.language
    :geometry => @window = from.window
    :recent => @recent = from.recent
  }
}

pub fn Preferences.without_order(self) -> Preferences {
  spelling = Spelling { ..@spelling, words: @spelling.words.sorted() }
  Preferences { ..self, recent: @recent.sorted(), spelling }
}

// There are few values, so that entries repeat and windows sometimes agree.
pub type Few = Int where 0 <= it <= 3

pub type Edit =
  | set_theme(Few)
  | set_language(Few)
  | move_window(Few)
  | resize_window(Few)
  | open_tab(Few)
  | close_tab(Few)
  | add_recent(Few)
  | remove_recent(Few)
  | to_front(Few)
  | toggle_word(Few)
  | reset_spelling

pub fn Preferences.apply(edit self, change: Edit) {
  match change {
    :set_theme(value) => @theme = value
    :set_language(value) => @spelling.language = value
    :move_window(value) => @window.x = value
    :resize_window(value) => @window.width = value
    :open_tab(value) => @window.tabs.push("tab {value}")
    :close_tab(at) => if at < @window.tabs.size { _ = @window.tabs.remove(at) }
    :add_recent(value) => @recent.insert(0, "file {value}")
    :remove_recent(at) => if at < @recent.size { _ = @recent.remove(at) }
    :to_front(at) => if at < @recent.size {
      entry = @recent.remove(at)
      @recent.insert(0, entry)
    }
    :toggle_word(value) => match @spelling.words.find("word {value}") {
      some(at) => _ = @spelling.words.remove(at)
      none => @spelling.words.insert(0, "word {value}")
    }
    :reset_spelling => @spelling = Spelling {}
  }
}

// Makes the window's additions and removals, less those that the file has had already.
fn merge_entries(base: [Text], mine: [Text], edit file: List<Text>) {
  for entry in Set.of(base + mine) {
    before = base.count(one => one == entry)
    own = mine.count(one => one == entry) - before
    others = file.count(one => one == entry) - before
    for _ in max(others, 0)..own { file.push(entry) }
    for _ in max(-others, 0)..-own { _ = file.remove(file.find(entry) else panic("it's there")) }
  }
}

fn clashes_whole(base: [Text], mine: [Text], file: [Text]) -> Bool {
  mine != base and file != base and mine != file and (base + mine + file).any(entry => {
    counts = [base, mine, file].map(list => list.count(one => one == entry))
    counts.any(count => count > 1) and counts.any(count => count != counts[0])
  })
}

// The order of a merged list isn't modeled, nor are clashes of orders.
pub data Model {
  file: Preferences,
  has_latest: Bool,
  has_empty_list: Bool = false,  // The file spells out that nothing is recent.
  waiting: Map<(Int, Subject), Preferences> = Map(),
  added: List<(Int, Subject, Text)> = [],  // each window's entries from saves that are waiting
}

// What the real file has for its list.
pub data Seen is Json { recent: List<Text>? = none }

// Copies just its order, and how it's written if it's empty.
pub fn Model.follow(edit self, seen: Seen) {
  @has_empty_list = seen.recent?.is_empty() == true
  if seen.recent is some(list) and list.sorted() == @file.recent.sorted() { @file.recent = list }
}

pub fn Model.save(edit self, window: Int, base: Preferences, mine: Preferences, seen: Seen) {
  is_held = clashes_whole(base.recent, mine.recent, @file.recent)
  if not is_held { merge_entries(base.recent, mine.recent, edit @file.recent) }
  if is_held or @waiting.has((window, :recent)) { @waiting[(window, :recent)] = mine }
  @follow(seen)

  merge_entries(base.spelling.words, mine.spelling.words, edit @file.spelling.words)
  for subject in Subject.all {
    if subject is :recent or mine.shown(subject) == base.shown(subject) { continue }
    if @file.shown(subject) == base.shown(subject) { @file.adopt(subject, mine) }
    @waiting[(window, subject)] = mine
  }

  for subject in Subject.all {
    (had, has) = (base.entries(subject), mine.entries(subject))
    for entry in Set.of(had + has) {
      more = has.count(one => one == entry) - had.count(one => one == entry)
      for _ in 0..-more {
        _ = @added.remove(@added.find((window, subject, entry)) else break)
      }

      if subject is :recent and not is_held { continue }
      for _ in 0..more { @added.push((window, subject, entry)) }
    }
  }

  // The list only clashes whole over its repeats, and then it waits even though it's covered.
  for subject in Subject.all {
    is_covered = @has_latest and subject is not :theme | :recent
    if is_covered
        and mine.shown(subject) != base.shown(subject)
        and not @would_bring_back([window], subject) {
      @file.adopt(subject, mine)
    }
  }

  @forget_met()
}

pub fn Model.forget_met(edit self) {
  (file, has_empty_list) = (copy @file, @has_empty_list)
  @waiting.retain(((_, subject), wanted) => {
    wanted.shown(subject) != file.shown(subject) or (subject is :recent and has_empty_list)
  })

  @forget_additions()
}

fn Model.forget_additions(edit self) {
  waiting = copy @waiting
  @added.retain(((window, subject, _)) => waiting.has((window, subject)))
}

// Whether taking the value that these windows share would bring back an entry.
pub fn Model.would_bring_back(self, windows: [Int], subject: Subject) -> Bool {
  (wanted, current) = (@waiting[(windows[0], subject)].entries(subject), @file.entries(subject))
  wanted.any(entry => {
    lacking = wanted.count(one => one == entry) - current.count(one => one == entry)
    windows.all(window => @added.count(one => one == (window, subject, entry)) < lacking)
  })
}

// Settles the window's value, and that of each window that wants the same.
pub fn Model.settle(edit self, window: Int, subject: Subject, takes: Bool) {
  chosen = copy @waiting[(window, subject)]
  @waiting.retain(((_, other), wanted) => {
    other != subject or wanted.shown(subject) != chosen.shown(subject)
  })

  @forget_additions()
  if takes { @file.adopt(subject, chosen) }
}
