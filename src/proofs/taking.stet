part of taking

// Whether an array is read as a list depends on its entries, and not on their order.
proof fn lists_stay_lists(rules: Rules, before: Settings, after: Settings) {
  require rules.has_classified(before)
  require every path: SettingPath { is_reordered(before.get(path), after.get(path), true) }
  claim rules.has_classified(after)

  prove every path, value in after {
    if value is :list(has) and before.get(path) is some(:list(had)) {
      every entry: Text { has.has(entry) == had.has(entry) } and has.is_empty() == had.is_empty()
    }
  } by {
    if value is :list(has) and before.get(path) is some(:list(had)) { same_members(has, had) }
  }
}

proof fn same_members(a: List<Text>, b: List<Text>) {
  require every entry: Text { times(a, entry) == times(b, entry) }
  claim every entry: Text { a.has(entry) == b.has(entry) }
  claim a.is_empty() == b.is_empty()
}
