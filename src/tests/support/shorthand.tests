// Short ways to write a list in a test.

// Reads "a1 b2p" as the entries a and b, at lines 1 and 2, of which the second is pinned.
pub fn keyed_entries(words: Str, key_member: Str = "id") -> Text {
  written = words.words().map(word => {
    pin = if word.ends_with("p") { `,"pin":true` } else { "" }
    "\{\"{key_member}\":\"{word[..1]}\",\"line\":{word[1..].trim_suffix("p")}{pin}}"
  })

  written.join(",")
}

// A settings file with just the list /l.
pub fn file_of(entries: Str) -> Text { "\{\"l\":[{entries}]}" }

pub fn tabs(words: Str) -> Text { file_of(keyed_entries(words)) }

// Each letter is an entry.
pub fn letters(word: Str) -> Text { file_of(word.char_list().map(one => "\"{one}\"").join(",")) }
