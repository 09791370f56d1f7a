// Reads back what `clashes` prints.

// One of the values that are waiting.
pub data Listed { number: Int, heading: Text, windows: List<Int>, is_order: Bool, value: Text }

pub fn parse(lines: [Text]) -> List<Listed> {
  var listed = List<Listed>(), heading = ""
  for line in lines {
    if not line.starts_with(" ") { heading = line }
    (number, some(rest)) = (line.strip_prefix("  [") else continue).cut(']') else continue
    (source, some(value)) = rest.cut_text(": ") else panic("each clash has a value")
    listed.push(Listed {
      number: number.to_int() else panic("each clash has a number"),
      heading,
      windows: source.words().filter_map(word => word.to_int()),
      is_order: source.starts_with(" as ordered by"),
      value,
    })
  }

  expect lines.all(line => line.starts_with(" ") or listed.any(clash => clash.heading == line))
  listed
}
