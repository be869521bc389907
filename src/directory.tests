// The characters that escapes are made of, and some that need one.
const awkward: List<Text> = [
  "\"",
  "\\",
  "u",
  "0",
  "a",
  "\n",
  "\u{1b}",
  "\u{202e}",
  "\u{10fe80}",
  " > ",
]

test "different names are never printed alike, and hold nothing unsafe" {
  var names: List<Text> = ["", `\u000a`, `\u10fe80`, "\u{10fe}80"]
  for first in awkward {
    for second in awkward {
      for third in awkward {
        names.extend([first, first + second, first + second + third])
      }
    }
  }

  printed = names.map(name => Node { kind: :group, name }.quoted_name())
  expect Set.of(printed).size == Set.of(names).size
  expect printed.all(name => not name.char_list().any(char => char.is_unsafe_to_print()))
}
