import json
import unicode

// The characters that escapes are made of, and some that need one.
const awkward: List<Text> = [
  "\"",
  "\\",
  "u",
  "0",
  "a",
  "\n",
  "\u{1b}",
  "\u{202e}",
  "\u{10fe80}",
  " > ",
]

test "different names are never printed alike, and hold nothing unsafe" {
  var names: List<Text> = ["", `\u000a`, `\u10fe80`, "\u{10fe}80"]
  for first in awkward {
    for second in awkward {
      for third in awkward {
        names.extend([first, first + second, first + second + third])
      }
    }
  }

  printed = names.map(name => Node { kind: :group, name }.quoted_name())
  expect Set.of(printed).size == Set.of(names).size
  expect printed.all(name => not name.char_list().any(char => char.is_unsafe_to_print()))
}

// The first and last code point of each range that has this Unicode property.
fn ranges_of(property: Str) -> List<Int> {
  unicode.property_ranges(property) else panic("Unicode has that property")
}

test "every character is printed so that it shows, and reads back as itself" {
  // Controls, formatting and unassigned codes, spaces and separators, and letters that are blank.
  var is_hidden = List.filled(0x110000, false)
  for property in ["C", "Z", "Default_Ignorable_Code_Point"] {
    for range in ranges_of(property).chunks(2) {
      for code in range[0]..=range[1] { is_hidden[code] = code != ' ' }
    }
  }

  for code in 0..is_hidden.size {
    char = Char.of(u32(code)) else continue

    // A digit follows, so that an escape has to make clear where it ends.
    name = "{char}0"
    printed = Node { kind: :group, name }.quoted_name()
    expect printed.char_list().all(each => not is_hidden[Int(each)])
    expect json.decode<Text>(printed) == name
    if not is_hidden[code] and char is not '"' | '\\' { expect printed == "\"{name}\"" }
  }
}
