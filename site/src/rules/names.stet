// When two names would read the same on a run sheet.
import unicode

// What's left of a name without its case, its invisible characters and its extra spaces.
fn key(name: Str) -> Text {
  var seen = ""
  for letter in name.chars {
    if unicode.is_default_ignorable(letter) { continue }
    seen.push_char(if letter.is_space() { ' ' } else { letter })
  }

  unicode.name_key(seen.words().list().join(" "))
}

pub fn are_alike(one: Str, other: Str) -> Bool { key(one) == key(other) }

pub fn is_blank(name: Str) -> Bool { key(name).is_empty() }

test are_alike {
  "North 1", "north 1"         => true
  "North 1", " North  1 "      => true
  "North 1", "North\u{a0}1"    => true
  "North 1", "Nor\u{200b}th 1" => true
  "Ätna", "a\u{308}tna"        => true
  "North 1", "North 2"         => false
  "North 1 1", "North 11"      => false
}

test is_blank {
  " \t"            => true
  "\u{a0}\u{200b}" => true
  "1"              => false
}
