// Marks and piers' names are kept as they were first typed. These know them in other spellings.
import unicode

// The full-width forms that a Chinese keyboard types are this far above their ASCII characters.
const full_width_offset = 0xfee0

// The one of the `known` names that this one means. An exact match comes first, since a saved
// project may have two that look alike.
pub fn find_alike(name: Str, known: [Text]) -> Text? {
  if known.has(name) { return name }
  wanted = plain_form(name)
  known.first_where(other => plain_form(other) == wanted)
}

// Two names have the same form if they differ only in case, width or what can't be seen.
pub fn plain_form(name: Str) -> Text {
  var plain = ""
  for char in name.chars {
    if char is ' '..='~' {
      plain.push_char(char)
    } else if char is '！'..='～' {
      plain.push_char(Char(u8(u32(char) - full_width_offset)))
    } else if unicode.category(char) is :space_separator {
      plain.push(' ')
    } else if not unicode.is_default_ignorable(char) {
      plain.push_char(char)
    }
  }

  plain.trim().upper_ascii()
}

expect find_alike("g1（左）", ["G1(右)", "G1(左)"]) == "G1(左)"
expect find_alike("Ｇ1", ["G1", "Ｇ1"]) == "Ｇ1"
expect find_alike(each("G1①", "G1 1", "G1-1", "G011"), ["G11"]) is none
