// Figures as railway engineers write them.
import time { Date }
import ./rules/days { Days }
import ./rules/records { Chainage, Length, Shift }

type Metres = Decimal(3)

// Such as DK128+450.250, which is 128 km and 450.250 m.
pub fn chainage(position: Int) -> Text {
  if position < 0 { return "{Metres.units(position)} m".replace("-", "−") }
  "DK{position / 1_000_000}+{(position / 1000 % 1000).zero_pad(3)}.{(position % 1000).zero_pad(3)}"
}

// Reads DK128+450.250, with any letters or none before it, or plain metres such as 128450.25.
pub fn read_chainage(text: Str) -> Chainage? {
  (before, some(after)) = text.cut('+') else return Chainage.of(try read_metres(text))
  first_digit = try before.bytes.find_where(byte => byte is not 'A'..='Z' | 'a'..='z')
  kilometres = try before.bytes[first_digit..].utf8()?.trim().parse_digits(10)
  rest = try read_metres(after.trim())
  if kilometres > 9999 or rest >= 1_000_000 { return none }
  Chainage.of(kilometres * 1_000_000 + rest)
}

// Reads millimetres, such as 32612 or 32,612, or metres with a point, such as 32.612. No girder is
// a kilometre long or under a metre, so neither can be taken for the other.
pub fn read_length(text: Str) -> Length? {
  if text.has('.') { return Length.of(try read_metres(text)) }
  if text.cut(',') is (_, some(thousandths)) and thousandths.size != 3 { return none }
  Length.of(try text.replace(",", "").parse_digits(10))
}

// Returns millimetres. Anything finer is refused, and not rounded.
fn read_metres(text: Str) -> Int? {
  if not text.bytes.all(byte => byte is '0'..='9' | '.') { return none }
  Metres.read(text)?.units
}

pub fn read_shift(text: Str) -> Shift? { Shift.of(try text.replace("−", "-").to_int()) }

// Reads 2027-03-09, or 2027/3/9 as a Chinese spreadsheet writes it. The year has to come first,
// since 9/3/2027 could be either of two days.
pub fn read_date(text: Str) -> Date? {
  dashed = text.replace("/", "-").replace(".", "-")
  [year, month, day] = dashed.split('-').list() else return none
  if year.size != 4 { return none }
  Date.of(try year.parse_digits(10), try month.parse_digits(10), try day.parse_digits(10))
}

// Such as "2027-03-09 to 2027-03-15". It's none if both days are blank.
pub fn period(days: Days) -> Text? {
  match (days.first, days.last) {
    (none, none) => none
    (some(first), none) => "from {first}"
    (none, some(last)) => "up to {last}"
    (some(first), some(last)) => if first == last { "{first}" } else { "{first} to {last}" }
  }
}

pub fn signed(number: Int) -> Text {
  if number > 0 { "+{number.with_commas()}" } else { plain(number) }
}

pub fn plain(number: Int) -> Text { number.with_commas().replace("-", "−") }

// Such as "3 mm ahead".
pub fn shift(distance: Int) -> Text {
  if distance == 0 { return "centred" }
  "{plain(distance.abs())} mm {if distance > 0 { "ahead" } else { "back" }}"
}
