// A row is what someone typed into a form, or one line of a spreadsheet. Both are read here.
import time { Date }
import unicode
import ../notation
import ../rules/names
import ../rules/project { Refusal }
import ../rules/records { Chainage, Kind, Length, Limit, Records, Setback, Shift }
import ../rules/run { DailyNumber }

pub table Field | label: Str        | hint: Str {
  pier          | "Pier"            | ""
  chainage      | "Chainage"        | "The centre line, or an abutment's wall. Such as DK128+450.250"
  support       | "Support"         | "A line can end at either"
  back_seat     | "Back seat"       | "mm behind the chainage. Blank is 600, or 650 for an abutment"
  ahead_seat    | "Ahead seat"      | "mm ahead of the chainage. Blank is 600, or 650 for an abutment"
  from_pier     | "From pier"       | ""
  kind          | "Type"            | ""
  date          | "Erection date"   | ""
  intended      | "Intended girder" | "Its mark, whether or not it's cast yet"
  erected       | "Erected girder"  | ""
  erected_shift | "Erected shift"   | ""
  mark          | "Mark"            | ""
  length        | "Length"          | "As measured, such as 32612 mm or 32.612 m"
  ready         | "Ready date"      | "The first day on which it may be erected"
  kind_name     | "Name"            | ""
  drawn_length  | "Drawn length"    | "Such as 32600 mm or 32.6 m"
  inset         | "Bearing inset"   | "mm from each end of the girder to its bearing"
  run_name      | "Name"            | ""
  per_day       | "Girders a day"   | "From 1 to 10. It's used only when you delay a span"
  first_pier    | "First pier"      | "Where the gantry starts"
  last_pier     | "Last pier"       | "Either ahead of the first, or behind it"
  title         | "Project name"    | ""
  bearing       | "Bearing limit"   | "mm either side of a seat's centre"
  min_joint     | "Narrowest joint" | "mm between the ends of two girders"
  max_joint     | "Widest joint"    | "mm between the ends of two girders"
}

pub data Row { cells: Map<Field, Text> = Map() }

pub fn row_of(cells: [(Field, Text)]) -> Row { Row { cells: Map.of(cells, cell => cell) } }

// The text as it was typed, spaces and all.
pub fn Row.raw(self, field: Field) -> Text { @cells.get(field) else "" }

pub fn Row.text(self, field: Field) -> Text { unicode.trim(@raw(field)) }

pub fn Row.required(self, field: Field) -> Text {
  if @text(field).is_empty() { fail Refusal { reason: "{field.label} is missing." } }
  @text(field)
}

// Marks and piers' names are kept in capitals, so that g104 and G104 can't be two girders.
pub fn Row.name(self, field: Field) -> Text { @required(field).upper_ascii() }

pub fn Row.optional_name(self, field: Field) -> Text? {
  if @text(field).is_empty() { none } else { @text(field).upper_ascii() }
}

// Where one of these fields means a pier or a girder of the project's, it's given that spelling.
pub fn Row.respelled(self, fields: [Field], records: Records) -> Row {
  var row = copy self
  for field in fields {
    typed = @optional_name(field) else continue
    known = if field is :pier | :from_pier { records.pier_names() } else { records.girders.keys() }
    if names.find_alike(typed, known) is some(name) { row.cells[field] = name }
  }

  row
}

pub fn Row.chainage(self, field: Field) -> Chainage {
  notation.read_chainage(@required(field))
    else fail @unreadable(field, "like DK128+450.250, or in metres")
}

pub fn Row.length(self, field: Field) -> Length {
  notation.read_length(@required(field))
    else fail @unreadable(field, "from 1 to 200 m, written as 32612 or 32.612")
}

pub fn Row.date(self, field: Field) -> Date {
  notation.read_date(@required(field)) else fail @unreadable(field, "a date like 2027-03-09")
}

pub fn Row.setback(self, field: Field, if_blank: Setback? = none) -> Setback {
  if @text(field).is_empty() and if_blank is some(usual) { return usual }
  Setback.of(@required(field).to_int() else -1)
    else fail @unreadable(field, "whole millimetres, from 0 to 5000")
}

pub fn Row.limit(self, field: Field) -> Limit {
  Limit.of(@required(field).to_int() else -1)
    else fail @unreadable(field, "whole millimetres, from 0 to 500")
}

pub fn Row.shift(self, field: Field) -> Shift {
  notation.read_shift(@required(field))
    else fail @unreadable(field, "whole millimetres, from −500 to 500")
}

pub fn Row.daily_number(self, field: Field) -> DailyNumber {
  DailyNumber.of(@required(field).to_int() else -1)
    else fail @unreadable(field, "a whole number from 1 to 10")
}

pub fn Row.pier(self, field: Field, records: Records) -> Size {
  records.pier_named(@name(field)) else fail @unreadable(field, "one of the project's piers")
}

pub fn Row.kind(self, field: Field, records: Records) -> Kind {
  records.kind_named(@required(field)) else fail @unreadable(
    field,
    "one of the project's ({records.kinds.map(it => it.name).join(", ")})",
  )
}

pub fn Row.is_abutment(self, field: Field) -> Bool {
  match @text(field).lower_ascii() {
    "" | "pier" => false
    "abutment" => true
    else => fail @unreadable(field, "pier or abutment")
  }
}

fn Row.unreadable(self, field: Field, wanted: Str) -> Refusal {
  Refusal { reason: "{field.label} has to be {wanted}, and not “{@text(field)}”." }
}
