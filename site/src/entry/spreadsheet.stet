// A whole list at once, to or from a spreadsheet.
import csv
import time { Date }
import unicode
import ../notation
import ../rules/project { Refusal }
import ../rules/records { Records }
import ./row { Field, Row }
import ./lists { EntryList }

const around_unit = ascii_set(" ,()")

pub fn write(list: EntryList, records: Records) -> Text {
  var out = csv.Writer.for_people(',', columns: list.fields().map(format_of))
  out.write_row(list.fields().map(field => "{field.label}"))
  for _, row in list.rows(records) { out.write_row(list.fields().map(field => row.raw(field))) }

  // Excel needs this mark to read the file as UTF-8.
  "\u{feff}{out.take_text()}"
}

// A spreadsheet would otherwise make a number of a name such as 007, and a date of 3-4.
fn format_of(field: Field) -> csv.ColumnFormat {
  if field is :pier | :from_pier | :mark | :intended | :erected | :kind { :words } else { :general }
}

// `ignored` has the headings that aren't the list's.
pub data Tally { added: Int = 0, changed: Int = 0, unchanged: Int = 0, ignored: List<Text> = [] }

// Adds the rows that are new and updates the rest. A blank or missing cell keeps what's there.
pub fn read(list: EntryList, edit records: Records, text: Str, today: Date) -> Tally fails Refusal {
  lines = split_lines(text)
  first = lines.first() else fail Refusal { reason: "There are no rows to import." }
  headed = first.cells.map(heading => field_called(list, heading))

  // The word "pier" is both a heading and a value, but a row of headings has no figures.
  has_headings = headed.any(field => field is not none)
    and first.cells.all(cell => notation.read_chainage(cell) is none)
  columns = if has_headings { copy headed } else { list.fields().map(field => some(field)) }
  check_columns(list, columns)

  var tally = Tally {}, seen = Set<Text>()
  for at, cell in first.cells {
    if not has_headings or cell.is_blank() { continue }
    if headed[at] is some(field) { check_unit(field, cell) } else { tally.ignored.push(cell) }
  }

  existing = list.rows(records)
  for line in lines[if has_headings { 1 } else { 0 }..] {
    {
      given = row_in(line, columns).respelled([list.key()], records)
      key = given.name(list.key())
      if seen.has(key) { fail Refusal { reason: "{key} is listed twice." } }
      seen.add(key)
      former: read Row? = existing.get(key)
      list.put(edit records, former.map(_ => key), overlaid(former, given), today)
    } catch refusal {
      fail Refusal { reason: "Row {line.number}: {refusal.reason}" }
    }
  }

  now = list.rows(records)
  tally.added = now.size - existing.size
  tally.changed = existing.count((key, row) => now.get(key) != row)
  tally.unchanged = seen.size - tally.added - tally.changed
  tally
}

// `number` is the one that a spreadsheet shows beside it.
data Line { number: Int, cells: List<Text> }

fn split_lines(text: Str) -> List<Line> fails Refusal {
  // What's copied from a spreadsheet has tabs between its cells, and may have commas inside them.
  separator = if text.has('\t') { '\t' } else { csv.guess_separator(text) }
  repaired = csv.repair(text, separator)
  var reader = csv.reader(repaired, separator), lines = List<Line>()
  while (reader.next() catch e {
    fail Refusal { reason: "Line {e.line}: {e.kind.message()}." }
  }) {
    cells = reader.row.map(cell => "{unicode.trim(csv.unescape_formula(cell))}")
    if cells.any(cell => not cell.is_empty()) {
      lines.push(Line { number: reader.row_number, cells })
    }
  }

  lines
}

// A heading can be in any case, and can have a unit after it, as in "Length (mm)" or "Length, mm".
fn field_called(list: EntryList, heading: Str) -> Field? {
  name = heading.cut('(').0.cut(',').0.trim()
  list.fields().first_where(field => field.label.equals_no_case_ascii(name))
}

// The units in which a field's figures are read. One that has no figures has none.
table units_of(field: Field) -> List<Text> {
  :chainage                => ["m", "米"]
  :length or :drawn_length => ["mm", "毫米", "m", "米"]
  :back_seat or :ahead_seat or :erected_shift or :inset => ["mm", "毫米"]
  else                     => []
}

fn check_unit(field: Field, heading: Str) {
  unit = heading[field.label.size..].trim_chars(around_unit)
  units = units_of(field)
  if units.is_empty() or unit.is_empty() or units.has(unit.lower_ascii()) { return }
  fail Refusal { reason: "{field.label} has to be in {units[0]}, and its heading says “{unit}”." }
}

fn check_columns(list: EntryList, columns: [Field?]) {
  if not columns.has(list.key()) {
    fail Refusal { reason: "There's no column headed {list.key().label}." }
  }

  for field in list.fields() {
    if columns.count(it => it == field) > 1 {
      fail Refusal { reason: "Two columns are headed {field.label}." }
    }
  }
}

fn row_in(line: Line, columns: [Field?]) -> Row {
  var row = Row {}
  for at, cell in line.cells {
    if cell.is_empty() { continue }
    if at >= columns.size {
      fail Refusal { reason: "It has more cells than there are columns." }
    }

    if columns[at] is some(field) { row.cells[field] = cell }
  }

  row
}

fn overlaid(former: read Row?, given: Row) -> Row {
  var row = former else Row {}
  for field, cell in given.cells { row.cells[field] = cell }
  row
}
