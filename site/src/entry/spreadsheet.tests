import ../rules/fixtures { girder, line, march }

fn refusal_of(list: EntryList, text: Str) -> Text {
  var records = line([0, 0])
  _ = read(list, edit records, text, march(20)) catch refusal { return refusal.reason }
  ""
}

test "a project can be rebuilt from its exported lists" {
  var built = line([3, -5, 0])
  built.spans[0].decision = :erected("G0", 100_045)
  var rebuilt = Records { ..built, piers: [], spans: [], girders: Map() }
  for list in [EntryList.piers, EntryList.girders, EntryList.spans] {
    _ = read(list, edit rebuilt, write(list, built), march(20))
  }

  expect rebuilt == built
}

test "pasted cells update what's there, in any order of columns, and blanks keep their values" {
  var records = line([0, 0])
  pasted = "Length (mm)\tBed\tmark\tReady date\tType\n32,611\t4\tg0\t\t\n\t\t\t\t\n32.6\t4\tG1\t\t\n24598\t5\tS\t2027/3/4\t24 m"
  expect read(:girders, edit records, pasted, march(20))
    == Tally { added: 1, changed: 1, unchanged: 1, ignored: ["Bed"] }
  expect records.girders["G0"].length == 32_611 and records.girders["G0"].ready == march(1)
  expect records.girders["S"].ready == march(4)
}

test "with no headings, the columns are in the usual order" {
  var records = Records { ..line([]), piers: [] }
  expect read(:piers, edit records, "2#,pier,K0+132.7\n1#,,100,598,603", march(20)).added == 2
  expect records.piers.map(it => (it.name, it.chainage, it.ahead_seat))
    == [("1#", 100_000, 603), ("2#", 132_700, 600)]
}

test "a mistake is reported with its row" {
  expect refusal_of(:girders, " \n") == "There are no rows to import."
  expect refusal_of(:girders, "Name,Length\nG0,32600") == "There's no column headed Mark."
  expect refusal_of(:girders, "Mark,Length,Length") == "Two columns are headed Length."
  expect refusal_of(:girders, "Mark,Length\nG0,32600\n\ng0,32601") == "Row 4: G0 is listed twice."
  expect refusal_of(:girders, "Mark,Length\nS,32600") == "Row 2: Type is missing."
  expect refusal_of(:girders, "Mark,Length\nG0,32,600")
    == "Row 2: It has more cells than there are columns."
  expect refusal_of(:girders, "Mark\n\"G0").starts_with("Line 2: ")
}

test "no text can make an import panic" (list: EntryList, text: Text) { _ = refusal_of(list, text) }

type Style = plain | lower | wide | wide_lower | with_invisible
type Spelling = (Style, Style, Style, Style)

// The name "Z (1", with each character typed in its own way.
fn spelled(spelling: Spelling) -> Text {
  ["Z", "z", "Ｚ", "ｚ", "\u{2060} Z"][Int(spelling.0)]
    + [" ", " ", "\u{3000}", "\u{a0}", " \u{200b}"][Int(spelling.1)]
    + ["(", "(", "（", "（", "(\u{ad}"][Int(spelling.2)]
    + ["1", "1", "１", "１", "1\u{200e}"][Int(spelling.3)]
}

test "a name means the same pier or girder in every list, however it's typed each time" (
  first: Spelling,
  second: Spelling,
  third: Spelling,
) {
  var records = line([0])
  records.piers[0].is_abutment = false
  for (list, text) in [
    (EntryList.piers, "{spelled(first)},,67.2"),
    (EntryList.piers, "{spelled(second)},,67.3"),
    (EntryList.spans, "{spelled(third)},,,{spelled(first)}"),
    (EntryList.girders, "{spelled(second)},32 m,32601,2027-03-01"),
    (EntryList.girders, "{spelled(third)},,32602"),
    (EntryList.spans, "{spelled(second)},,,,{spelled(first)},0"),
  ] {
    _ = read(list, edit records, text, march(20))
  }

  expect records.piers.map(pier => pier.chainage) == [67_300, 99_950, 132_750]
  expect records.girders.values().map(it => it.length) == [32_600, 32_602]
  mark = records.girders.keys()[1]
  expect records.spans[0].intended == mark and records.spans[0].decision.mark() == mark

  // Nor can a form add it again, or give its name to another.
  for (list, other) in [(EntryList.piers, "P0"), (EntryList.girders, "G0")] {
    var row = copy list.rows(records)[other]
    row.cells[list.key()] = spelled(third)
    expect list.put(edit records, none, row, march(20)) fails Refusal { .. }
    expect list.put(edit records, other, row, march(20)) fails Refusal { .. }
  }
}

test "a shift in centimetres isn't recorded as millimetres" {
  expect refusal_of(:spans, "From pier,Erected girder,Erected shift (cm)\nP0,G0,1")
    == "Erected shift has to be in mm, and its heading says “cm”."
}

test "an erected shift with no girder isn't passed over" {
  expect refusal_of(:spans, "From pier,Erected shift\nP0,4") == "Row 2: Erected girder is missing."
}

test "a figure is read in the unit that its heading gives, or else is refused" {
  (list, keys, row, field, distance) = each(
    (EntryList.piers, "Pier", "P1", Field.chainage, 132_710),
    (EntryList.piers, "Pier", "P1", Field.back_seat, 1000),
    (EntryList.piers, "Pier", "P1", Field.ahead_seat, 1000),
    (EntryList.girders, "Mark", "G1", Field.length, 32_610),
    (EntryList.spans, "From pier\tErected girder", "P1\tG1", Field.erected_shift, 10),
  )
  (unit, size) = each(("mm", 1), ("MM", 1), ("毫米", 1), ("cm", 10), ("m", 1000), ("km", 1_000_000))
  heading = each("{field.label} ({unit})", "{field.label}, {unit}")
  var records = line([0, 0])
  _ = read(
    list,
    edit records,
    "{keys}\t{heading}\n{row}\t{F64(distance) / F64(size)}",
    march(20),
  ) catch _ {
    expect size != if field is :chainage { 1000 } else { 1 }
    return
  }

  saved = list.rows(records)[row.cut('\t').0].raw(field)
  expect saved == if field is :chainage { notation.chainage(distance) } else { "{distance}" }
}
