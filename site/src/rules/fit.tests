import ./fixtures { line }
import ./records { Pier }

fn centred(records: Records) -> Layout {
  List.filled_by(
    records.spans.size,
    span => some(place(records, span, records.girders["G{span}"], 0)),
  )
}

fn widths(records: Records, layout: Layout) -> List<Int?> {
  List.filled_by(records.piers.size, pier => joint_at(records, layout, pier).width)
}

test "a long girder shares its excess between its bearings, and narrows both joints" {
  records = line([0, 12, -7])
  layout = centred(records)
  expect bearing_offsets(records, 1, layout[1] else panic("placed")) == (-6, 6)
  expect bearing_offsets(records, 2, layout[2] else panic("placed")) == (3, -4)
  expect widths(records, layout) == [100, 94, 97, 104]
}

test "a limit is itself within tolerance, and a millimetre more isn't" {
  for (shift, is_fit) in [(10, true), (-10, true), (11, false), (-11, false)] {
    records = line([0, 0, 0])
    var layout = centred(records)
    layout[1] = place(records, 1, records.girders["G1"], Shift(shift))
    expect fits(records, layout, 1) == is_fit
  }

  records = line([30, 31])
  expect is_seated(records, 0, place(records, 0, records.girders["G0"], 0))
  expect not is_seated(records, 1, place(records, 1, records.girders["G1"], 0))
}

test "a joint beside an empty span is fine while some girder could close it" {
  var records = line([0, 0, 0])
  records.tolerances.bearing = 5
  var layout = centred(records)
  layout[1] = none
  layout[0] = place(records, 0, records.girders["G0"], 15)
  expect joint_at(records, layout, 1) == Joint { width: none, is_fine: true }
  layout[0] = place(records, 0, records.girders["G0"], 16)
  expect joint_at(records, layout, 1) == Joint { width: none, is_fine: false }
}

test "where the survey stops at an ordinary pier, its joint is open" {
  var records = line([0, 0])
  records.piers[0] = Pier { name: "P0", chainage: 100_000, back_seat: 600, ahead_seat: 600 }
  records.piers[2] = Pier { name: "P2", chainage: 165_400, back_seat: 600, ahead_seat: 626 }
  expect widths(records, centred(records)) == [none, 100, none]
  expect fits(records, centred(records), 0) and fits(records, centred(records), 1)

  // This girder starts where it should, so all of its excess is at the end pier's bearing.
  excess = each(15, 16)
  records.girders["G1"].length += excess
  layout: Layout = [centred(records)[0], place(records, 1, records.girders["G1"], 8)]
  expect fits(records, layout, 1) == (excess == 15)
}
