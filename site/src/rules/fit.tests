import ./fixtures { line }

fn centred(records: Records) -> Layout {
  List.filled_by(
    records.spans.size,
    span => some(place(records, span, records.girders["G{span}"], 0)),
  )
}

fn widths(records: Records, layout: Layout) -> List<Int?> {
  List.filled_by(records.piers.size, pier => joint_at(records, layout, pier).width)
}

test "a long girder shares its excess between its bearings, and narrows both joints" {
  records = line([0, 12, -7])
  layout = centred(records)
  expect bearing_offsets(records, 1, layout[1] else panic("placed")) == (-6, 6)
  expect bearing_offsets(records, 2, layout[2] else panic("placed")) == (3, -4)
  expect widths(records, layout) == [100, 94, 97, 104]
}

test "a limit is itself within tolerance, and a millimetre more isn't" {
  for (shift, is_fit) in [(10, true), (-10, true), (11, false), (-11, false)] {
    records = line([0, 0, 0])
    var layout = centred(records)
    layout[1] = place(records, 1, records.girders["G1"], Shift(shift))
    expect fits(records, layout, 1) == is_fit
  }

  records = line([30, 31])
  expect is_seated(records, 0, place(records, 0, records.girders["G0"], 0))
  expect not is_seated(records, 1, place(records, 1, records.girders["G1"], 0))
}

test "a joint beside an empty span is fine while some girder could close it" {
  var records = line([0, 0, 0])
  records.tolerances.bearing = 5
  var layout = centred(records)
  layout[1] = none
  layout[0] = place(records, 0, records.girders["G0"], 15)
  expect joint_at(records, layout, 1) == Joint { width: none, is_fine: true }
  layout[0] = place(records, 0, records.girders["G0"], 16)
  expect joint_at(records, layout, 1) == Joint { width: none, is_fine: false }
}
