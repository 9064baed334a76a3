import ./edits
import ./fixtures { girder, line, march, short_box }
import ./records { Girder, Records }

// Each span's girder and shift, or "-" if it has none.
fn summary(records: Records) -> Text {
  plan = suggest(Project(records) catch _ { panic("the records are sound") })
  List
    .filled_by(plan.layout.size, span => {
      placement = plan.layout[span] else return "-"
      shift = fit.shift_of(records, span, placement)
      if shift == 0 { placement.girder.mark } else { "{placement.girder.mark}@{shift}" }
    })
    .join(" ")
}

// Moves a pier and its seats along the line.
fn move_pier(edit records: Records, pier: Size, distance: Int) {
  records.piers[pier].chainage += distance
}

test "girders that fit are left alone, and an empty line has an empty plan" {
  expect summary(line([0, 8, -6])) == "G0 G1 G2"
  expect summary(Records { ..line([]), piers: [] }) == ""
}

test "two long neighbours share the shift that opens their joint" {
  expect summary(line([0, 16, 16, 0])) == "G0@-1 G1@-3 G2@3 G3@1"
}

test "an erected girder doesn't give way, so its neighbour makes the whole shift" {
  var records = line([0, 16, 16, 0])
  records.spans[1].decision = :erected("G1", 132_742)
  expect summary(records) == "G0 G1 G2@6 G3@4"
}

test "a long girder is swapped onto a long span" {
  var records = line([0, 36, 0, 8, 0])
  move_pier(edit records, 4, 22)
  move_pier(edit records, 5, 22)
  expect summary(records) == "G0 G3 G2 G1 G4"
}

test "a late girder is swapped onto the nearest span that it's ready for" {
  var records = line([0, 0, 0, 0])
  records.girders["G0"].ready = march(12)
  expect summary(records) == "G2 G1 G0 G3"
}

test "three girders rotate when no two can swap" {
  var records = line([0, 0, 0])
  records.girders["G0"].ready = march(12)
  records.girders["G2"].ready = march(11)
  expect summary(records) == "G1 G2 G0"
}

test "a spare is used only if it's of the right type" {
  var records = line([0, 60, 0])
  records.girders["S"] = girder("S", 2)
  expect summary(records) == "G0 S G2"
  records.girders["S"].kind = short_box
  expect summary(records) == "G0 - G2"
}

test "a neighbour that fits is replaced to make room" {
  var records = line([20, 22])
  records.girders["S"] = girder("S", -10)
  records.girders["S"].ready = march(11)
  expect summary(records) == "G0 S"

  // Now the spare is too short for the second span, and is ready for the first.
  records = line([18, 38])
  move_pier(edit records, 2, 14)
  records.girders["S"] = girder("S", -18)
  expect summary(records) == "S G1@-2"
}

test "a span isn't robbed to fill another" {
  var records = line([0, 0])
  records.girders["G0"].ready = march(20)
  expect summary(records) == "- G1"
}

test "of several spares, the one nearest to the ideal length is used" {
  var records = line([60])
  for (mark, excess) in [("A", 9), ("B", -3), ("C", -8)] {
    records.girders[mark] = girder(mark, excess)
  }

  expect summary(records) == "B"
}

test "a swap that was last planned is dropped once it isn't needed" {
  var records = line([0, 0])
  records.spans[0].last_planned = "G1"
  records.spans[1].last_planned = "G0"
  expect summary(records) == "G0 G1"
}

test "a long girder is swapped onto a long span that's 150 spans away" {
  var records = line(List.filled_by(200, span => if span == 0 { 36 } else { 0 }))
  for pier in 151..=200 { move_pier(edit records, pier, 20) }
  expect summary(records).starts_with("G150 G1 G2 ")
}

type LongLineSpan = Int where 0 <= it < 600
type Misfit = long | short | late

test "if one swap would fill a line of 600 spans, it's filled, wherever the two spans are" (
  one: LongLineSpan,
  other: LongLineSpan,
  misfit: Misfit,
) {
  set_time_limit(2m)
  var records = line(List.filled(600, 0))
  (troubled, partner) = if misfit is :late {
    (min(one, other), max(one, other))
  } else {
    (one, other)
  }

  if misfit is :late {
    records.girders["G{troubled}"].ready = records.spans[partner].date
  } else {
    way = if misfit is :long { 1 } else { -1 }
    records.girders["G{troubled}"].length += 36 * way
    for pier in partner + 1..=600 { move_pier(edit records, pier, 20 * way) }
  }

  expect suggest(Project(records)).layout.count(placed => placed is none) == 0
}

test "correcting a spare's mark doesn't send it to another span" {
  var records = line([60, 0, 60])
  for mark in ["A", "B"] { records.girders[mark] = girder(mark, 0) }
  expect summary(records) == "A G1 B"
  edits.put_girder(edit records, "A", girder("A1", 0))
  expect summary(records) == "A1 G1 B"
}

// G1 is pinned off its seat, and the short G0 could close their joint only with it lying there.
test "intended girders don't come back if that would hold a span that the crew has been given" {
  var records = line([-40, 0])
  records.piers[1].back_seat += 20
  records.spans[1].decision = :pinned("G1", -20)
  records.girders["S"] = girder("S", -10)
  (records.spans[0].last_planned, records.spans[1].last_planned) = ("S", "G1")
  expect summary(records).starts_with("G0")
  records.is_on_plan = true
  expect summary(records).starts_with("S")
}

// The spare isn't ready for the first span, but could free G1 for it.
test "a spare that was remembered on a later span is used to fill an earlier one by a swap" {
  var records = line([60, 0, 60])
  records.girders["S"] = Girder { ..girder("S", 0), ready: march(11) }
  (records.spans[1].last_planned, records.spans[2].last_planned) = ("G1", "S")
  records.spans[2].was_released = each(false, true)
  expect summary(records) == "G1 S -"
}

test "a spare stays with the plan that the crew is on, whatever the dates" {
  var records = line([60, 0, 60])
  records.girders["S"] = girder("S", 0)
  (records.spans[1].last_planned, records.spans[2].last_planned) = ("G1", "S")
  expect summary(records) == "S G1 -"
  records.is_on_plan = true
  expect summary(records) == "- G1 S"
}
