import ./fixtures { box, girder, line, march }
import ./project { Project }
import ./records { Chainage }

fn pier(name: Str, chainage: Chainage) -> Pier {
  Pier { name, chainage, back_seat: 600, ahead_seat: 600 }
}

// Each span's name, type, day and intended girder.
fn spans_of(records: Records) -> List<Text> {
  List.filled_by(records.spans.size, at => {
    span = records.spans[at]
    "{records.span_name(at)} {span.kind.name} {span.date.day} {span.intended else "-"}"
  })
}

test "piers make spans of the nearest type, a day apart" {
  var records = Records { ..line([]), piers: [] }
  for added in [pier("B", 50_000), pier("C", 74_700), pier("D", 107_400), pier("A", 17_300)] {
    put_pier(edit records, none, added, march(5))
  }

  expect spans_of(records) == ["A–B 32 m 5 -", "B–C 24 m 5 -", "C–D 32 m 6 -"]
  expect put_pier(edit records, "A", pier("B", 17_300), march(5)) fails Refusal {
    reason: "There's already a pier B.",
  }
}

test "adding or removing a pier disturbs only the spans beside it" {
  var records = line([0, 0, 0])
  put_pier(edit records, none, pier("X", 157_400), march(5))
  expect spans_of(records)
    == ["P0–P1 32 m 10 G0", "P1–X 24 m 11 -", "X–P2 24 m 12 -", "P2–P3 32 m 12 G2"]
  remove_pier(edit records, "X", march(5))
  expect spans_of(records) == ["P0–P1 32 m 10 G0", "P1–P2 32 m 11 -", "P2–P3 32 m 12 G2"]
  remove_pier(edit records, "P0", march(5))
  expect spans_of(records) == ["P1–P2 32 m 11 -", "P2–P3 32 m 12 G2"]
  for name in ["P3", "P1", "P2"] { remove_pier(edit records, name, march(5)) }
  expect records.piers.is_empty()
}

test "an erected span can't be split or merged, but the line can grow behind it" {
  var records = line([0, 0])
  records.piers[0].is_abutment = false
  records.spans[0].decision = :erected("G0", 100_050)
  var project = Project(records), split = copy records, merged = copy records
  put_pier(edit split, none, pier("X", 110_000), march(5))
  expect project.revise(split) fails Refusal { .. }
  remove_pier(edit merged, "P1", march(5))
  expect project.revise(merged) fails Refusal { .. }
  put_pier(edit records, none, pier("X", 67_300), march(5))
  project.revise(records)
  expect project.records.spans[1].decision == :erected("G0", 100_050)
}

test "a renamed girder keeps its pin and its span" {
  var records = line([0, 0])
  records.spans[1].decision = :pinned("G0", 2)
  put_girder(edit records, "G0", girder("H", 0))
  expect records.girders.keys() == ["H", "G1"] and records.spans[0].intended == "H"
  expect records.spans[1].decision == :pinned("H", 2)
  expect put_girder(edit records, none, girder("G1", 0)) fails Refusal { .. }
}

test "a girder that's given a mark which a span intends keeps its pin, however that's spelled" {
  var records = line([0, 0, 0])
  remove_girder(edit records, "G2")
  records.spans[2].intended = each("G2", "Ｇ２")
  (records.spans[0].decision, records.spans[0].last_planned) = (:pinned("G1", 2), "G1")
  put_girder(edit records, "G1", girder("G2", 0))
  expect records.spans.map(it => it.intended) == ["G0", "G1", "G2"]
  expect records.spans[0].decision == :pinned("G2", 2) and records.spans[0].last_planned == "G2"
}

test "a girder whose mark is only spelled another way keeps its span" {
  var records = line([0, 0])
  put_girder(edit records, "G1", girder("Ｇ１", 0))
  expect records.spans.map(it => it.intended) == ["G0", "Ｇ１"]
}

test "a changed type reaches its spans and girders, and one in use can't be removed" {
  var records = line([0])
  changed = Kind { ..box, name: "32 m curved", inset: 560 }
  put_kind(edit records, "32 m", changed)
  expect records.spans[0].kind == changed and records.girders["G0"].kind == changed
  expect put_kind(edit records, none, Kind { ..box, name: "24 M" }) fails Refusal { .. }
  expect remove_kind(edit records, "32 m curved") fails Refusal { .. }
  remove_kind(edit records, "24 m")
  expect records.kinds == [changed]
}

test "a pin is removed when its girder is late or gone" {
  var records = line([0, 0, 0])
  for at in 0..3 { records.spans[at].decision = :pinned("G{at}", 0) }
  records.girders["G0"].ready = march(11)
  records.girders["G1"].ready = march(11)
  remove_girder(edit records, "G2")
  expect remove_broken_pins(edit records) == ["P0–P1", "P2–P3"]
  expect records.spans.map(it => it.decision.mark()) == [none, "G1", none]
}

test "a run keeps its two piers, wherever another is added or removed" {
  var records = line([0, 0, 0, 0, 0])
  (first, last) = each((1, 4), (4, 1))
  records.runs = [Run { name: "R", first, last, per_day: 1 }]
  at = each(0..=5)
  if each(true, false) {
    put_pier(edit records, none, pier("X", Chainage(90_000 + at * 32_700)), march(5))
  } else if at == first or at == last {
    expect remove_pier(edit records, "P{at}", march(5)) fails Refusal { .. }
  } else {
    remove_pier(edit records, "P{at}", march(5))
  }

  run = records.runs[0]
  expect (records.piers[run.first].name, records.piers[run.last].name) == ("P{first}", "P{last}")
}
