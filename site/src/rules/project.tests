import json
import ./edits
import ./fixtures { box, girder, line, march, short_box }
import ./records { Kind }
import ./run { Run }

fn with_first_erected() -> Records {
  var records = line([0, 0, 0])
  records.spans[0].decision = :erected("G0", 100_050)
  records
}

// Returns why the change is refused, or "" if it's taken.
fn refusal_of(change: fn(edit Records)) -> Text {
  var project = Project(with_first_erected()) catch refusal { panic("{refusal.reason}") }
  var next = with_first_erected()
  change(edit next)
  project.revise(next) catch refusal { return refusal.reason }
  ""
}

test "a girder serves one span, of its own type, once it's ready" {
  expect refusal_of(it => it.spans[1].decision = :pinned("G2", 0)) == ""
  expect refusal_of(it => it.spans[1].decision = :pinned("G9", 0)) == "There's no girder G9."
  expect refusal_of(it => it.spans[1].decision = :pinned("G0", 0))
    == "G0 can't serve both P0–P1 and P1–P2."
  expect refusal_of(it => it.spans[1] = Span {
    kind: short_box,
    date: march(11),
    decision: :pinned("G1", 0),
  }) == "G1 is of type 32 m, and P1–P2 needs 24 m."

  expect refusal_of(it => it.girders["G0"].ready = march(10)) == ""
  expect refusal_of(it => it.girders["G0"].ready = march(11))
    == "G0 isn't ready until 2027-03-11, so it can't go on P0–P1 on 2027-03-10."
}

test "an erected girder stays as it was built" {
  refusal = "G0 is erected on P0–P1, and that can't be changed."
  expect refusal_of(it => it.spans[0].decision = :open) == refusal
  expect refusal_of(it => it.spans[0].decision = :erected("G0", 100_051)) == refusal
  expect refusal_of(it => it.spans[0].decision = :erected("G1", 100_050)) == refusal
  expect refusal_of(it => it.spans[0].date = march(12)) == refusal
  expect refusal_of(it => it.girders["G0"].length += 1) == refusal
  expect refusal_of(it => it.piers[1].name = "P1A") == refusal
}

fn retype_first(edit records: Records, kind: Kind) {
  if not records.kinds.has(kind) { records.kinds.push(kind) }
  (records.spans[0].kind, records.girders["G0"].kind) = (kind, kind)
}

fn change_box(edit records: Records, kind: Kind) {
  records.kinds.retain(it => it == box or it.name != kind.name)
  edits.put_kind(edit records, box.name, kind) catch refusal { panic("{refusal.reason}") }
}

test "an erected girder keeps its type and its bearings, though the type can be renamed" {
  refusal = "G0 is erected on P0–P1, and that can't be changed."
  expect refusal_of(it => retype_first(edit it, short_box)) == refusal
  expect refusal_of(it => retype_first(edit it, Kind { ..box, name: "New" })) == refusal
  expect refusal_of(it => change_box(edit it, short_box)) == refusal
  expect refusal_of(it => change_box(edit it, Kind { ..box, inset: 551 })) == refusal
  expect refusal_of(it => change_box(edit it, Kind { ..box, name: "New", length: 32_000 })) == ""
}

test "a pier under an erected girder can be surveyed again, but can't pass its neighbour" {
  expect refusal_of(it => it.piers[1].chainage += 4) == ""
  expect refusal_of(it => it.piers[1].chainage = it.piers[2].chainage)
    == "P2 has to be further along the line than P1."
}

test "no two piers or girders can pass for one another" {
  untidy = "Marks and piers' names have to be in capitals, with no space round them."
  expect refusal_of(it => it.piers[3].name = "3号墩 A") == ""
  expect refusal_of(it => it.piers[3].name = "P0") == "Two piers are called P0."
  expect refusal_of(it => it.girders["S"] = girder("G1", 0))
    == "A girder is filed under another's mark."
  for name in ["p2", "P2 ", "\u{3000}P2", ""] {
    expect refusal_of(it => it.piers[3].name = name) == untidy
    expect refusal_of(it => it.girders[name] = girder(name, 0)) == untidy
  }
}

test "each span and girder has one of the project's types, as it's listed" {
  unlisted = "Each span and girder has to have one of the project's types."
  expect refusal_of(it => it.kinds = [box]) == ""
  expect refusal_of(it => it.kinds = [short_box]) == unlisted
  expect refusal_of(it => it.spans[2].kind.name = "40 m") == unlisted
  expect refusal_of(it => it.girders["G2"].kind.inset += 1) == unlisted
  expect refusal_of(it => it.kinds.push(Kind { ..short_box, name: "32 M" }))
    == "Two types are called 32 M."
}

test "a run has to be on the line, with a name of its own" {
  east = Run { name: "East", first: 0, last: 2, per_day: 1 }
  expect refusal_of(it => it.runs = [east, Run { ..east, name: "West", first: 3 }]) == ""
  expect refusal_of(it => it.runs = [Run { ..east, last: 4 }])
    == "East has to go from one pier to another."
  expect refusal_of(it => it.runs = [east, Run { ..east, name: each("EAST", ""), first: 3 }])
    == "Each run has to have a name of its own."
}

test "a saved project reads back, unless it has been made to break a rule" {
  saved = json.encode(Project(with_first_erected()))
  expect json.try_decode<Project>(saved)?.records == with_first_erected()
  expect json.try_decode<Project>(saved.replace("2027-03-10", "2027-02-10")) is none
}

expect refusal_of(it => it.piers[2].is_abutment = true)
  == "P2 is an abutment, so it has to be at an end of the line."
