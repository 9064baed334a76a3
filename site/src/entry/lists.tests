import ../rules/fixtures { box, line, march }
import ../rules/project { Project }

// Returns why the row is refused, or "" if it's taken.
fn put(edit records: Records, list: EntryList, cells: [Text]) -> Text {
  row = row_of(List.filled_by(cells.size, at => (list.fields()[at], cells[at])))
  list.put(edit records, none, row, march(20)) catch refusal { return refusal.reason }
  ""
}

test "putting a row back as it was read changes nothing" {
  var records = line([3, -5, 0])
  records.spans[0].decision = :erected("G0", 100_053)
  records.spans[1].decision = :pinned("G2", 1)
  records.runs = [Run { name: "West", first: 3, last: 1, per_day: 4 }]
  before = copy records
  list = each(EntryList.piers, EntryList.spans, EntryList.girders, EntryList.kinds, EntryList.runs)
  for key, row in list.rows(before) { list.put(edit records, key, row, march(20)) }
  expect records == before
}

test "a row is trimmed, its names are put in capitals, and blank seats are the usual ones" {
  var records = line([0])
  expect put(edit records, :girders, [" s-1　", "32 M", "32.604", "2027/3/2"]) == ""
  expect records.girders["S-1"]
    == Girder { mark: "S-1", kind: box, length: 32_604, ready: march(2) }
  expect put(edit records, :girders, ["g0", "32 m", "32600", "2027-03-02"])
    == "There's already a girder G0."
  expect put(edit records, :piers, ["a2", "Abutment", "DK0+165.450", "", "0"]) == ""
  expect records.piers[2]
    == Pier { name: "A2", chainage: 165_450, back_seat: 650, ahead_seat: 0, is_abutment: true }
}

test "a bad cell is named, with what it should be" {
  var records = line([0])
  expect put(edit records, :girders, [" "]) == "Mark is missing."
  expect put(edit records, :girders, ["S", "40 m"])
    == "Type has to be one of the project's (32 m, 24 m), and not “40 m”."
  expect put(edit records, :girders, ["S", "32 m", "32"])
    == "Length has to be from 1 to 200 m, written as 32612 or 32.612, and not “32”."
  expect put(edit records, :piers, ["X", "pier", "5", "0.6"])
    == "Back seat has to be whole millimetres, from 0 to 5000, and not “0.6”."
  expect put(edit records, :spans, ["P1"]) == "No span starts at P1. Enter its piers first."
  expect put(edit records, :spans, ["P0", "32 m", "2027-03-10", "", "G0"])
    == "Erected shift is missing."
}

test "a span's row can record its girder as erected" {
  var records = line([4])
  expect put(edit records, :spans, ["p0", "32 m", "2027-03-08", "", "g0", "-3"]) == ""
  expect records.spans[0] == Span { kind: box, date: march(8), decision: :erected("G0", 100_045) }
}

// With so few names, and some that differ only in case or spaces, the entries often collide.
type Pick = Int where 0 <= it <= 4

type Entry =
  | add(EntryList, Pick, Pick)
  | change(EntryList, Pick, Pick, Pick)
  | remove(EntryList, Pick)

fn typed_row(list: EntryList, name: Pick, detail: Pick) -> Row {
  pier = ["P0", " p1", "P2\u{3000}", "x", "X"][name]
  mark = ["G0", " g1", "G2\u{3000}", "s", "S"][name]
  kinds = ["32 m", "32 M ", "24 m", "40 m", "40 M"]
  cells: List<Text> = match list {
    :piers => [pier, "", "{110 + 20 * detail}"]
    :spans => [pier, kinds[detail], "2027-03-12"]
    :girders => [mark, kinds[detail], "32600", "2027-03-01"]
    :kinds => [kinds[name], "32600", "{550 + detail}"]
    :runs => [mark, "2", pier, "P{detail}"]
  }

  row_of(List.filled_by(cells.size, at => (list.fields()[at], cells[at])))
}

fn enter(edit records: Records, entry: Entry) fails Refusal {
  (list, pick) = match entry {
    :add(into, name, detail) => {
      return into.put(edit records, none, typed_row(into, name, detail), march(20))
    }
    :change(into, which, _, _) | :remove(into, which) => (into, which)
  }

  keys = list.rows(records).keys()
  key = keys.get(pick) else return
  if entry is :change(_, _, name, detail) {
    list.put(edit records, key, typed_row(list, name, detail), march(20))
  } else {
    list.remove(edit records, key, march(20))
  }
}

test "nothing that the forms take gives a project an unclear name or an unlisted type" (
  entries: List<Entry>,
) {
  var records = line([0, 0, 0])
  for entry in entries {
    var next = copy records
    enter(edit next, entry) catch _ { continue }
    _ = Project(next) catch refusal {
      expect refusal.reason.contains("further along the line")
        or refusal.reason.contains("is an abutment")
        or (entry is :add(:runs, _, _) | :change(:runs, _, _, _)
          and (refusal.reason.contains("can't both have")
            or refusal.reason.contains("one pier to")))
      continue
    }

    records = next
  }
}
