// Adding a girder, or pinning a suggestion as it stands, never takes back a release.
import test_tabs { BrowserTab, open_tab }
import ../rules/records { Length, Records }
import ./helpers/actions {
  choose_span, edit_row, enter_girder, open_file, open_project, paste, pin, record_as_planned,
}
import ./helpers/lines { add_girder, gantry_line, in_days, plain_line }
import ./helpers/readings { joined, notice, ordered_girders, print_again, read_order, take_notice }

with test_tabs

fn expect_lasting_order(tab: BrowserTab, order: [Text]) {
  expect read_order(tab) == order
  tab.reload()
  expect read_order(tab) == order
}

test "the girder that the page asks for takes the gantry one span further" {
  var records = Records { ..gantry_line(), girders: Map() }
  records.piers[3].chainage -= 10
  add_girder(edit records, "G1", 32_570)
  add_girder(edit records, "G4", 32_605)
  add_girder(edit records, "G5", 32_575)
  records.girders["G1"].ready = in_days(2)
  tab = open_project(records)
  expect ordered_girders(tab) == "G5 G4 G1 HOLD HOLD"
  expect joined(tab, ".topic-hold li:first-child").contains("32,590 to 32,640")

  enter_girder(tab, "N1", 32_615, ready: 4)
  expect ordered_girders(tab) == "G5 G4 G1 N1 HOLD"
  expect_lasting_order(tab, read_order(tab))
}

fn line_with_two_holds() -> Records {
  var records = plain_line([32_600], [0, 1, 2, 3])
  add_girder(edit records, "G4", 32_600)
  records
}

const one_hold: List<Text> = [
  "P0–P1 G1 centred", "P1–P2 HOLD", "P2–P3 N1 centred", "P3–P4 G4 centred",
]

test "a new girder for one hold doesn't send a released span's girder to another" {
  tab = open_project(line_with_two_holds())
  is_first_up = each(true, false)
  if is_first_up { record_as_planned(tab, "P0–P1") }

  expect read_order(tab).last() == "P3–P4 G4 centred"
  enter_girder(tab, "N1", 32_600, ready: 2)
  expect notice(tab) == ""
  expect_lasting_order(tab, if is_first_up { one_hold[1..] } else { one_hold })
}

test "pinning a suggestion as it stands moves no spare off a released span" {
  var records = plain_line([32_600], [1, 2, 3])
  records.girders["G1"].ready = in_days(2)
  add_girder(edit records, "G3", 32_600)
  tab = open_project(records)
  order = read_order(tab)
  expect ordered_girders(tab) == "G3 G1 HOLD"
  pin(tab, "P1–P2")
  expect_lasting_order(tab, order)
}

test "a new girder still takes its intended span, and the page says so" {
  var records = gantry_line(days: [1, 2, 3, 4])
  records.girders.retain((mark, _) => mark is "G1" | "G3")
  tab = open_project(records)
  expect ordered_girders(tab) == "G1 G3 HOLD HOLD"
  enter_girder(tab, "G2", 32_600)
  expect ordered_girders(tab) == "G1 G2 G3 HOLD" and notice(tab) == print_again("P1–P2")
}

// G3 is pinned off its seat. P1–P2 is released only if its girder ends within 75 mm of P2, since
// only that pin could close a wider joint.
fn line_with_held_pin() -> Records {
  var records = plain_line([], [1, 2, 3])
  records.piers[2].back_seat = 620
  add_girder(edit records, "S", 32_570)
  add_girder(edit records, "G3", 32_600)
  records.girders["S"].ready = in_days(2)
  records.spans[2].decision = :pinned("G3", -20)
  records
}

test "a new girder doesn't leave a released span counting on a held pin" {
  tab = open_project(line_with_held_pin())
  expect read_order(tab) == ["P0–P1 HOLD", "P1–P2 S centred", "P2–P3 HOLD"]

  // The first would share its shift with S, and the second fits only if S shifts. The third is the
  // intended girder of P1–P2, and is too short to do without the pin.
  (mark, length, ready, first_row) = each(
    ("G1", 32_586, 1, "P0–P1 G1 2 mm ahead"),
    ("G1", 32_576, 1, "P0–P1 HOLD"),
    ("G2", 32_556, 2, "P0–P1 HOLD"),
  )
  enter_girder(tab, mark, Length(length), ready: ready)
  expect_lasting_order(tab, [first_row, "P1–P2 S centred", "P2–P3 HOLD"])
}

test "the releases outlast an import, a trial, a corrected name, Undo and Redo" {
  tab = open_project(line_with_two_holds())
  paste(tab, "Girders", [
    "G4,,32600",
    "N1,32 m box,32600,{in_days(2)}",
    "N2,24 m box,24600,{in_days(0)}",
  ])
  expect read_order(tab) == one_hold
  tab.click("Undo")
  tab.click("Redo")
  expect read_order(tab) == one_hold

  choose_span(tab, "P2–P3")
  tab.click("Shift 1 mm ahead")
  tab.click("Shift 1 mm back")
  expect joined(tab, ".consequences").ends_with("No other span's plan would change.")
  edit_row(tab, "Girders", "G4", "Mark", "G4A")
  expect ordered_girders(tab) == "G1 HOLD N1 G4A"
}

test "a girder that a span had spelled another way keeps the releases too" {
  var records = line_with_two_holds()
  records.spans[1].intended = "Ｎ１"
  tab = open_project(records)
  enter_girder(tab, "N1", 32_600, ready: 2)
  expect read_order(tab) == one_hold
}

test "a new girder that's a spare still follows a change of date, and the page says so" {
  tab = open_project(line_with_two_holds())
  enter_girder(tab, "N1", 32_600)
  enter_girder(tab, "N2", 24_600)
  expect read_order(tab)[1] == "P1–P2 N1 centred"
  edit_row(tab, "Spans", "P1–P2", "Erection date", "{in_days(9)}")
  expect read_order(tab)[1] == "P2–P3 N1 centred" and notice(tab) == print_again("P1–P2")
}

test "pinning a span again as it stands is a change only if the plan wasn't remembered yet" {
  var records = line_with_two_holds()
  records.spans[0].decision = :pinned("G1", 0)
  tab = open_project(records)
  for _ in 0..2 {
    choose_span(tab, "P0–P1")
    for button in ["Shift 1 mm ahead", "Shift 1 mm back", "Pin"] { tab.click(button) }
  }

  tab.click("Undo")
  expect tab.is_disabled("Undo")
}

// An earlier version of the page saved this, from the line with two holds, once G1 had been
// recorded and N1 added. Browsers and files still have projects in that form.
const saved_with_releases: Str = embed "../golden/kept_releases.json"

test "a project is saved with its releases just as it always was" {
  tab = open_project(line_with_two_holds())
  record_as_planned(tab, "P0–P1")
  enter_girder(tab, "N1", 32_600, ready: 2)
  tab.click("Save file")
  expect tab.downloads()[0].text() == saved_with_releases
}

test "a file keeps its releases until a girder is measured again, and Undo brings them back" {
  tab = open_tab("/")
  open_file(tab, saved_with_releases)
  expect read_order(tab) == one_hold[1..]

  edit_row(tab, "Girders", "N1", "Length", "32602")
  expect ordered_girders(tab) == "G4 N1 HOLD" and take_notice(tab) == print_again("P3–P4")
  tab.click("Undo")
  expect read_order(tab) == one_hold[1..] and notice(tab) == print_again("P1–P2")
}
