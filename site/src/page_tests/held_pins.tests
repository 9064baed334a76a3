// What Plan and the erection order say of the spans beside a pin that's out of tolerance.
import test_tabs { BrowserTab, css }
import ../rules/records { Records }
import ./helpers/actions { choose_span, open_project, unpin }
import ./helpers/lines { in_days, plain_line }
import ./helpers/readings { joined, read_order }

with test_tabs

// The short G1 can close its joint only while G2 lies well back.
fn line_with_short_girder() -> Records {
  var records = plain_line([32_560, 32_600, 32_600], [1, 2, 3])
  records.piers[1].back_seat = 620
  records
}

// Why Plan says that the span is unresolved, which has to be what the order says too.
fn reason(tab: BrowserTab, span: Str) -> Text {
  choose_span(tab, span)
  said = joined(tab, ".verdict .trouble, .verdict .remedy")
  tab.click("Erection order")
  expect tab.texts(css(".notes li")).has("{span}: {said}")
  said
}

test "Plan has the spans unresolved that the order holds, and names the pin that's the cause" {
  var records = line_with_short_girder()
  records.spans[1].decision = :pinned("G2", -20)
  tab = open_project(records)
  expect joined(tab, ".bay .caption") == "Unresolved Unresolved Shift"
  expect joined(tab, ".finding .tag") == "Unresolved Unresolved Shift"
  expect joined(tab, ".summary").ends_with("leaves 2 unresolved.")
  expect read_order(tab) == ["P0–P1 HOLD", "P1–P2 HOLD", "P2–P3 G3 10 mm back"]
  expect reason(tab, "P0–P1")
    == "G1 leaves a joint at P1 that no girder in tolerance could close. It's beside the held pin on P1–P2. Change or remove the pin on P1–P2."

  unpin(tab, "P1–P2")
  expect joined(tab, ".summary").ends_with("leaves none unresolved.")
  expect read_order(tab) == ["P0–P1 G1 5 mm ahead", "P1–P2 G2 15 mm back", "P2–P3 G3 5 mm back"]
}

test "a span that a held pin leaves no room on is told of the pin, and not sent to the survey" {
  var records = plain_line([32_600, 32_660, 32_600], [1, 2, 3])
  records.spans[1].decision = :pinned("G2", 0)
  tab = open_project(records)
  expect read_order(tab) == ["P0–P1 HOLD", "P1–P2 HOLD", "P2–P3 HOLD"]
  said = reason(tab, each("P0–P1", "P2–P3"))
  expect said.ends_with("No length would fit. Change or remove the pin on P1–P2 first.")
  expect not said.contains("survey")
}

test "a length to cast says that it counts on a held pin, until that's taken off" {
  var records = plain_line([32_600, 32_600, 32_600], [1, 2, 3])
  records.girders.swap_remove("G1")
  records.spans[1].decision = :pinned("G2", 20)
  tab = open_project(records)
  expect reason(tab, "P0–P1")
    == "G1 hasn't been measured. It's beside the held pin on P1–P2. It needs a 32 m box of 32,595 to 32,630 mm, ready by {in_days(1)}. That length counts on the pin on P1–P2."

  unpin(tab, "P1–P2")
  expect reason(tab, "P0–P1")
    == "G1 hasn't been measured. It needs a 32 m box of 32,570 to 32,630 mm, ready by {in_days(1)}."
}

test "a trial says which spans pinning it would hold" {
  // The slider stops at the bearings' limit, so it's G2's length that takes it off its seat.
  var records = line_with_short_girder()
  records.girders["G2"].length = 32_610
  tab = open_project(records)
  tab.click("Span P1–P2")
  tab.type("Shift", "-15")
  expect joined(tab, ".consequences").contains("It would leave P0–P1 unresolved.")
  expect joined(tab, ".summary").ends_with("leaves 2 unresolved.")
  tab.click("Pin")
  expect read_order(tab)[..2] == ["P0–P1 HOLD", "P1–P2 HOLD"]

  choose_span(tab, "P0–P1")
  expect joined(tab, ".inspector .outcome") == "G1, centred, is on hold."
  tab.type("Shift", "4")
  expect joined(tab, ".inspector .outcome") == "G1, 4 mm ahead, would be on hold."
  tab.type("Shift", "5")
  expect joined(tab, ".inspector .outcome") == "G1, 5 mm ahead, would be in tolerance."
}

test "Pin all suggestions passes over a span that's held" {
  var records = line_with_short_girder()
  records.spans[0].intended = none
  records.spans[1].decision = :pinned("G2", -20)
  tab = open_project(records)
  tab.click("Pin all suggestions")
  expect joined(tab, ".bay .caption") == "Unresolved Unresolved Pinned"
  tab.click("Span P0–P1")
  expect tab.is_visible("Pin") and tab.is_disabled("Pin all suggestions")
}
