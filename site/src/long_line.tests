// A casting yard's whole section of line, entered as an engineer would.
import random
import test_tabs { BrowserTab, css, open_tab, wait }
import ./notation
import ./page_helpers { in_days, joined }

const span_count = 600

fn paste(tab: BrowserTab, screen: Str, rows: [Text]) {
  tab.click(screen)
  tab.click("Import…")
  tab.paste("Rows", rows.join("\n"))
  tab.click("Import these")
}

// Two spans go up each day. One girder in twenty is badly out, and one in twenty is late.
fn enter_long_line(tab: BrowserTab) {
  var rng = random.new(7)
  var piers = List<Text>(), spans = List<Text>(), girders = List<Text>()
  for at in 0..=span_count {
    piers.push("{at}#,,{notation.chainage(200_000_000 + at * 32_700 + rng.below(13) - 6)}")
    if at == span_count { break }
    error = if rng.below(20) == 0 { rng.below(91) - 45 } else { rng.below(25) - 12 }
    lead = if rng.below(20) == 0 { -5 } else { 30 }
    spans.push("{at}#,32 m box,{in_days(at / 2)},QS-32-{at.zero_pad(4)}")
    girders.push("QS-32-{at.zero_pad(4)},32 m box,{32_600 + error},{in_days(at / 2 - lead)}")
  }

  tab.click("New")
  paste(tab, "Piers", piers)
  paste(tab, "Girders", girders)
  paste(tab, "Spans", spans)
  tab.click("Plan")
}

test "600 spans are planned, pinned and put in order" with test_tabs {
  set_time_limit(2m)
  tab = open_tab("/")
  enter_long_line(tab)
  expect tab.count(css(".joint.bad")) == 0
  tab.click("Shift 1 mm ahead")
  tab.click("Cancel")
  tab.click("Pin all suggestions")
  tab.click("Erection order")
  marks = tab.texts(css(".order .girder")).filter(mark => mark != "HOLD")
  expect Set.of(marks).size == marks.size
  expect joined(tab, ".tally") == "597 to erect, 3 on hold, 0 already erected"
}

test "the ribbon of a long line leads to any span, and the drawing scrolls there" with test_tabs {
  tab = open_tab("/")
  expect tab.count(css(".ribbon")) == 0
  tab.click("New")
  paste(tab, "Piers", List.filled_by(41, at => "P{at},,{notation.chainage(at * 32_700)}"))
  tab.click("Plan")
  expect tab.count(css(".ribbon rect.tone-unresolved")) == 40
  tab.point_at(css(".ribbon svg"), 30.5, 5.0)
  tab.pointer_down()
  tab.pointer_up()
  wait(1s)
  expect joined(tab, "#inspector-title") == "P30–P31"
  expect 0.0 < tab.bounding_box("Span P30–P31").x < tab.bounding_box(css("#viaduct")).width
}
