import test_tabs { BrowserTab, css, open_tab, wait }
import ../page_tests/helpers/readings { joined }

with test_tabs

fn readings(tab: BrowserTab) -> List<Text> { tab.texts(css(".gauge .reading")) }

fn outcome(tab: BrowserTab) -> Text { joined(tab, ".inspector .outcome") }

test "a shift moves both joints at once, and its neighbours change when they have to" {
  tab = open_tab("/")
  expect joined(tab, ".fitting") == "Fits from +3 to +8 mm"
  tab.click("Shift 1 mm ahead")
  expect readings(tab) == ["91 mm", "−4 mm", "+11 mm", "95 mm"]
  expect joined(tab, ".consequences") == "Not pinned yet. No other span's plan would change."

  tab.click("Span P4–P5")
  tab.type("Shift", "9")
  expect readings(tab) == ["105 mm", "+15 mm", "+3 mm", "95 mm"]
  tab.type("Shift", "-8")
  expect outcome(tab) == "G105, 8 mm back, would be in tolerance."
  expect joined(tab, ".consequences")
    == "Not pinned yet. It would change the suggestion for P3–P4 and P5–P6."
  expect joined(tab, ".bay .mark").contains("G103 G109 G105 G104 G107")
}

test "a pin is saved, and can be taken off, undone and redone" {
  tab = open_tab("/")
  tab.type("Shift", "6")
  tab.click("Pin")
  expect outcome(tab) == "G104 is pinned, 6 mm ahead."
  expect joined(tab, ".pier .joint").starts_with("98 98 104 93 93 104")
  tab.click("Unpin")
  expect outcome(tab) == "Shift G104 3 mm ahead."
  tab.click("Undo")
  tab.press("ctrl+z")
  expect outcome(tab) == "Shift G104 3 mm ahead." and tab.is_disabled("Undo")
  tab.click("Redo")
  tab.reload()
  tab.click("Span P3–P4")
  expect outcome(tab) == "G104 is pinned, 6 mm ahead."
}

type WayOut = cancel | escape | next_span | reload

test "a trial is dropped by Cancel, by Escape, by another span and by a reload" {
  tab = open_tab("/")
  tab.type("Shift", "6")
  match each(WayOut.all) {
    :cancel => tab.click("Cancel")
    :escape => tab.press("escape")
    :next_span => tab.click("Next span")
    :reload => tab.reload()
  }

  tab.click("Span P3–P4")
  expect outcome(tab) == "Shift G104 3 mm ahead." and tab.is_disabled("Undo")
}

test "a pin that's out of tolerance is kept, but is unresolved" {
  tab = open_tab("/")
  tab.type("Shift", "2")
  expect outcome(tab) == "G104, 2 mm ahead, would be out of tolerance."
  tab.click("Pin")
  expect readings(tab) == ["89 mm out", "−6 mm", "+9 mm", "97 mm"]
  expect joined(tab, ".joint.bad") == "89 89 mm"
  expect joined(tab, ".summary").ends_with("leaves 2 unresolved and 9 waiting.")
}

test "only girders of the span's type that are ready and free are offered" {
  tab = open_tab("/")
  tab.click("Pin")
  tab.click("Span P12–P13")
  expect tab.is_disabled("Pin")
  expect tab.texts(css(".controls option"))
    == ["Try a girder…", "G107 · 24,594 mm · P6–P7", "G113 · 24,563 mm · spare"]
  tab.type("Girder", "G107")
  expect joined(tab, ".consequences").contains("It would leave P6–P7 unresolved.")

  tab.click("Span P4–P5")
  expect tab.texts(css(".controls option")).map(it => it.first_bytes(4)).sorted()
    == ["G105", "G106", "G108", "G109", "G111", "G112", "G114"]
}

test "pinning all the suggestions keeps the plan as it was, in one step" {
  tab = open_tab("/")
  drawn = joined(tab, ".bay .mark, .pier .joint")
  tab.click("Pin all suggestions")
  expect tab.count(css(".bay.tone-pinned")) == 5
  expect joined(tab, ".bay .mark, .pier .joint") == drawn
  expect joined(tab, ".finding strong") == "P12–P13" and tab.is_disabled("Pin all suggestions")
  tab.click("Undo")
  expect tab.count(css(".bay.tone-pinned")) == 0
}

test "a pin in another tab shows here, and ends this tab's trial and its undo" {
  (here, there) = (open_tab("/"), open_tab("/"))
  here.click("Pin")
  here.click("Span P4–P5")
  here.type("Girder", "G109")
  there.click("Span P5–P6")
  there.click("Pin")
  wait(1s)
  expect outcome(here) == "G105 fits, centred." and here.is_disabled("Undo")
  expect joined(here, ".bay.tone-pinned .mark") == "G104 G109"
}

test "a double click on Pin leaves the span pinned" {
  tab = open_tab("/")
  tab.double_click("Pin")
  expect outcome(tab) == "G104 is pinned, 3 mm ahead."
}

test "another girder is tried at the smallest shift that fits" {
  tab = open_tab("/")
  tab.click("Span P4–P5")
  tab.type("Girder", "G112")
  expect outcome(tab) == "G112, 1 mm ahead, would be in tolerance."
  expect readings(tab)[0] == "90 mm"
}

test "the green band and the groups of girders show what fits" {
  tab = open_tab("/")

  // On a slider from −15 to 15, +3 is 60% of the way along and +8 is 76%.
  expect tab.attribute(css(".band"), "style")?.replace(" ", "") == "left:60%;right:24%;"

  // The erected G103 ends 5 mm long, so a girder here can be from 25 mm short to 20 mm long.
  expect tab.texts(css("optgroup:first-of-type option")).map(it => it.first_bytes(4)).sorted()
    == ["G104", "G105", "G108", "G109", "G111", "G112"]
  expect tab.texts(css("optgroup:last-of-type option")).map(it => it.first_bytes(4)) == ["G106"]
}

test "starting a trial shows the plan" {
  tab = open_tab("/")
  tab.click("As intended")
  tab.click("Shift 1 mm ahead")
  expect joined(tab, ".bay[aria-pressed=true] .caption") == "Trying"
}
