// The erection order for just some of its days.
import test_tabs { BrowserTab, css }
import ../rules/fixtures { march }
import ../rules/records { Records }
import ../rules/rough_lines { troubled_line, with_runs }
import ../rules/run { Run }
import ./helpers/actions { choose_days, choose_run, open_project }
import ./helpers/lines { gantry_line, in_days, line_with_long_span, plain_line }
import ./helpers/readings { DownloadRow, OrderRow, download_order, joined, order_rows }

with test_tabs

fn line_without_run() -> Records { plain_line(List.filled(5, 32_600), [1, 2, 3, 4, 5]) }

fn open_order(records: Records) -> BrowserTab {
  tab = open_project(records)
  tab.click("Erection order")
  tab
}

// Each row's number, span and girder.
fn listed(tab: BrowserTab) -> List<Text> {
  order_rows(tab).map(row => "{row.number} {row.span} {row.girder}")
}

test "two days give their two rows, as the whole order has them, and a blank day is no limit" {
  tab = open_order(line_without_run())
  (whole, whole_file) = (order_rows(tab), download_order(tab))
  expect (tab.value("First day"), tab.value("Last day")) == ("", "") and whole.size == 5

  choose_days(tab, 2, 3)
  expect listed(tab) == ["2 P1–P2 G2", "3 P2–P3 G3"] and order_rows(tab) == whole[1..3]
  expect order_rows(tab).all(row => row.shift == "centred" and row.joints == "100 / 100")
  expect joined(tab, "#sheet-title") == "Erection order: New viaduct, {in_days(2)} to {in_days(3)}"
  expect joined(tab, ".tally") == "2 to erect, 0 on hold, 0 already erected"
  expect download_order(tab) == whole_file[1..3]

  tab.type("Last day", "")
  expect order_rows(tab) == whole[1..]
  expect joined(tab, "#sheet-title") == "Erection order: New viaduct, from {in_days(2)}"
  tab.type("First day", "")
  expect order_rows(tab) == whole and joined(tab, "#sheet-title") == "Erection order: New viaduct"
  expect tab.downloads().map(file => file.name)
    == ["erection-order.csv", "erection-order-{in_days(2)}-to-{in_days(3)}.csv"]
}

test "a joint with a girder that goes up after the last day is still given" {
  tab = open_order(gantry_line())
  choose_days(tab, none, 2)
  expect listed(tab) == ["1 P0–P1 G1", "2 P1–P2 G2"] and order_rows(tab)[1].joints == "100 / 100"
  choose_days(tab, 1, 1)
  expect listed(tab) == ["1 P0–P1 G1"] and order_rows(tab)[0].joints == "open / 100"
  expect joined(tab, "#sheet-title") == "Erection order: New viaduct, {in_days(1)}"
}

test "the count already erected takes no notice of the days" {
  var records = gantry_line(days: [-2, -1, 0, 1, 2])
  records.spans[0].decision = :erected("G1", 1_000_050)
  records.spans[1].decision = :erected("G2", 1_032_750)
  tab = open_order(records)
  choose_days(tab, 0, 1)
  expect listed(tab) == ["1 P2–P3 G3", "2 P3–P4 G4"]
  expect joined(tab, ".tally") == "2 to erect, 0 on hold, 2 already erected"
}

test "days and a run can be chosen together, and the heading names both, on paper too" {
  var records = gantry_line(days: [1, 2, 3, 2, 1])
  records.runs = [
    Run { name: "Left", first: 0, last: 2, per_day: 2 },
    Run { name: "Right", first: 5, last: 2, per_day: 2 },
  ]
  tab = open_order(records)
  whole = order_rows(tab)
  choose_days(tab, none, 2)
  expect listed(tab) == ["1 P0–P1 G1", "2 P4–P5 G5", "3 P1–P2 G2", "4 P3–P4 G4"]
  choose_run(tab, "Right")
  expect listed(tab) == ["2 P4–P5 G5", "4 P3–P4 G4"]
  expect download_order(tab).map(row => row.number) == ["2", "4"]
  expect tab.downloads()[0].name == "erection-order-Right-up-to-{in_days(2)}.csv"

  expect tab.is_visible("Last day")
  tab.set_printing(true)
  expect joined(tab, "#sheet-title") == "Erection order: New viaduct, run Right, up to {in_days(2)}"
  expect order_rows(tab) == [whole[1], whole[3]] and not tab.is_visible("Last day")
}

test "the notes are for the sheet's own spans" {
  tab = open_order(line_with_long_span())
  (notes, whole_file) = (tab.texts(css(".notes li")), download_order(tab))
  choose_days(tab, none, 2)
  expect listed(tab) == ["1 P0–P1 G1", "2 P1–P2 G2"] and order_rows(tab)[1].joints == "100 / open"
  expect tab.count(css(".notes")) == 0 and download_order(tab) == whole_file[..2]

  choose_days(tab, none, 4)
  expect joined(tab, ".tally") == "2 to erect, 1 on hold, 1 waiting, 0 already erected"
  expect tab.texts(css(".notes li")) == notes and download_order(tab) == whole_file[..4]
  expect notes[0].starts_with("P2–P3: ") and notes[0].contains("32 m box of 32,630 to 32,690 mm")
  expect notes[1..] == ["East stops at P2–P3, which is unresolved."]

  // No row waits now, but the gantry stops at one of the sheet's own spans.
  choose_days(tab, 3, 3)
  expect listed(tab) == ["3 P2–P3 HOLD"] and tab.texts(css(".notes li")) == notes
}

test "a waiting row is explained though its gantry stops on another day, in the download too" {
  tab = open_order(line_with_long_span())
  stop = "East stops at P2–P3, which is unresolved."
  choose_days(tab, 5, 5)
  expect listed(tab) == ["5 P4–P5 WAIT"] and tab.texts(css(".notes li")) == [stop]
  expect download_order(tab) == [
    DownloadRow {
      number: "5",
      date: "{in_days(5)}",
      span: "P4–P5",
      girder: "WAIT",
      basis: "Waiting",
      run: "East",
      notes: stop,
    },
  ]
  choose_days(tab, 4, 5)
  expect download_order(tab).map(row => row.notes) == [stop, ""]
}

test "only the gantries with a waiting row on the sheet say where they stop" {
  var records = gantry_line(days: [3, 1, 4, 2, 3, 1, 5, 5])
  records.runs = [
    Run { name: "Left", first: 0, last: 3, per_day: 2 },
    Run { name: "Right", first: 4, last: 7, per_day: 2 },
  ]
  tab = open_order(records)
  left = "Left stops at P1–P2, which is dated earlier than P0–P1."
  right = "Right stops at P5–P6, which is dated earlier than P4–P5."
  choose_days(tab, 2, 3)
  expect listed(tab) == ["3 P3–P4 G4", "4 P0–P1 G1", "5 P4–P5 G5"]
  expect tab.count(css(".notes")) == 0
  choose_days(tab, 2, 4)
  expect tab.texts(css(".notes li")) == [left]
  choose_days(tab, 4, 5)
  expect tab.texts(css(".notes li")) == [left, right]
  expect download_order(tab).map(row => row.notes) == [left, right, ""]
  choose_run(tab, "Right")
  expect tab.texts(css(".notes li")) == [right]
}

test "a sheet says which of a run's spans have to go up first, on paper and in the download too" {
  tab = open_order(gantry_line(days: [-2, -1, 0, 1, 2]))
  note = "East's 2 spans from P0–P1 to P1–P2 have to go up first."
  choose_days(tab, 0, 1)
  expect listed(tab) == ["3 P2–P3 G3", "4 P3–P4 G4"]
  expect joined(tab, ".tally") == "2 to erect, 0 on hold, 0 already erected"
  expect tab.texts(css(".notes li")) == [note]
  expect download_order(tab).map(row => row.notes) == [note, ""]
  tab.set_printing(true)
  expect tab.is_visible(note)
}

test "an erected span doesn't have to go up first" {
  var records = gantry_line(days: [-2, -1, 0, 1, 2])
  records.spans[0].decision = :erected("G1", 1_000_050)
  is_second_up = each(false, true)
  if is_second_up { records.spans[1].decision = :erected("G2", 1_032_750) }
  tab = open_order(records)
  choose_days(tab, 0, 1)
  expect joined(tab, ".notes li")
    == if is_second_up { "" } else { "East's 1 span, P1–P2, has to go up first." }
}

test "nothing has to go up first with the first day blank, or with no run" {
  var records = gantry_line(days: [-2, -1, 0, 1, 2])
  first = each(none, some(0))
  if first is not none { records.runs = [] }
  tab = open_order(records)
  choose_days(tab, first, 1)
  expect tab.count(css(".notes")) == 0
}

test "the spans that have to go up first are named in their gantry's direction" {
  var records = gantry_line(days: [2, 1, 0, -1, -2])
  records.runs = [Run { name: "West", first: 5, last: 0, per_day: 2 }]
  tab = open_order(records)
  choose_days(tab, 1, 2)
  expect joined(tab, ".notes li") == "West's 3 spans from P4–P5 to P2–P3 have to go up first."
}

test "each gantry has its own note of what has to go up first" {
  var records = gantry_line(days: [-1, 0, 1, 1, 0, -1])
  records.runs = [
    Run { name: "Left", first: 0, last: 3, per_day: 2 },
    Run { name: "Right", first: 6, last: 3, per_day: 2 },
  ]
  tab = open_order(records)
  left = "Left's 2 spans from P0–P1 to P1–P2 have to go up first."
  right = "Right's 2 spans from P5–P6 to P4–P5 have to go up first."
  choose_days(tab, 1, 1)
  expect listed(tab) == ["5 P2–P3 G3", "6 P3–P4 G4"]
  expect tab.texts(css(".notes li")) == [left, right]
  expect download_order(tab).map(row => (row.run, row.notes)) == [("Left", left), ("Right", right)]
  choose_run(tab, "Right")
  expect tab.texts(css(".notes li")) == [right]
}

test "spans have to go up first only for a released row, and that note comes before the others" {
  tab = open_order(line_with_long_span(days: [-2, -1, 0, 1, 2]))
  choose_days(tab, 0, 1)
  expect listed(tab) == ["3 P2–P3 HOLD", "4 P3–P4 WAIT"] and tab.count(css(".topic-backlog")) == 0

  choose_days(tab, -1, 1)
  expect listed(tab) == ["2 P1–P2 G2", "3 P2–P3 HOLD", "4 P3–P4 WAIT"]
  [backlog, hold, stop] = tab.texts(css(".notes li")) else panic("there are three notes")
  expect backlog == "East's 1 span, P0–P1, has to go up first."
  expect hold.starts_with("P2–P3: ") and hold.contains("32 m box of 32,630 to 32,690 mm")
  expect stop == "East stops at P2–P3, which is unresolved."
}

test "a note on an erected girder goes once either day is given, even its own day" {
  var records = gantry_line(days: [-1, 2, 3, 4, 5])
  records.spans[0].decision = :erected("G1", 1_000_034)
  tab = open_order(records)
  expect tab.texts(css(".topic-erected li strong")) == ["P0–P1:"] and download_order(tab).size == 5
  (first, last) = each((some(-1), none), (none, some(5)), (some(-1), some(5)))
  choose_days(tab, first, last)
  expect tab.count(css(".notes")) == 0 and listed(tab).size == 4 and download_order(tab).size == 4
  choose_days(tab, none, none)
  expect tab.texts(css(".topic-erected li strong")) == ["P0–P1:"]
}

test "a sheet with no rows says that nothing is due, and not that no span is left" {
  tab = open_order(line_with_long_span())
  choose_days(tab, 6, 9)
  expect joined(tab, ".order").ends_with("Nothing is due on those days.")
  expect tab.count(css(".order .girder, .notes")) == 0 and download_order(tab).is_empty()
  expect joined(tab, ".tally") == "0 to erect, 0 on hold, 0 already erected"
  tab.set_printing(true)
  expect tab.is_visible("Nothing is due on those days.")
}

test "a last day before the first gives no sheet, until it's put right" {
  tab = open_order(line_without_run())
  choose_days(tab, 3, 2)
  expect tab.is_visible("The last day is before the first.")
  expect tab.count(css(".order .girder")) == 0
    and not tab.is_visible("Nothing is due on those days.")
  expect tab.is_disabled("Print") and tab.is_disabled("Download CSV")

  // The browser's own command still prints, and that mustn't give a sheet to sign.
  tab.set_printing(true)
  expect tab.is_visible("The last day is before the first.") and not tab.is_visible("Checked by")
  tab.set_printing(false)

  choose_days(tab, 3, 3)
  expect listed(tab) == ["3 P2–P3 G3"] and not tab.is_visible("The last day is before the first.")
  expect tab.is_enabled("Print") and tab.is_enabled("Download CSV")
}

test "choosing days changes nothing that's saved or planned, and a reload forgets them" {
  tab = open_order(line_without_run())
  stored = tab.stored(:unsent, "project")
  tab.click("Save file")
  choose_days(tab, 2, 3)
  tab.click("Save file")
  expect tab.downloads()[0].text() == tab.downloads()[1].text()
  expect tab.stored(:unsent, "project") == stored and tab.is_disabled("Undo")
  tab.click("Plan")
  expect joined(tab, ".bay .mark") == "G1 G2 G3 G4 G5"

  tab.click("Erection order")
  expect listed(tab).size == 5
  choose_days(tab, 2, 3)
  tab.reload()
  tab.click("Erection order")
  expect (tab.value("First day"), tab.value("Last day")) == ("", "") and listed(tab).size == 5
}

test "Undo and Redo pass over the days" {
  tab = open_project(line_without_run())
  tab.click("Pin")
  tab.click("Erection order")
  choose_days(tab, 1, 1)
  expect order_rows(tab).map(row => row.basis) == ["Pinned"]
  tab.click("Undo")
  expect order_rows(tab).map(row => row.basis) == ["As intended"]
  choose_days(tab, 1, 2)
  tab.click("Redo")
  expect order_rows(tab).map(row => row.basis) == ["Pinned", "As intended"]
}

// Walks each gantry through the sheet, and notes the spans left that it has to cross but wasn't
// given. Each note comes with the span of the row that needs it.
fn crossings(records: Records, rows: [OrderRow]) -> List<(Text, Text)> {
  var found = List<(Text, Text)>()
  for run in records.runs {
    var left = run.spans()
      .filter(span => not records.spans[span].is_erected())
      .map(span => records.span_name(span))
    for row in rows.filter(it => it.run == run.name and it.is_released()) {
      count = left.find(row.span) else panic("a gantry never goes back")
      if count == 1 {
        found.push((row.span, "{run.name}'s 1 span, {left[0]}, has to go up first."))
      } else if count > 1 {
        spans = "{count} spans from {left[0]} to {left[count - 1]}"
        found.push((row.span, "{run.name}'s {spans} have to go up first."))
      }

      left.remove_range(0, count + 1)
    }
  }

  found
}

fn without_notes(row: DownloadRow) -> DownloadRow { DownloadRow { ..row, notes: "" } }

// These lines' spans are due from March 10 to 14. A date's text sorts as the date does, so the
// sheet can be picked out of the whole order as she would by hand.
test "on rough lines, every sheet is what she'd pick out of the whole order" {
  set_time_limit(2m)
  seed = u64(each(0..6))
  records = with_runs(troubled_line(seed, 40), seed)
  tab = open_order(records)
  (whole, whole_file) = (order_rows(tab), download_order(tab))
  (holds, stops) = (tab.texts(css(".topic-hold li")), tab.texts(css(".topic-stop li")))
  waiting = whole.first_where(row => row.girder == "WAIT") else panic("these lines have a wait")
  for run in [none, some(waiting.run)] {
    choose_run(tab, run)
    for (first, last) in [(9, 10), (11, 13), (12, 12), (14, 20)] {
      (from, to) = ("{march(first)}", "{march(last)}")
      tab.type("First day", from)
      tab.type("Last day", to)
      rows = whole.filter(row => from <= row.date <= to and (run is none or row.run == run))
      expect order_rows(tab) == rows
      expect tab.texts(css(".topic-hold li"))
        == holds.filter(note => rows.any(row => note.starts_with("{row.span}: ")))
      said = stops.filter(note => rows.any(row => {
        note.contains(" stops at {row.span},")
          or (row.girder == "WAIT" and note.starts_with("{row.run} "))
      }))

      expect tab.texts(css(".topic-stop li")) == said and tab.count(css(".topic-erected")) == 0
      file = download_order(tab)
      expect file.map(row => without_notes(row))
        == whole_file
          .filter(row => rows.any(it => it.number == row.number))
          .map(row => without_notes(row))
      crossed = crossings(records, rows)
      expect tab.texts(css(".topic-backlog li")) == crossed.map(it => it.1)
      expect file
          .filter(row => row.notes.contains("go up"))
          .map(row => (row.span, row.notes))
          .sorted()
        == crossed.sorted()
      expect stops.all(
        note => file.count(row => row.notes.contains(note)) == said.count(it => it == note)
      )
    }
  }
}
