// Reads the order as the crew would, on paper and as a download. Each girder is set down where its
// row says, and the other figures are then measured from the survey without any of the page's sums.
import test_tabs { css }
import ./page_tests/helpers/actions { open_project }
import ./page_tests/helpers/readings { order_rows }
import ./rules/records { Records }
import ./rules/rough_lines { troubled_line, with_runs }

// Where a girder's two ends are.
data Ends { back: Int, ahead: Int }

fn read_position(text: Str) -> Int {
  digits = text.replace("DK", "").replace("+", "").replace(".", "")
  digits.to_int() else panic("that isn't a chainage")
}

fn span_called(records: Records, name: Str) -> Size {
  records.piers.find_where(pier => name.starts_with("{pier.name}–")) else panic("no such span")
}

// An erected girder counts though it has no row, and a pinned one counts unless it waits or is
// held.
fn set_down(records: Records, rows: [List<Text>]) -> List<Ends?> {
  var ends = List<Ends?>()
  for at, span in records.spans {
    (back, ahead) = (records.piers[at], records.piers[at + 1])
    seats = (back.chainage + back.ahead_seat) + (ahead.chainage - ahead.back_seat)
    ends.push(match span.decision {
      :open => none
      :erected(mark, start) => Ends { back: start, ahead: start + records.girders[mark].length }
      :pinned(mark, shift) => {
        start = (seats - records.girders[mark].length) / 2 + shift
        Ends { back: start, ahead: start + records.girders[mark].length }
      }
    })
  }

  for row in rows.filter(it => it[3] is not "HOLD" | "WAIT") {
    (at, start) = (span_called(records, row[2]), read_position(row[7]))
    printed = Ends { back: start, ahead: start + records.girders[row[3]].length }
    expect ends[at] is none or ends[at] == printed
    ends[at] = printed
  }

  for row in rows.filter(it => it[3] is "HOLD" | "WAIT") {
    ends[span_called(records, row[2])] = none
  }

  ends
}

fn gap_over(records: Records, ends: [Ends?], at: Size) -> Text {
  pier = records.piers[at]
  wall: Int? = if pier.is_abutment { pier.chainage } else { none }
  back = (if at == 0 { wall } else { ends[at - 1]?.ahead }) else return "open"
  ahead = (if at == ends.size { wall } else { ends[at]?.back }) else return "open"
  expect records.tolerances.min_joint <= ahead - back <= records.tolerances.max_joint
  "{ahead - back}"
}

fn with_sign(number: Int) -> Text {
  if number < 0 { "−{-number}" } else if number > 0 { "+{number}" } else { "0" }
}

fn expect_true_row(records: Records, ends: [Ends?], downloaded: [Text], printed: [Text]) {
  at = span_called(records, downloaded[2])
  (span, behind, beyond) = (records.spans[at], records.piers[at], records.piers[at + 1])
  expect downloaded[1..3] == ["{span.date}", "{behind.name}–{beyond.name}"]
  expect printed[..4] == downloaded[..4] and printed[9] == downloaded[4]
  if downloaded[3] is "HOLD" | "WAIT" {
    basis = if downloaded[3] == "HOLD" { "Unresolved" } else { "Waiting" }
    expect downloaded[4..].join("") == basis and printed[4..].join("") == basis
    return
  }

  (girder, lies) = (records.girders[downloaded[3]], ends[at] else panic("it was set down"))
  expect girder.kind == span.kind and girder.ready <= span.date
  back = lies.back + span.kind.inset - (behind.chainage + behind.ahead_seat)
  ahead = lies.ahead - span.kind.inset - (beyond.chainage - beyond.back_seat)
  expect max(back.abs(), ahead.abs()) <= records.tolerances.bearing
  shift = (back + ahead).ceil_div(2)
  joints = [gap_over(records, ends, at), gap_over(records, ends, at + 1)]
  expect downloaded[5..]
    == ["{girder.length}", "{shift}", downloaded[7], "{back}", "{ahead}", joints[0], joints[1]]
  expect printed[4..9] == [
    girder.length.with_commas(),
    if shift == 0 {
      "centred"
    } else if shift < 0 {
      "{-shift} mm back"
    } else {
      "{shift} mm ahead"
    },
    downloaded[7],
    "{with_sign(back)} / {with_sign(ahead)}",
    joints.join(" / "),
  ]
}

test "every row that's printed or downloaded is true to the survey" with test_tabs {
  set_time_limit(2m)
  records = troubled_line(u64(each(0..12)), 40)
  tab = open_project(records)
  tab.click("Erection order")
  tab.click("Download CSV")
  sheet = csv.rows(tab.downloads()[0].text(), ',')
  expect sheet[0][1..].join("|")
    == "Date|Span|Girder|Basis|Length|Shift ahead|Back end at|Back bearing|Ahead bearing|Back joint|Ahead joint"
  expect tab.texts(css(".order thead th")).join("|")
    == "No.|Date|Span|Girder|Length|Shift|Back end at|Bearings|Joints|Basis"

  (rows, cells) = (sheet[1..], tab.texts(css(".order td span")))
  expect rows.size == records.spans.size - records.erected_count() and cells.size == 10 * rows.size
  ends = set_down(records, rows)
  for at, row in rows {
    expect row[0] == "{at + 1}" and (at == 0 or rows[at - 1][1] <= row[1])
    expect_true_row(records, ends, row, cells[10 * at..10 * at + 10])
  }

  // Each span that's held is explained above the table.
  held = rows.filter(row => row[3] == "HOLD").map(row => "{row[2]}:")
  expect held.size < rows.size / 2
  expect tab.is_visible("Unresolved spans: do not erect") == not held.is_empty()
  if not held.is_empty() {
    expect tab.texts(css(".notes:first-child li strong")).sorted() == held.sorted()
  }
}

test "so is every row of a line with runs, where no joint counts on a span that waits"
    with test_tabs {
  set_time_limit(2m)
  seed = u64(each(0..6))
  records = with_runs(troubled_line(seed, 40), seed)
  tab = open_project(records)
  tab.click("Erection order")
  tab.click("Download CSV")
  (sheet, printed) = (csv.rows(tab.downloads()[0].text(), ','), order_rows(tab))
  (rows, rest) = (sheet[1..=printed.size], sheet[printed.size + 1..])
  expect rest.map(row => "{row[2]}: {row[13]}") == tab.texts(css(".topic-erected li"))
  expect rows.any(row => row[3] == "WAIT")
  ends = set_down(records, rows)
  for at, row in rows {
    expect_true_row(records, ends, row[..12], printed[at][..10])
    run = records.run_of(span_called(records, row[2]))?.name else ""
    expect row[12] == run and printed[at][10] == run
  }
}
