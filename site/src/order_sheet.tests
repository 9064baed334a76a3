// Reads the order as the crew would, on paper and as a download. Each girder is set down where its
// row says, and the other figures are then measured from the survey without any of the page's sums.
import test_tabs { css }
import ./page_tests/helpers/actions { open_project }
import ./page_tests/helpers/readings { DownloadRow, OrderRow, download_order, view_order }
import ./rules/records { Records }
import ./rules/rough_lines { troubled_line, with_runs }

// Where a girder's two ends are.
data Ends { back: Int, ahead: Int }

fn read_position(text: Str) -> Int {
  digits = text.replace("DK", "").replace("+", "").replace(".", "")
  digits.to_int() else panic("that isn't a chainage")
}

fn span_called(records: Records, name: Str) -> Size {
  records.piers.find_where(pier => name.starts_with("{pier.name}–")) else panic("no such span")
}

// An erected girder counts though it has no row, and a pinned one counts unless it waits or is
// held.
fn set_down(records: Records, rows: [DownloadRow]) -> List<Ends?> {
  var ends = List<Ends?>()
  for at, span in records.spans {
    (back, ahead) = (records.piers[at], records.piers[at + 1])
    seats = (back.chainage + back.ahead_seat) + (ahead.chainage - ahead.back_seat)
    ends.push(match span.decision {
      :open => none
      :erected(mark, start) => Ends { back: start, ahead: start + records.girders[mark].length }
      :pinned(mark, shift) => {
        start = (seats - records.girders[mark].length) / 2 + shift
        Ends { back: start, ahead: start + records.girders[mark].length }
      }
    })
  }

  for row in rows.filter(it => it.is_released()) {
    (at, start) = (span_called(records, row.span), read_position(row.back_end))
    printed = Ends { back: start, ahead: start + records.girders[row.girder].length }
    expect ends[at] is none or ends[at] == printed
    ends[at] = printed
  }

  for row in rows.filter(it => not it.is_released()) { ends[span_called(records, row.span)] = none }

  ends
}

fn gap_over(records: Records, ends: [Ends?], at: Size) -> Text {
  pier = records.piers[at]
  wall: Int? = if pier.is_abutment { pier.chainage } else { none }
  back = (if at == 0 { wall } else { ends[at - 1]?.ahead }) else return "open"
  ahead = (if at == ends.size { wall } else { ends[at]?.back }) else return "open"
  expect records.tolerances.min_joint <= ahead - back <= records.tolerances.max_joint
  "{ahead - back}"
}

fn with_sign(number: Int) -> Text {
  if number < 0 { "−{-number}" } else if number > 0 { "+{number}" } else { "0" }
}

fn expect_true_row(records: Records, ends: [Ends?], downloaded: DownloadRow, printed: OrderRow) {
  at = span_called(records, downloaded.span)
  (span, behind, beyond) = (records.spans[at], records.piers[at], records.piers[at + 1])
  (number, mark, basis) = (downloaded.number, downloaded.girder, downloaded.basis)
  (date, name) = ("{span.date}", "{behind.name}–{beyond.name}")
  run = records.run_of(at)?.name else ""
  bare_print = OrderRow { number, date, span: name, girder: mark, basis, run }
  bare_download = DownloadRow {
    number,
    date,
    span: name,
    girder: mark,
    basis,
    run,
    notes: downloaded.notes,
  }

  if not downloaded.is_released() {
    expect basis == if mark == "HOLD" { "Unresolved" } else { "Waiting" }
    expect downloaded == bare_download and printed == bare_print
    return
  }

  (girder, lies) = (records.girders[mark], ends[at] else panic("it was set down"))
  expect girder.kind == span.kind and girder.ready <= span.date
  back = lies.back + span.kind.inset - (behind.chainage + behind.ahead_seat)
  ahead = lies.ahead - span.kind.inset - (beyond.chainage - beyond.back_seat)
  expect max(back.abs(), ahead.abs()) <= records.tolerances.bearing
  shift = (back + ahead).ceil_div(2)
  (back_joint, ahead_joint) = (gap_over(records, ends, at), gap_over(records, ends, at + 1))
  expect downloaded == DownloadRow {
    ..bare_download,
    length: "{girder.length}",
    shift: "{shift}",
    back_end: downloaded.back_end,
    back_bearing: "{back}",
    ahead_bearing: "{ahead}",
    back_joint,
    ahead_joint,
  }

  expect printed == OrderRow {
    ..bare_print,
    length: girder.length.with_commas(),
    shift: if shift == 0 {
      "centred"
    } else if shift < 0 {
      "{-shift} mm back"
    } else {
      "{shift} mm ahead"
    },
    back_end: downloaded.back_end,
    bearings: "{with_sign(back)} / {with_sign(ahead)}",
    joints: "{back_joint} / {ahead_joint}",
  }
}

test "every row that's printed or downloaded is true to the survey" with test_tabs {
  set_time_limit(2m)
  records = troubled_line(u64(each(0..12)), 40)
  tab = open_project(records)
  (printed, rows) = (view_order(tab), download_order(tab))
  expect not tab.texts(css(".order thead th")).has("Run")
  expect rows.size == records.spans.size - records.erected_count() and printed.size == rows.size
  ends = set_down(records, rows)
  for at, row in rows {
    expect row.number == "{at + 1}" and (at == 0 or rows[at - 1].date <= row.date)
    expect_true_row(records, ends, row, printed[at])
  }

  // Each span that's held is explained above the table.
  held = rows.filter(row => row.girder == "HOLD").map(row => "{row.span}:")
  expect held.size < rows.size / 2
  expect tab.is_visible("Unresolved spans: do not erect") == not held.is_empty()
  if not held.is_empty() {
    expect tab.texts(css(".notes:first-child li strong")).sorted() == held.sorted()
  }
}

test "so is every row of a line with runs, where no joint counts on a span that waits"
    with test_tabs {
  set_time_limit(2m)
  seed = u64(each(0..6))
  records = with_runs(troubled_line(seed, 40), seed)
  tab = open_project(records)
  (printed, file) = (view_order(tab), download_order(tab))
  (rows, rest) = (file[..printed.size], file[printed.size..])
  expect rest.map(row => "{row.span}: {row.notes}") == tab.texts(css(".topic-erected li"))
  expect rows.any(row => row.girder == "WAIT")
  ends = set_down(records, rows)
  for at, row in rows { expect_true_row(records, ends, row, printed[at]) }
}
