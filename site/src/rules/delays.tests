import ./fixtures { line, march }
import ./long_model { SpanCount }
import ./rough_lines { troubled_line, with_runs }

type Days = Int where 1 <= it <= 6

// Works along the run with a list of the days that its spans have so far.
fn dates_after_delay(records: Records, run: Run, delayed_span: Size, date: Date) -> List<Date> {
  var dates = records.spans.map(span => span.date), booked = List<Date>(), previous: Date? = none
  for span in run.spans() {
    if span == delayed_span {
      (dates[span], previous) = (date, date)
    } else if previous is some(floor) and not records.spans[span].is_erected() {
      dates[span] = dates[span].through(march(99))
          .first_where(day => { day >= floor and booked.count(it => it == day) < run.per_day })
        else panic("some day is free")
      previous = dates[span]
    }

    booked.push(dates[span])
  }

  dates
}

test "each span after a delay takes the first day that it can" (
  seed: u64,
  count: SpanCount,
  days: Days,
) {
  records = with_runs(troubled_line(seed, count), seed)
  for at, span in records.spans {
    date = march(span.date.day + days)
    if records.run_of(at) is some(run) and not span.is_erected() {
      expect delayed(records, at, date).spans.map(it => it.date)
        == dates_after_delay(records, run, at, date)
    } else {
      expect delayed(records, at, date) fails Refusal { .. }
    }
  }
}

test "an erected span fills its day, and a span outside the run doesn't" {
  var records = line([0, 0, 0, 0, 0])
  records.runs = [Run { name: "West", first: 4, last: 0, per_day: 1 }]
  for at, day in [10, 10, 13, 10, 14] { records.spans[at].date = march(day) }
  records.spans[2].decision = :erected("G2", 165_450)
  expect delayed(records, 3, march(12)).spans.map(it => it.date.day) == [15, 14, 13, 12, 14]
}

test "a delay that would run off the calendar is refused" {
  var records = line([0, 0])
  records.runs = [Run { name: "East", first: 0, last: 2, per_day: 1 }]
  last_day = Date.of(9999, 12, 31) else panic("that's a date")
  expect delayed(records, 0, last_day) fails Refusal {
    reason: "That runs past the end of the calendar.",
  }
}
