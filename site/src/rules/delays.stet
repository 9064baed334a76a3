// Puts off a span of a run, and with it those that the gantry comes to afterwards. This only
// proposes records, which Project.revise may refuse.
import time { Date }
import ./advice
import ./faults { Intended }
import ./plan { Plan }
import ./project { Refusal }
import ./records { Girder, Records, Span }
import ./run { Run }

pub fn delayed(before: Records, span: Size, date: Date) -> Records {
  claim if succeeds {
    identical(result, Records { ..before, spans: result.spans })
      and result.spans.size == before.spans.size
      and result.spans[span].date == date
  }

  // Only dates change. None comes forward, and none changes but those of the span and of the spans
  // left after it in its run.
  claim if succeeds {
    every at, was in before.spans {
      result.spans[at] == Span { ..was, date: result.spans[at].date }
        and (result.spans[at].date == was.date
          or (result.spans[at].date > was.date and not was.is_erected() and any run in before.runs {
            run.has(span) and (at == span or run.is_before(span, at))
          }))
    }
  }

  run = before.run_of(span) else fail Refusal { reason: "Only a span in a run can be delayed." }
  (name, was) = (before.span_name(span), before.spans[span])
  if was.is_erected() { fail Refusal { reason: "{name} is already erected." } }
  if date <= was.date {
    fail Refusal { reason: "{name} is due on {was.date}, so a delay has to be to a later date." }
  }

  var spans = copy before.spans, latest = date
  spans[span].date = date
  for at in run.spans() {
    invariant spans.size == before.spans.size and every other, it in before.spans {
      spans[other] == Span { ..it, date: spans[other].date }
        and if other == span {
          spans[other].date == date
        } else if run.is_before(span, other) and not it.is_erected() {
          spans[other].date >= it.date
        } else {
          spans[other].date == it.date
        }
    }

    if not run.is_before(span, at) or spans[at].is_erected() { continue }
    latest = first_free_day(spans, run, at, max(spans[at].date, latest))
    spans[at].date = latest
  }

  Records { ..before, spans }
}

fn first_free_day(spans: [Span], run: Run, at: Size, from: Date) -> Date {
  claim if succeeds { result >= from }

  var day = from
  while run.spans().count(it => run.is_before(it, at) and spans[it].date == day) >= run.per_day {
    day = day.plus_days(1) else fail Refusal { reason: "That runs past the end of the calendar." }
  }

  day
}

// The late girder that the page names for a span: one that would fit it if it's empty, or else the
// one that was intended.
pub fn late_girder(plan: Plan, intended: Intended, at: Size) -> Girder? {
  if plan.layout[at] is none and advice.remedy_for(plan, at).late is some(girder) { return girder }
  span = plan.records.spans[at]
  if span.decision is not :open or intended.faults[at].first() is not some(:not_ready(_)) {
    return none
  }

  plan.records.girders.get(try span.intended)
}
