// The engineer's decisions about spans. These only propose records, which Project.revise may
// refuse.
import time { Date }
import ./advice
import ./fit
import ./order
import ./plan { Plan }
import ./project { Refusal }
import ./records { Records, Shift, Span }
import ./survey

pub fn pin(edit records: Records, span: Size, mark: Str, shift: Shift) {
  records.spans[span].decision = :pinned(mark, shift)
}

pub fn unpin(edit records: Records, span: Size) { records.spans[span].decision = :open }

// Pins each swap, spare and shift just as the plan has it.
pub fn pin_suggestions(edit records: Records, plan: Plan) {
  require records.spans.size == plan.layout.size
  claim records.spans.size == plan.layout.size
  claim every at, span in records.spans {
    if advice.status_of(plan, at).is_suggestion() {
      is_pinned_as_planned(span, plan, at)
    } else {
      span.decision == old records.spans[at].decision
    }
  }

  // A span that's on hold is passed over.
  claim every at, span in records.spans {
    order.without_holds(plan)[at] is not none or span.decision == old records.spans[at].decision
  }

  for span, placed in plan.layout {
    if placed is some(placement) and advice.status_of(plan, span).is_suggestion() {
      shift = Shift(fit.shift_of(plan.records, span, placement))
      records.spans[span].decision = :pinned(placement.girder.mark, shift)
    }
  }
}

pub spec fn is_pinned_as_planned(span: Span, plan: Plan, at: Size) -> Bool {
  require at < plan.layout.size

  plan.records.spans[at].decision is :open
    and span.decision is :pinned(mark, shift)
    and plan.layout[at] is some(placement)
    and placement.girder.mark == mark
    and survey.has_shift(plan.records, at, placement, shift)
}

// `shift` is turned into a position here, from the survey as it now stands.
pub fn erect(edit records: Records, span: Size, mark: Str, shift: Shift, date: Date, today: Date) {
  require span < records.spans.size
  claim succeeds == (date <= today and records.girders.has(mark))
  claim identical(records, Records { ..old records, spans: records.spans })
  claim if succeeds {
    survey.is_erected_at(records, span, mark, shift) and records.spans[span].date == date
  }

  claim every other, was in old records.spans { other == span or records.spans[other] == was }

  if date > today {
    fail Refusal { reason: "{date} hasn't come yet. To plan ahead, pin the girder." }
  }

  girder = records.girders.get(mark) else fail Refusal { reason: "There's no girder {mark}." }
  start = fit.place(records, span, girder, shift).start
  records.spans[span].decision = :erected(mark, start)
  records.spans[span].date = date
}
