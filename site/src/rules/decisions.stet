// The engineer's decisions about spans. These only propose records, which Project.revise may
// refuse. Each is given the plan that she was looking at.
import time { Date }
import ./advice
import ./fit
import ./order
import ./plan { Plan }
import ./project { Refusal }
import ./records { Pier, Records, Shift, Span }
import ./survey

pub fn pin(edit records: Records, plan: Plan, span: Size, mark: Str, shift: Shift) {
  remember(edit records, plan)
  records.spans[span].decision = :pinned(mark, shift)
}

pub fn unpin(edit records: Records, plan: Plan, span: Size) {
  remember(edit records, plan)
  records.spans[span].decision = :open

  // It may have been released only by taking another span's girder, which can now go back.
  records.spans[span].was_released = false
}

// Pins each swap, spare and shift just as the plan has it.
pub fn pin_suggestions(edit records: Records, plan: Plan) {
  require records.spans.size == plan.layout.size
  claim records.spans.size == plan.layout.size
  claim every at, span in records.spans {
    if advice.status_of(plan, at).is_suggestion() {
      is_pinned_as_planned(span, plan, at)
    } else {
      span.decision == old records.spans[at].decision
    }
  }

  // A span that's on hold is passed over.
  claim every at, span in records.spans {
    order.without_holds(plan)[at] is not none or span.decision == old records.spans[at].decision
  }

  remember(edit records, plan)
  for span, placed in plan.layout {
    if placed is some(placement) and advice.status_of(plan, span).is_suggestion() {
      shift = Shift(fit.shift_of(plan.records, span, placement))
      records.spans[span].decision = :pinned(placement.girder.mark, shift)
    }
  }
}

spec fn is_pinned_as_planned(span: Span, plan: Plan, at: Size) -> Bool {
  require at < plan.layout.size

  plan.records.spans[at].decision is :open
    and span.decision is :pinned(mark, shift)
    and plan.layout[at] is some(placement)
    and placement.girder.mark == mark
    and survey.has_shift(plan.records, at, placement, shift)
}

// `shift` is turned into a position here, from the survey as it now stands.
pub fn erect(edit records: Records, span: Size, mark: Str, shift: Shift, date: Date, today: Date) {
  require span < records.spans.size
  claim succeeds == (date <= today and records.girders.has(mark))
  claim identical(records, Records { ..old records, spans: records.spans })
  claim if succeeds {
    survey.is_erected_at(records, span, mark, shift) and records.spans[span].date == date
  }

  claim every other, was in old records.spans { other == span or records.spans[other] == was }

  if date > today {
    fail Refusal { reason: "{date} hasn't come yet. To plan ahead, pin the girder." }
  }

  girder = records.girders.get(mark) else fail Refusal { reason: "There's no girder {mark}." }
  start = fit.place(records, span, girder, shift).start
  records.spans[span].decision = :erected(mark, start)
  records.spans[span].date = date
}

// The search isn't exhaustive, so a fresh one might not find the rest of a plan again once a part
// of it is accepted. It's given these to go on from.
pub fn remember(edit records: Records, plan: Plan) {
  for span, placed in plan.layout { records.spans[span].last_planned = placed?.girder.mark }
}

// Notes what the search will need to know of the plan that a change was made to. `records` has the
// change, which may be of any kind.
pub fn go_on_from(edit records: Records, plan: Plan) {
  claim if adds_or_pins(old records, plan) {
    adds_or_pins(records, plan) and has_releases_of(records, plan)
  }

  is_following = follows(records, plan)
  erects = records.erected_count() > plan.records.erected_count()
  if erects {
    remember(edit records, plan)
    for span, placed in order.as_ordered(plan) {
      records.spans[span].was_released = placed is not none
    }
  }

  records.is_on_plan = (erects or plan.records.is_on_plan) and is_following
  if only_adds_or_pins(records, plan) {
    remember(edit records, plan)
    for span, placed in order.releases(plan) {
      records.spans[span].stays_released = placed is not none
    }
  } else if not is_following {
    for edit span in records.spans { span.stays_released = false }
  }
}

// The records have the plan's girders and releases, for the search to go on from.
pub spec fn has_releases_of(records: Records, plan: Plan) -> Bool {
  records.spans.size == plan.layout.size and every at, span in records.spans {
    span.last_planned == plan.layout[at]?.girder.mark
      and span.stays_released == order.is_released(plan, at)
  }
}

// All that she had entered is as it was, apart from new girders, and new pins that are just as the
// plan has them.
pub spec fn adds_or_pins(after: Records, plan: Plan) -> Bool {
  before = plan.records
  after.title == before.title
    and after.tolerances == before.tolerances
    and after.kinds == before.kinds
    and after.piers == before.piers
    and after.runs == before.runs
    and (every mark, girder in before.girders { after.girders.get(mark) == girder })
    and every at, span in after.spans {
      span.kind == before.spans[at].kind
        and span.date == before.spans[at].date
        and (span.intended == before.spans[at].intended or after.girders.size > before.girders.size)
        and (span.decision == before.spans[at].decision or is_pinned_as_planned(span, plan, at))
    }
}

fn only_adds_or_pins(after: Records, plan: Plan) -> Bool {
  claim result == adds_or_pins(after, plan)

  before = plan.records
  if after.title != before.title
      or after.tolerances != before.tolerances
      or after.kinds != before.kinds
      or after.piers != before.piers
      or after.runs != before.runs
      or before.girders.any((mark, girder) => after.girders.get(mark) != girder) {
    return false
  }

  for at, span in after.spans {
    was = before.spans[at]
    if span.kind != was.kind or span.date != was.date { return false }

    // A span takes the spelling of a new girder that it was waiting for.
    if span.intended != was.intended and after.girders.size <= before.girders.size { return false }
    if span.decision == was.decision { continue }
    suggested = plan.layout[at] else return false
    (:open, :pinned(mark, shift)) = (was.decision, span.decision) else return false
    if mark != suggested.girder.mark or shift != fit.shift_of(before, at, suggested) {
      return false
    }
  }

  true
}

// Whether a change does no more than pin or erect girders where the plan has them, or correct
// names. A girder is known here by its place in the yard's list, which a new mark doesn't change.
fn follows(after: Records, plan: Plan) -> Bool {
  before = plan.records
  if not has_same_figures(before, after) { return false }
  for at, span in after.spans {
    was = before.spans[at]
    is_same = if fit.decided_placement(after, at) is some(placement) {
      placement.start == plan.layout[at]?.start
        and listed_at(after, placement.girder.mark)
          == listed_at(before, plan.layout[at]?.girder.mark)
    } else {
      was.decision is :open
        and span.date == was.date
        and listed_at(after, span.intended) == listed_at(before, was.intended)
    }

    // Even a pinned span's date can stop a gantry.
    is_redated = span.decision is :pinned(_, _) and span.date != was.date
    if not is_same or (is_redated and after.run_of(at) is not none) { return false }
  }

  true
}

fn listed_at(records: Records, mark: Text?) -> Int? { records.girders.position(try mark) }

fn has_same_figures(one: Records, other: Records) -> Bool {
  one.tolerances == other.tolerances
    and one.runs.map(it => (it.first, it.last)) == other.runs.map(it => (it.first, it.last))
    and one.piers.map(it => Pier { ..it, name: "" })
      == other.piers.map(it => Pier { ..it, name: "" })
    and one.spans.map(it => (one.kinds.find(it.kind), it.kind.inset))
      == other.spans.map(it => (other.kinds.find(it.kind), it.kind.inset))
    and one.girders.map((_, it) => (one.kinds.find(it.kind), it.length, it.ready))
      == other.girders.map((_, it) => (other.kinds.find(it.kind), it.length, it.ready))
}
