// The sentences in which the page explains a plan.
import ./notation { plain }
import ./rules/advice
import ./rules/faults { Fault, Intended }
import ./rules/fit
import ./rules/plan { Plan }
import ./rules/records { Records }

pub fn fault(records: Records, found: Fault) -> Text {
  limits = records.tolerances
  match found {
    :nothing_intended => "No girder is intended for it."
    :not_measured(mark) => "{mark} hasn't been measured."
    :wrong_kind(mark, kind) => "{mark} is of another type, {kind}."
    :not_ready(mark, ready) => "{mark} isn't ready until {ready}."
    :needed_on(mark, span) => "{mark} is taken by {records.span_name(span)}."
    :wrong_length(excess) => {
      way = if excess > 0 { "longer" } else { "shorter" }
      "The girder is {plain(excess.abs())} mm {way} than its seats call for, and they can take up {2 * limits.bearing}."
    }
    :off_seat(side, offset) => "The {side.name} bearing is {plain(offset.abs())} mm off its seat, and the limit is {limits.bearing}."
    :bad_joint(pier, none) => "No girder could close the joint at {records.piers[pier].name}."
    :bad_joint(pier, some(width)) => {
      limit = if width < limits.min_joint {
        "least is {limits.min_joint}"
      } else {
        "most is {limits.max_joint}"
      }

      "The joint at {records.piers[pier].name} is {plain(width)} mm, and the {limit}."
    }
  }
}

pub fn faults_of(records: Records, found: [Fault]) -> Text {
  found.map(it => fault(records, it)).join(" ")
}

// What the plan does with a span.
pub fn outcome(plan: Plan, span: Size) -> Text {
  placement = plan.layout[span] else return "No girder was found for it."
  (mark, shift) = (placement.girder.mark, fit.shift_of(plan.records, span, placement))
  lies = notation.shift(shift)
  match advice.status_of(plan, span) {
    :erected => "{mark} was erected on {plan.records.spans[span].date}, {lies}."
    :pinned => "{mark} is pinned, {lies}."
    :unresolved => "{mark} is pinned, {lies}, but is out of tolerance."
    :fits => "{mark} fits, centred."
    :shift => "Shift {mark} {lies}."
    :swap | :spare => if plan.records.span_intending(mark) is some(from) {
      "Use {mark} from {plan.records.span_name(from)}, {lies}."
    } else {
      "Use the spare {mark}, {lies}."
    }
  }
}

// What's wrong with a span: with its girder as it lies, or else with the pairing that was intended.
pub fn trouble(plan: Plan, intended: Intended, span: Size) -> Text {
  records = plan.records
  if records.spans[span].decision is not :open {
    return faults_of(records, faults.of_placement(records, plan.layout, span))
  }

  mark = records.spans[span].intended else return fault(records, :nothing_intended)
  if intended.faults[span].first() is some(first) {
    is_about_place = first is :wrong_length(_) | :off_seat(_, _) | :bad_joint(_, _)
    return "{if is_about_place { "With {mark} centred: " } else { "" }}{fault(records, first)}"
  }

  match plan.span_of(mark) {
    some(other) if other != span => "{mark} is needed on {records.span_name(other)}."
    some(_) => if advice.status_of(plan, span) is :shift {
      "It makes room for a neighbour."
    } else {
      ""
    }
    none => "{mark} doesn't fit beside the girders that are planned."
  }
}

// What would resolve a span that's unresolved.
pub fn remedy(plan: Plan, at: Size) -> Text {
  span = plan.records.spans[at]
  if span.decision is :pinned(_, _) { return "Change the pin, or unpin it to get a suggestion." }
  advised = advice.remedy_for(plan, at)
  lengths = advised.lengths
    else return "No length would fit. Check the survey of its seats, and where its neighbours lie."
  needed = "It needs a {span.kind.name} of {plain(lengths.low)} to {plain(lengths.high)} mm, ready by {span.date}."
  late = advised.late else return needed
  "{needed} {late.mark} would fit, but isn't ready until {late.ready}."
}

pub fn summary(plan: Plan, intended: Intended) -> Text {
  var to_erect = 0, misfits = 0, unresolved = 0
  for at, span in plan.records.spans {
    if span.decision is :erected(_, _) { continue }
    to_erect += 1
    if not intended.faults[at].is_empty() { misfits += 1 }
    if plan.is_unresolved(at) { unresolved += 1 }
  }

  if to_erect == 0 { return "Every span is erected." }
  "{to_erect.with_noun("span", "spans")} to erect: {misfits} out as intended, {unresolved} unresolved as planned."
}
