// The sentences in which the page explains a plan.
import ./notation { plain }
import ./rules/advice
import ./rules/faults { Fault, Intended }
import ./rules/fit { Placement }
import ./rules/gantry
import ./rules/plan { Plan }
import ./rules/project { Project }
import ./rules/records { Records }
import ./rules/run { Run }

// `mark` is the girder that the fault is about.
fn fault(records: Records, mark: Str, found: Fault) -> Text {
  limits = records.tolerances
  match found {
    :nothing_intended => "No girder is intended for it."
    :not_measured => "{mark} hasn't been measured."
    :wrong_kind(kind) => "{mark} is of another type, {kind}."
    :not_ready(ready) => "{mark} isn't ready until {ready}."
    :needed_on(span) => "{mark} is taken by {records.span_name(span)}."
    :wrong_length(excess) => {
      way = if excess > 0 { "longer" } else { "shorter" }
      "{mark} is {plain(excess.abs())} mm {way} than the seats call for, and they can take up {2 * limits.bearing}."
    }
    :off_seat(side, offset) => "{mark} has its {side.name} bearing {plain(offset.abs())} mm off centre, over the limit of {limits.bearing}."
    :bad_joint(pier, none) =>
      "{mark} leaves a joint at {records.piers[pier].name} that no girder could close."
    :bad_joint(pier, some(width)) => {
      limit = if width < limits.min_joint {
        "under the limit of {limits.min_joint}"
      } else {
        "over the limit of {limits.max_joint}"
      }

      "{mark} leaves a joint of {plain(width)} mm at {records.piers[pier].name}, {limit}."
    }
  }
}

// All that's out of tolerance about the girder that lies on a span.
pub fn out_of_tolerance(records: Records, layout: [Placement?], span: Size) -> Text {
  mark = layout[span]?.girder.mark else return ""
  faults.of_placement(records, layout, span).map(it => fault(records, mark, it)).join(" ")
}

// What's out of tolerance about the erections that a change records, beside the girders that are
// pinned or erected. It's empty if nothing is.
pub fn erection_warning(before: Records, after: Project) -> Text {
  (stood, layout) = (faults.erected_spans_by_mark(before), Plan(after).layout)
  var found = List<Text>()
  for at, span in after.records.spans {
    :erected(mark, _) = span.decision else continue
    if not stood.has(mark) and not fit.fits(after.records, layout, at) {
      found.push(out_of_tolerance(after.records, layout, at))
    }
  }

  if found.is_empty() { "" } else { "Out of tolerance: {found.join(" ")}" }
}

// A warning about recording these spans, which is empty unless some of them wait.
pub fn waiting_warning(plan: Plan, spans: [Size]) -> Text {
  waiting = gantry.waiting(plan)
  names = spans.filter(span => waiting[span]).map(span => plan.records.span_name(span))
  if names.is_empty() { return "" }
  (verb, them) = if names.size == 1 { ("is", "it") } else { ("are", "them") }
  "{listed(names)} {verb} waiting for a gantry, so the order hasn't released {them}."
}

// What the plan does with a span.
pub fn outcome(plan: Plan, span: Size, is_trial: Bool) -> Text {
  placement = plan.layout[span] else return "No girder was found for it."
  (mark, shift) = (placement.girder.mark, fit.shift_of(plan.records, span, placement))
  lies = notation.shift(shift)
  if is_trial {
    if not plan.fits(span) { return "{mark}, {lies}, would be out of tolerance." }
    return "{mark}, {lies}, would be {if plan.is_unresolved(span) { "on hold" } else { "in tolerance" }}."
  }

  match advice.status_of(plan, span) {
    :erected => "{mark} was erected on {plan.records.spans[span].date}, {lies}."
    :pinned => "{mark} is pinned, {lies}."
    :waiting => panic("a girder's own status is never that")
    :unresolved if plan.fits(span) => "{mark}, {lies}, is on hold."
    :unresolved => "{mark} is pinned, {lies}, but is out of tolerance."
    :fits => "{mark} fits, centred."
    :shift => "Shift {mark} {lies}."
    :swap | :spare => if plan.records.span_intending(mark) is some(from) {
      "Use {mark} from {plan.records.span_name(from)}, {lies}."
    } else {
      "Use the spare {mark}, {lies}."
    }
  }
}

// What's wrong with a span, and any held pin that may be to blame if it's unresolved.
pub fn trouble(plan: Plan, intended: Intended, span: Size) -> Text {
  own = own_trouble(plan, intended, span)
  is_bad_pin = plan.layout[span] is not none and not plan.fits(span)
  if is_bad_pin or not plan.is_unresolved(span) { return own }
  pins = plan.held_pins_beside(span)
  if pins.is_empty() { own } else { "{own} It's beside the held {pins_on(plan, pins)}." }
}

fn pins_on(plan: Plan, spans: [Size]) -> Text {
  names = listed(spans.map(it => plan.records.span_name(it)))
  if spans.size == 1 { "pin on {names}" } else { "pins on {names}" }
}

// The held pins without which the span's girder would have a joint that couldn't be closed.
fn leaned_on(plan: Plan, span: Size) -> List<Size> {
  plan.held_pins_beside(span).filter(pin => plan.leans_on(span, pin))
}

// What's wrong with its girder as it lies, or else with the pairing that was intended.
fn own_trouble(plan: Plan, intended: Intended, span: Size) -> Text {
  records = plan.records
  if plan.is_unresolved(span) and plan.fits(span) and plan.layout[span] is some(placement) {
    piers = listed(leaned_on(plan, span).map(pin => records.piers[max(pin, span)].name))
    return "{placement.girder.mark} leaves a joint at {piers} that no girder in tolerance could close."
  }

  if records.spans[span].decision is not :open {
    return out_of_tolerance(records, plan.layout, span)
  }

  status = advice.status_of(plan, span)
  if status is :shift { return why_shifted(plan, span) }

  mark = records.spans[span].intended else ""
  match intended.faults[span].first() {
    some(:bad_joint(pier, _)) if status is :fits =>
      "Its joint at {records.piers[pier].name} is out only if its neighbour goes up as intended."
    some(:bad_joint(pier, width)) => "As intended, {fault(records, mark, :bad_joint(pier, width))}"
    some(first) => fault(records, mark, first)
    none => match plan.span_of(mark) {
      some(other) if other != span => "{mark} is needed on {records.span_name(other)}."
      some(_) => ""
      none => "{mark} doesn't fit beside the girders that are planned."
    }
  }
}

// The cause is looked for beside the planned neighbours, which may not be the intended ones.
fn why_shifted(plan: Plan, span: Size) -> Text {
  girder = plan.layout[span]?.girder else return ""
  var layout = copy plan.layout
  layout[span] = fit.place(plan.records, span, girder, 0)
  first = faults.of_placement(plan.records, layout, span).first() else return ""
  "Centred, {fault(plan.records, girder.mark, first)}"
}

// What would resolve a span that's unresolved.
pub fn remedy(plan: Plan, at: Size) -> Text {
  span = plan.records.spans[at]
  if plan.fits(at) {
    return "Change or remove the {pins_on(plan, leaned_on(plan, at))}."
  }

  if span.decision is :pinned(_, _) { return "Change the pin, or unpin it to get a suggestion." }
  (advised, pins) = (advice.remedy_for(plan, at), plan.held_pins_beside(at))
  lengths = advised.lengths
    else return if pins.is_empty() {
      "No length would fit. Check the survey of its seats, and where its neighbours lie."
    } else {
      "No length would fit. Change or remove the {pins_on(plan, pins)} first."
    }

  var needed = "It needs a {span.kind.name} of {plain(lengths.low)} to {plain(lengths.high)} mm, ready by {span.date}."
  if not pins.is_empty() {
    needed.add(" That length counts on the {pins_on(plan, pins)}.")
  }

  if not advised.rivals.is_empty() {
    rivals = listed(advised.rivals.map(it => plan.records.span_name(it)))
    needed.add(
      " It shares its room with {rivals}, so enter one new girder before casting the next."
    )
  }

  late = advised.late else return needed
  "{needed} {late.mark} would fit, but isn't ready until {late.ready}."
}

// Why the erection order holds a span, and what would release it.
pub fn hold(plan: Plan, intended: Intended, span: Size) -> Text {
  "{trouble(plan, intended, span)} {remedy(plan, span)}"
}

// Where a run's gantry stops, and why.
pub fn stop(plan: Plan, run: Run) -> Text {
  records = plan.records
  found = gantry.stop_of(plan, run)
    else return "{run.name} has nothing to stop it before {records.piers[run.last].name}."
  var reasons = List<Text>()
  if found.is_unresolved { reasons.push("is unresolved") }
  if found.dated_before is some(previous) {
    reasons.push("is dated earlier than {records.span_name(previous)}")
  }

  "{run.name} stops at {records.span_name(found.span)}, which {listed(reasons)}."
}

// The same, for the gantry that erects this span, if one does.
pub fn gantry_on(plan: Plan, span: Size) -> Text {
  plan.records.run_of(span).map(run => stop(plan, run)) else ""
}

// That these spans of the run have to go up first, if there are any.
pub fn backlog(records: Records, run: Run, spans: [Size]) -> Text? {
  (first, last) = (records.span_name(try spans.first()), records.span_name(try spans.last()))
  if spans.size == 1 { return "{run.name}'s 1 span, {first}, has to go up first." }
  "{run.name}'s {spans.size} spans from {first} to {last} have to go up first."
}

pub fn summary(plan: Plan, intended: Intended) -> Text {
  var to_erect = 0, misfits = 0, unresolved = 0
  for at, span in plan.records.spans {
    if span.is_erected() { continue }
    to_erect += 1
    if not intended.faults[at].is_empty() { misfits += 1 }
    if plan.is_unresolved(at) { unresolved += 1 }
  }

  if to_erect == 0 { return "Every span is erected." }
  checked = match misfits {
    0 => "Every intended pairing fits"
    1 => "1 doesn't fit as intended"
    else => "{misfits} don't fit as intended"
  }

  left = if unresolved == 0 { "none" } else { "{unresolved}" }
  waiting = gantry.waiting(plan).count(waits => waits)
  also = if waiting == 0 { "" } else { " and {waiting} waiting" }
  "{to_erect.with_noun("span", "spans")} to erect. {checked}, and the plan leaves {left} unresolved{also}."
}

// What a trial on one span would do to the others.
pub fn consequences(saved: Plan, tried: Plan, span: Size) -> Text {
  var lost = List<Text>(), gained = List<Text>(), changed = List<Text>()
  var stopped = List<Text>(), freed = List<Text>()
  (waited, waits) = (gantry.waiting(saved), gantry.waiting(tried))
  for other in 0..saved.layout.size {
    if other == span { continue }
    name = saved.records.span_name(other)
    if waits[other] and not waited[other] { stopped.push(name) }
    if waited[other] and not waits[other] and not tried.is_unresolved(other) { freed.push(name) }
    match (saved.is_unresolved(other), tried.is_unresolved(other)) {
      (false, true) => lost.push(name)
      (true, false) => gained.push(name)
      else => if saved.layout[other] != tried.layout[other] { changed.push(name) }
    }
  }

  var sentences = List<Text>()
  if not lost.is_empty() { sentences.push("It would leave {listed(lost)} unresolved.") }
  if not gained.is_empty() { sentences.push("It would resolve {listed(gained)}.") }
  if not stopped.is_empty() { sentences.push("It would make {listed(stopped)} wait.") }
  if not freed.is_empty() { sentences.push("It would end the wait for {listed(freed)}.") }
  if not changed.is_empty() {
    sentences.push("It would change the suggestion for {listed(changed)}.")
  }

  if sentences.is_empty() { "No other span's plan would change." } else { sentences.join(" ") }
}

pub fn listed(names: [Text]) -> Text {
  match names.size {
    0 | 1 => names.join("")
    2..=4 => "{names[..names.size - 1].join(", ")} and {names[names.size - 1]}"
    else => "{names[..3].join(", ")} and {names.size - 3} more"
  }
}
