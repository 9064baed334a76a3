// What the engineer is looking at, and what she's trying out. None of this is saved.
import widgets/toasts
import ./rules/advice
import ./rules/decisions
import ./rules/fit
import ./rules/gantry
import ./rules/memory
import ./rules/plan { Plan }
import ./rules/planner
import ./rules/project { Project, Refusal }
import ./rules/records { Shift }
import ./store

// A pin that's shown as if it had been made. It lapses if the project changes under it.
pub data Trial { span: Size, mark: Text, shift: Shift, revision: Int }

pub table Screen | label: Str {
  plan           | "Plan"
  piers          | "Piers"
  spans          | "Spans"
  girders        | "Girders"
  runs           | "Runs"
  tolerances     | "Tolerances"
  order          | "Erection order"
}

pub var screen = Screen.plan
var chosen: Size? = none
var latest_trial: Trial? = none

pub live trial: Trial? = if @latest_trial?.revision == store.revision {
  @latest_trial
} else {
  none
}

pub live plan = if @trial is some(tried) { plan_with(tried, store.plan) } else { store.plan }
pub live statuses = advice.statuses(@plan)
pub live stops = @plan.records.runs.filter_map(run => gantry.stop_of(@plan, run)?.span)

// Until a span is chosen, it's the first that calls for a decision.
pub live selected: Size? = if @chosen is some(span) and span < @statuses.size {
  span
} else if @statuses.is_empty() {
  none
} else {
  List.filled_by(@statuses.size, span => Size(span)).first_where(span => calls_for_decision(span))
    else 0
}

pub fn calls_for_decision(span: Size) -> Bool {
  status = advice.status_of(@plan, span)
  status.is_suggestion() or status is :unresolved or @stops.has(span)
}

fn plan_with(tried: Trial, saved: Plan) -> Plan {
  var records = copy saved.records
  decisions.pin(edit records, tried.span, tried.mark, tried.shift)
  memory.update(edit records, saved)
  planner.suggest(Project(records) catch _ { panic("only girders that can serve are offered") })
}

pub fn show(next: Screen) {
  if next != @screen { drop_trial() }
  @screen = next
}

pub fn start_over() { (@screen, @chosen) = (:plan, none) }

pub fn select(span: Size) {
  if @selected != span { drop_trial() }
  @chosen = span
}

pub fn try_out(span: Size, mark: Str, shift: Shift) {
  @chosen = span
  @latest_trial = Trial { span, mark, shift, revision: store.revision }
}

pub fn drop_trial() { @latest_trial = none }

// Pins the span's girder where it's shown, whether that's a suggestion or a trial.
pub fn pin(span: Size) {
  placement = copy (@plan.layout[span] else return)
  (mark, shift) = (placement.girder.mark, Shift(fit.shift_of(store.records, span, placement)))
  @chosen = span
  report(() => store.decide(records => decisions.pin(edit records, span, mark, shift)))
  drop_trial()
}

pub fn unpin(span: Size) {
  @chosen = span
  report(() => store.decide(records => decisions.unpin(edit records, span)))
}

pub fn pin_suggestions() {
  @chosen = @selected
  saved = copy store.plan
  report(() => store.decide(records => decisions.pin_suggestions(edit records, saved)))
}

// Runs a change that has no form in which to show a refusal.
pub fn report(attempt: fn() fails Refusal) {
  attempt() catch refusal { toasts.show(refusal.reason, kind: :error) }
}
