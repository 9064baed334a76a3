// What the engineer is looking at. None of this is saved.
import ./rules/advice { Status }
import ./store

var chosen: Size? = none

pub live plan = store.plan
pub live statuses = List.filled_by(@plan.layout.size, span => advice.status_of(@plan, span))

// Until a span is chosen, it's the first that calls for a decision.
pub live selected: Size? = if @chosen is some(span) and span < @statuses.size {
  span
} else if @statuses.is_empty() {
  none
} else {
  @statuses.find_where(status => status.is_suggestion() or status is :unresolved) else 0
}

pub fn select(span: Size) { @chosen = span }
