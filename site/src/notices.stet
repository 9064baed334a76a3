// What the page warns of once a change has been saved.
import widgets/toasts
import ./rules/plan { Plan }
import ./rules/reprint
import ./words

pub fn warn(message: Str) { toasts.show(message, kind: :warning, duration: 12s) }

pub fn warn_of_stale_order(before: Plan, after: Plan) {
  changed = reprint.spans_to_name(before, after)
  if changed.is_empty() { return }
  names = words.listed(changed.map(span => before.records.span_name(span)))
  warn("The girder, shift, hold or wait changed for {names}. Print the order again.")
}
