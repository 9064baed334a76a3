// What the page warns of once a change has been saved.
import widgets/toasts
import ./rules/order
import ./rules/plan { Plan }
import ./words

pub fn warn(message: Str) { toasts.show(message, kind: :warning, duration: 12s) }

// A recording names any span left that changed, and other changes only those that were released.
pub fn warn_of_stale_order(before: Plan, after: Plan) {
  changed = if after.records.erected_count() > before.records.erected_count() {
    order.changed_spans(before, after)
  } else {
    order.stale_spans(before, after)
  }

  if changed.is_empty() { return }
  names = words.listed(changed.map(span => before.records.span_name(span)))
  warn("The girder, shift, hold or wait changed for {names}. Print the order again.")
}
