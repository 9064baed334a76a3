// Compares the plans from before and after a change, to find what's now wrong on the crew's sheet.
import ./fit
import ./gantry
import ./order
import ./plan { Plan }
import ./survey

// The spans that the notice to print again names, numbered as they were before the change.
pub fn spans_to_name(before: Plan, after: Plan) -> List<Size> {
  if after.records.erected_count() > before.records.erected_count() {
    after_recording(before, after)
  } else {
    after_other_change(before, after)
  }
}

// The spans left to erect whose girder, hold, wait or ordered shift isn't what it was. A recording
// doesn't change the survey, so a girder has another shift just if it starts somewhere else.
fn after_recording(before: Plan, after: Plan) -> List<Size> {
  require before.layout.size == after.layout.size
  claim every at, span in after.records.spans {
    result.has(at)
      == (not span.is_erected()
        and (before.layout[at]?.girder.mark != after.layout[at]?.girder.mark
          or (order.without_holds(before)[at] is none) != (order.without_holds(after)[at] is none)
          or gantry.waits(before, at) != gantry.waits(after, at)
          or order.as_ordered(before)[at]?.start != order.as_ordered(after)[at]?.start))
  }

  (was, now) = (order.as_ordered(before), order.as_ordered(after))
  (waited, waits) = (gantry.waiting(before), gantry.waiting(after))
  var changed = List<Size>()
  for at, span in after.records.spans {
    if span.is_erected() { continue }
    has_other_girder = before.layout[at]?.girder.mark != after.layout[at]?.girder.mark
    if has_other_girder or was[at]?.start != now[at]?.start or waited[at] != waits[at] {
      changed.push(at)
    }
  }

  changed
}

// The spans that were released, and that now have another girder or shift, wait, are on hold or
// have gone. A new survey can move a girder and keep its shift.
fn after_other_change(before: Plan, after: Plan) -> List<Size> {
  claim every at in 0..before.layout.size {
    result.has(at)
      == (order.is_released(before, at)
        and not (before.records.span_after(at, after.records) is some(now)
          and has_same_order(before, at, after, now)))
  }

  (was, ordered) = (order.releases(before), order.as_ordered(after))
  var stale = List<Size>()
  for at, released in was {
    given = released else continue
    stands = before.records.span_after(at, after.records) is some(now)
      and ordered[now] is some(placement)
      and placement.girder.mark == given.girder.mark
      and fit.shift_of(after.records, now, placement) == fit.shift_of(before.records, at, given)
    if not stands { stale.push(at) }
  }

  stale
}

spec fn has_same_order(before: Plan, was: Size, after: Plan, now: Size) -> Bool {
  order.as_ordered(before).get(was) is some(some(one))
    and order.as_ordered(after).get(now) is some(some(other))
    and one.girder.mark == other.girder.mark
    and any shift: Int {
      survey.has_shift(before.records, was, one, shift)
        and survey.has_shift(after.records, now, other, shift)
    }
}
