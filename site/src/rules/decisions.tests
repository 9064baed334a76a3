import random
import ./fixtures { march }
import ./long_model { SpanCount }
import ./order
import ./planner { suggest }
import ./project { Project }
import ./rough_lines { troubled_line }

// The plan once a span's girder has been recorded just as it's planned, as the page would do it.
fn after_erecting(plan: Plan, span: Size) -> Plan {
  placement = plan.layout[span] else panic("the span has a girder")
  shift = Shift(fit.shift_of(plan.records, span, placement))
  var records = copy plan.records
  erect(edit records, span, placement.girder.mark, shift, records.spans[span].date, march(99))
  remember(edit records, plan)
  suggest(Project(records))
}

// Erects all that the order releases, in any sequence, and holds each order to the one before.
fn expect_steady_order(records: Records, seed: u64) {
  var plan = suggest(Project(records)), rng = random.new(seed)
  spans = List.filled_by(records.spans.size, span => span)
  loop {
    released = order.erection_order(plan).filter(step => step.placement is not none)
    if released.is_empty() { return }
    next = after_erecting(plan, released[rng.below(released.size)].span)
    (was, now) = (order.as_ordered(plan), order.as_ordered(next))
    expect spans.filter(span => was[span] is not none and now[span] is none) == []

    releases_more = spans.any(span => was[span] is none and now[span] is not none)
    is_as_intended = spans.all(span => {
      next.records.spans[span].decision is not :open
        or (next.layout[span] is some(it) and it.girder.mark == records.spans[span].intended)
    })

    expect releases_more or is_as_intended or next.layout == plan.layout
    plan = next
  }
}

test "erecting as ordered holds no span, and moves no girder unless that does some good" (
  seed: u64,
  count: SpanCount,
) {
  set_time_limit(2m)
  expect_steady_order(troubled_line(seed, count), seed)
}
