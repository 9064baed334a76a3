// Compares the order with a model that walks each gantry along its run, as the ticket words it.
import ./long_model { SpanCount }
import ./order
import ./planner { suggest }
import ./project { Project }
import ./rough_lines { badly_pinned_line, troubled_line, with_runs }

fn expect_reachable_order(plan: Plan) {
  (spans, steps) = (plan.records.spans, order.erection_order(plan))
  var waits = List<Size>()
  for run in plan.records.runs {
    var left = List<Size>(), has_stopped = false, pier: Int = run.first
    while pier != run.last {
      next = if run.last > pier { pier + 1 } else { pier - 1 }
      span = Size(min(pier, next))
      pier = next
      if spans[span].decision is :erected(_, _) { continue }
      is_early = left.last() is some(previous) and spans[span].date < spans[previous].date
      if not has_stopped and (is_early or plan.is_unresolved(span)) {
        expect stop_of(plan, run)?.span == span
        has_stopped = true
      }

      if has_stopped and not plan.is_unresolved(span) { waits.push(span) }
      row = steps.find_where(step => step.span == span) else panic("each span left has a row")
      if steps[row].placement is not none {
        expect left.all(it => steps[..row].any(up => up.span == it and up.placement is not none))
      }

      left.push(span)
    }

    expect has_stopped or stop_of(plan, run) is none
  }

  for step in steps {
    expect step.is_waiting == waits.has(step.span)
    expect (step.placement is none) == (step.is_waiting or plan.is_unresolved(step.span))
  }
}

test "a span waits just if its gantry stops short of it, and is released only after those before" (
  seed: u64,
  count: SpanCount,
) {
  expect_reachable_order(suggest(Project(with_runs(troubled_line(seed, count), seed))))
  expect_reachable_order(suggest(Project(with_runs(badly_pinned_line(seed, count), seed))))
}
