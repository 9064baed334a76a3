// Compares the order with a model that walks each gantry along its run, a span at a time.
import ./long_model { SpanCount, chosen_in, expect_spares_by_date, least_cost }
import ./memory
import ./order
import ./planner { suggest }
import ./project { Project }
import ./rough_lines { badly_pinned_line, troubled_line, with_runs }

fn expect_reachable_order(plan: Plan) {
  (spans, steps) = (plan.records.spans, order.erection_order(plan))
  var waits = List<Size>()
  for run in plan.records.runs {
    var left = List<Size>(), has_stopped = false, pier: Int = run.first
    while pier != run.last {
      next = if run.last > pier { pier + 1 } else { pier - 1 }
      span = Size(min(pier, next))
      pier = next
      if spans[span].is_erected() { continue }
      is_early = left.last() is some(previous) and spans[span].date < spans[previous].date
      if not has_stopped and (is_early or plan.is_unresolved(span)) {
        expect stop_of(plan, run)?.span == span
        has_stopped = true
      }

      if has_stopped and not plan.is_unresolved(span) { waits.push(span) }
      row = steps.find_where(step => step.span == span) else panic("each span left has a row")
      if steps[row].clearance is :released(_) {
        expect left.all(
          it => steps[..row].any(up => up.span == it and up.clearance is :released(_))
        )
      }

      left.push(span)
    }

    expect has_stopped or stop_of(plan, run) is none
  }

  for step in steps {
    expect (step.clearance is :waiting) == waits.has(step.span)
    expect (step.clearance is :held) == plan.is_unresolved(step.span)
  }
}

test "a span waits just if its gantry stops short of it, and is released only after those before" (
  seed: u64,
  count: SpanCount,
) {
  expect_reachable_order(suggest(Project(with_runs(troubled_line(seed, count), seed))))
  expect_reachable_order(suggest(Project(with_runs(badly_pinned_line(seed, count), seed))))
}

// Tries every girder at every shift, wherever a gantry stops at an empty span.
pub fn expect_no_needless_stop(plan: Plan, run: Run) {
  records = plan.records
  stop = stop_of(plan, run)?.span else return
  if plan.layout[stop] is not none { return }
  later = run.spans()[(run.spans().find(stop) else panic("it stops in its run")) + 1..].list()
  var girders = chosen_in(plan)
  for span in later { girders[span] = none }
  for mark, girder in records.girders {
    is_taken = records.holder_of(mark) is not none or girders.has(girder)
    if is_taken or girder.kind != records.spans[stop].kind { continue }
    if girder.ready > records.spans[stop].date { continue }
    var tried = copy girders
    tried[stop] = girder
    expect least_cost(records, tried) is none
  }
}

test "a gantry stops at an empty span only if no girder could go there, whatever was last planned" (
  seed: u64,
  count: SpanCount,
  has_bad_pins: Bool,
) {
  line = if has_bad_pins { badly_pinned_line(seed, count) } else { troubled_line(seed, count) }
  var records = with_runs(line, seed)
  plan = suggest(Project(records))
  for run in records.runs { expect_no_needless_stop(plan, run) }

  memory.set_girders(edit records, suggest(Project(line)))
  for edit span in records.spans { span.was_released = true }
  resumed = suggest(Project(records))
  for run in records.runs { expect_no_needless_stop(resumed, run) }
}

test "with runs, spares still go by date, apart from those on spans that a gantry reaches" (
  seed: u64,
  count: SpanCount,
) {
  plan = suggest(Project(with_runs(troubled_line(seed, count), seed)))
  reached = plan.records.runs.flat_map(run => {
    spans = run.spans()
    spans[..spans.find_where(span => plan.layout[span] is none) else spans.size].list()
  })

  expect_spares_by_date(plan, reached: reached)
}
