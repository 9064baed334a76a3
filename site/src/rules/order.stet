// The erection order: what the crew does on each span that has no girder yet.
import time { Date }
import ./fit { Layout, Placement }
import ./plan { Plan, is_in_tolerance }
import ./records { Records }

// With no placement, the span is on hold.
pub data Step { span: Size, date: Date, placement: Placement? }

// The line as it will stand once the crew has done all that the order says.
pub fn as_ordered(plan: Plan) -> Layout {
  spec spans = plan.records.spans
  claim result.size == spans.size

  // Each girder that goes up is the plan's. It's in tolerance there, and also among just the
  // girders that will be standing, so it never counts on one that's on hold.
  claim every span in 0..spans.size {
    if spans[span].decision is :erected(_, _) {
      result[span] == plan.layout[span]
    } else if result[span] is not none {
      result[span] == plan.layout[span]
        and is_in_tolerance(plan.records, plan.layout, span)
        and is_in_tolerance(plan.records, result, span)
    }
  }

  without_misfits(plan.records, plan.layout)
}

fn without_misfits(records: Records, layout: [Placement?]) -> Layout {
  List.filled_by(layout.size, span => {
    stays = records.spans[span].decision is :erected(_, _) or fit.fits(records, layout, span)
    if stays { layout[span] } else { none }
  })
}

pub fn erection_order(plan: Plan) -> List<Step> {
  spec spans = plan.records.spans

  // Every span that isn't erected has one step, and no other span has any.
  claim every span in 0..spans.size {
    result.count(step => step.span == span)
      == if spans[span].decision is :erected(_, _) { 0 } else { 1 }
  }

  // A step has its span's date, and has the plan's girder just when that's in tolerance.
  claim every step in result {
    step.span < spans.size
      and step.date == spans[step.span].date
      and step.placement
        == if is_in_tolerance(plan.records, plan.layout, step.span) {
          plan.layout[step.span]
        } else {
          none
        }
  }

  // The crew is never sent for a girder that isn't ready.
  claim every step in result {
    if step.placement is some(placement) { placement.girder.ready <= step.date }
  }

  claim every at in 1..result.size { result[at - 1].date <= result[at].date }

  ordered = as_ordered(plan)
  var steps = List<Step>()
  for at, span in plan.records.spans {
    invariant every other in 0..spans.size {
      steps.count(step => step.span == other)
        == if other >= at or spans[other].decision is :erected(_, _) { 0 } else { 1 }
    }

    if span.decision is :erected(_, _) { continue }
    steps.push(Step { span: at, date: span.date, placement: ordered[at] })
  }

  // The sort is stable, so the spans of one day stay in order along the line.
  steps.sort_by(step => step.date)
  steps
}
