// The erection order: what the crew does on each span that has no girder yet.
import time { Date }
import ./fit { Placement }
import ./plan { Plan, is_in_tolerance }

// With no placement, the span is on hold.
pub data Step { span: Size, date: Date, placement: Placement? }

pub fn erection_order(plan: Plan) -> List<Step> {
  spec spans = plan.records.spans

  // Every span that isn't erected has one step, and no other span has any.
  claim every span in 0..spans.size {
    result.count(step => step.span == span)
      == if spans[span].decision is :erected(_, _) { 0 } else { 1 }
  }

  // A step has its span's date, and has the plan's girder just when that's in tolerance.
  claim every step in result {
    step.span < spans.size
      and step.date == spans[step.span].date
      and step.placement
        == if is_in_tolerance(plan.records, plan.layout, step.span) {
          plan.layout[step.span]
        } else {
          none
        }
  }

  // The crew is never sent for a girder that isn't ready.
  claim every step in result {
    if step.placement is some(placement) { placement.girder.ready <= step.date }
  }

  claim every at in 1..result.size { result[at - 1].date <= result[at].date }

  var steps = List<Step>()
  for at, span in plan.records.spans {
    invariant every other in 0..spans.size {
      steps.count(step => step.span == other)
        == if other >= at or spans[other].decision is :erected(_, _) { 0 } else { 1 }
    }

    if span.decision is :erected(_, _) { continue }
    steps.push(Step {
      span: at,
      date: span.date,
      placement: if plan.fits(at) { plan.layout[at] } else { none },
    })
  }

  // The sort is stable, so the spans of one day stay in order along the line.
  steps.sort_by(step => step.date)
  steps
}
