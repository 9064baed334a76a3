// Why the order never sends a gantry past a gap.
part of order

proof fn places_are_in_turn(plan: Plan, one: Size, other: Size) {
  require one < plan.layout.size, other < plan.layout.size, one != other
  claim place_in_day(plan.records, one) > place_in_day(plan.records, other)
    or comes_first(plan.records, one, other)

  prove every run in plan.records.runs {
    (not run.has(one) or plan.records.run_of(one) == run)
      and (not run.has(other) or plan.records.run_of(other) == run)
  }
}

// A span that's left before a released one is released too, and comes before it in the order.
pub proof fn way_is_released(plan: Plan, run: Run, span: Size, released: Size) {
  require plan.records.runs.has(run), run.is_before(span, released)
  require gantry.is_left(plan, span), gantry.is_left(plan, released)
  require as_ordered(plan)[released] is not none
  claim as_ordered(plan)[span] is not none
  claim plan.records.spans[span].date <= plan.records.spans[released].date
  claim not comes_first(plan.records, released, span)

  prove every other in plan.records.runs { not other.has(span) or other == run }
}

proof fn rows_can_be_reached(plan: Plan, steps: [Step]) {
  require every span in 0..plan.layout.size {
    not gantry.is_left(plan, span) or any step in steps { step.span == span }
  }

  require every step in steps {
    gantry.is_left(plan, step.span)
      and step.date == plan.records.spans[step.span].date
      and has_clearance(plan, step.span, step.clearance)
  }

  require every later, step in steps {
    every earlier in 0..later {
      steps[earlier].date < step.date
        or (steps[earlier].date == step.date
          and comes_first(plan.records, steps[earlier].span, step.span))
    }
  }

  claim every row, step in steps {
    every run in plan.records.runs {
      every span in 0..plan.layout.size {
        if step.clearance is :released(_)
            and run.is_before(span, step.span)
            and gantry.is_left(plan, span) {
          any above in 0..row {
            steps[above].span == span and steps[above].clearance is :released(_)
          }
        }
      }
    }
  } by {
    way_is_released(plan, run, span, step.span)
  }
}
