// Tells which kind a change is, by comparing the new records with the plan that it was made to. So
// it makes no difference whether the change came from a form, an import or a button.
import ./decisions { is_pinned_as_planned }
import ./fit
import ./memory { Change }
import ./plan { Plan }
import ./records { Decision, Pier, Records }

pub fn kind_of(after: Records, plan: Plan) -> Change {
  claim (result is :new_girders | :suggested_pin) == adds_or_pins(after, plan)

  before = plan.records
  if after.erected_count() > before.erected_count() {
    return if leaves_plan_standing(after, plan) { :planned_recording } else { :other_recording }
  }

  if changes_entries(before, after) {
    return if leaves_plan_standing(after, plan) { :correction } else { :new_facts }
  }

  // That leaves only pins and new girders.
  for at, span in after.spans {
    if span.decision == before.spans[at].decision { continue }
    if span.decision is :open { return :unpin }
    if not pins_suggestion(span.decision, plan, at) { return :other_pin }
  }

  if after.girders.size > before.girders.size { :new_girders } else { :suggested_pin }
}

// All that she had entered is as it was, apart from new girders, and new pins that are just as the
// plan has them.
pub spec fn adds_or_pins(after: Records, plan: Plan) -> Bool {
  before = plan.records
  after.title == before.title
    and after.tolerances == before.tolerances
    and after.kinds == before.kinds
    and after.piers == before.piers
    and after.runs == before.runs
    and (every mark, girder in before.girders { after.girders.get(mark) == girder })
    and every at, span in after.spans {
      span.kind == before.spans[at].kind
        and span.date == before.spans[at].date
        and (span.intended == before.spans[at].intended or after.girders.size > before.girders.size)
        and (span.decision == before.spans[at].decision or is_pinned_as_planned(span, plan, at))
    }
}

// Whether anything that she had entered is different, apart from her decisions about spans.
fn changes_entries(before: Records, after: Records) -> Bool {
  if after.title != before.title
      or after.tolerances != before.tolerances
      or after.kinds != before.kinds
      or after.piers != before.piers
      or after.runs != before.runs
      or before.girders.any((mark, girder) => after.girders.get(mark) != girder) {
    return true
  }

  for at, span in after.spans {
    was = before.spans[at]
    if span.kind != was.kind or span.date != was.date { return true }

    // A span takes the spelling of a new girder that it already intended.
    if span.intended != was.intended and after.girders.size <= before.girders.size { return true }
  }

  false
}

fn pins_suggestion(decision: Decision, plan: Plan, at: Size) -> Bool {
  suggested = plan.layout[at] else return false
  (:open, :pinned(mark, shift)) = (plan.records.spans[at].decision, decision) else return false
  mark == suggested.girder.mark and shift == fit.shift_of(plan.records, at, suggested)
}

// Whether all that the plan depends on is as it was, apart from names, and each girder that's
// pinned or erected is where the plan has it. A girder is known here by its place in the yard's
// list, which a new mark doesn't change.
fn leaves_plan_standing(after: Records, plan: Plan) -> Bool {
  before = plan.records
  if not has_same_figures(before, after) { return false }
  for at, span in after.spans {
    was = before.spans[at]
    is_same = if fit.decided_placement(after, at) is some(placement) {
      placement.start == plan.layout[at]?.start
        and listed_at(after, placement.girder.mark)
          == listed_at(before, plan.layout[at]?.girder.mark)
    } else {
      was.decision is :open
        and span.date == was.date
        and listed_at(after, span.intended) == listed_at(before, was.intended)
    }

    // Even a pinned span's date can stop a gantry.
    is_redated = span.decision is :pinned(_, _) and span.date != was.date
    if not is_same or (is_redated and after.run_of(at) is not none) { return false }
  }

  true
}

fn listed_at(records: Records, mark: Text?) -> Int? { records.girders.position(try mark) }

fn has_same_figures(one: Records, other: Records) -> Bool {
  one.tolerances == other.tolerances
    and one.runs.map(it => (it.first, it.last)) == other.runs.map(it => (it.first, it.last))
    and one.piers.map(it => Pier { ..it, name: "" })
      == other.piers.map(it => Pier { ..it, name: "" })
    and one.spans.map(it => (one.kinds.find(it.kind), it.kind.inset))
      == other.spans.map(it => (other.kinds.find(it.kind), it.kind.inset))
    and one.girders.map((_, it) => (one.kinds.find(it.kind), it.length, it.ready))
      == other.girders.map((_, it) => (other.kinds.find(it.kind), it.length, it.ready))
}
