// What a project remembers of its last plan, and what each kind of change does to that.
//
// The plan itself isn't saved, but is worked out again after every change. The search isn't
// exhaustive, so by itself it could come back with another plan than the one that the engineer has
// just accepted, or that the crew is working to. It's given four things to go on from. The
// first three are saved with each span, and the last is for the whole line:
//
// - `last_planned` is the girder that the plan had on a span. One of the searches starts from
//   these, and a corrected mark is corrected here too.
// - `was_released` says that the order had a span released, or erected, at the last recording. It's
//   only a preference: that span isn't emptied just to get fewer swaps or holds.
// - `stays_released` says that the order had a span released before the last new girder, or the
//   last pin that was just as suggested. It's a promise: that span has to be released again, though
//   it may have another girder.
// - `is_on_plan` says that the crew has erected a girder just as planned. The last plan then stands
//   unless there's a reason to change it (planner.stet).
import ./changes
import ./order
import ./plan { Plan }
import ./records { Records }

// What a change does to one of the things that are remembered.
type Fate =
  // It's taken from the plan that the change was made to. For `is_on_plan`, it becomes true.
  | set
  | keep
  | clear
  // It's cleared only on the span that was unpinned.
  | clear_own

// changes.stet tells which kind a change is. `girders` stands for the spans' `last_planned`.
pub table Change    | girders: Fate | was_released: Fate | stays_released: Fate | is_on_plan: Fate {
  // Girders are recorded just where the plan had them.
  planned_recording | :set          | :set               | :keep                | :set
  // They're recorded elsewhere, or by an import that also brings new facts.
  other_recording   | :set          | :set               | :clear               | :clear
  // Girders are added, and those that were there are left alone.
  new_girders       | :set          | :keep              | :set                 | :clear
  // Suggestions are pinned just as they stand.
  suggested_pin     | :set          | :keep              | :set                 | :keep
  // Another girder or shift is pinned.
  other_pin         | :set          | :keep              | :clear               | :clear
  // The span may have been released only by taking another span's girder, which can now go back.
  unpin             | :set          | :clear_own         | :clear               | :clear
  // Nothing changes that the plan depends on. A name and a run's daily number are examples.
  correction        | :keep         | :keep              | :keep                | :keep
  // Anything else, such as a measurement, a date or a tolerance.
  new_facts         | :keep         | :keep              | :clear               | :clear
}

// `records` has a change that was made while `plan` was shown.
pub fn update(edit records: Records, plan: Plan) {
  claim if changes.adds_or_pins(old records, plan) { must_keep_releases(records, plan) }

  change = changes.kind_of(records, plan)
  if change.girders is :set { set_girders(edit records, plan) }
  if change.was_released is :set { set_was_released(edit records, plan) }
  if change.was_released is :clear_own { clear_unpinned(edit records, plan) }
  if change.stays_released is :set { set_stays_released(edit records, plan) }
  if change.stays_released is :clear {
    for edit span in records.spans { span.stays_released = false }
  }

  records.is_on_plan =
    change.is_on_plan is :set or (change.is_on_plan is :keep and plan.records.is_on_plan)
}

pub fn set_girders(edit records: Records, plan: Plan) {
  for span, placed in plan.layout { records.spans[span].last_planned = placed?.girder.mark }
}

fn set_was_released(edit records: Records, plan: Plan) {
  for span, placed in order.as_ordered(plan) {
    records.spans[span].was_released = placed is not none
  }
}

fn clear_unpinned(edit records: Records, plan: Plan) {
  for at, edit span in records.spans {
    if span.decision != plan.records.spans[at].decision { span.was_released = false }
  }
}

fn set_stays_released(edit records: Records, plan: Plan) {
  for span, placed in order.releases(plan) {
    records.spans[span].stays_released = placed is not none
  }
}

// The plan has just the girders that its records remember.
pub fn has_girders_of(plan: Plan) -> Bool {
  claim result
    == every at, span in plan.records.spans { plan.layout[at]?.girder.mark == span.last_planned }

  plan.layout.map(placed => placed?.girder.mark)
    == plan.records.spans.map(span => span.last_planned)
}

// The records only add girders or pins to the plan's, and they remember its girders and releases.
pub spec fn must_keep_releases(records: Records, plan: Plan) -> Bool {
  changes.adds_or_pins(records, plan)
    and records.spans.size == plan.layout.size
    and every at, span in records.spans {
      span.last_planned == plan.layout[at]?.girder.mark
        and span.stays_released == order.is_released(plan, at)
    }
}
