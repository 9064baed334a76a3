// The project that's open, which is saved in the browser, and what follows from it.
import locale
import storage
import time { Date }
import extra/undo
import ./notices
import ./rules/faults
import ./rules/memory
import ./rules/planner
import ./rules/project { Project, Refusal }
import ./rules/records { Records }
import ./sample

pub const overtaken =
  "Another tab had changed the project, so that wasn't saved. Check it, and try again."

const storage_key = "project"

var first_project = sample_project(today())
var history = undo.History<Records>.new(max_steps: 100)

// This goes up at each change, so that anything half done can tell that it's out of date.
pub var revision = 0

// This counts only the changes that another tab has made.
pub var outside_changes = 0

live slot = storage.slot(
  storage_key,
  @first_project,
  area: :unsent,
  shows_notice: false,
  on.outside_change: take_outside_change(),
)

pub live project = @slot.value
pub live records = @slot.value.records
pub live plan = planner.suggest(@slot.value)
pub live intended = faults.check_intended(@records)
pub live can_undo = @history.can_undo()
pub live can_redo = @history.can_redo()
pub live is_unreadable = @slot.is_unreadable
pub live has_save_failed = @slot.has_failed

// It may have been saved by a tab that this one hasn't heard from, and it counts even if it can't
// be read.
pub fn has_work() -> Bool { finds_unreadable() or @slot.found is not none }

// Looks again at what's saved.
pub fn finds_unreadable() -> Bool {
  @slot.read_again()
  @slot.is_unreadable
}

// What's saved, if it can't be read as a project.
pub fn unreadable_text() -> Text? {
  if finds_unreadable() { Storage.get(:unsent, storage_key) } else { none }
}

pub fn today() -> Date { locale.local_date(Clock.now()) else time.date(Clock.now()) }

fn sample_project(day: Date) -> Project {
  Project(sample.viaduct(day)) catch _ { panic("the sample keeps the rules") }
}

// Every change to the records comes through here, including an undo.
fn save(next: Records) fails Refusal {
  // A project that was made afresh here would know nothing of what had been erected. The last two
  // are how the slot reads what's saved, and its default.
  claim never uses Project.new except [Project.revise, Project.from_stand_in, sample_project]

  // A tab that was frozen may not have heard of another's change, and `next` would then undo it.
  seen = copy @plan
  if finds_unreadable() {
    fail Refusal {
      reason: "That would replace the project that can't be read. Press New, Open or Sample first.",
    }
  }

  @slot.change(saved => {
    if saved.records != seen.records { fail Refusal { reason: overtaken } }
    saved.revise(next)
  })

  @revision += 1
  notices.warn_of_stale_order(seen, @plan)
}

pub fn change(make_change: fn(edit Records) fails Refusal) fails Refusal {
  var next = copy @records
  make_change(edit next)
  if next != @records { take_change(next) }
}

// Pins or unpins. A pin that's made again just as it stood still accepts the plan that's shown, so
// it counts as a change if that plan isn't remembered yet.
pub fn decide(make_decision: fn(edit Records)) fails Refusal {
  var next = copy @records
  make_decision(edit next)
  if next != @records or not memory.has_girders_of(@plan) { take_change(next) }
}

fn take_change(take next: Records) fails Refusal {
  before = copy @records
  erects = next.erected_count() > before.erected_count()
  memory.update(edit next, @plan)
  save(next)

  // The project would refuse to go back to a time before an erection, so that isn't offered.
  if erects { @history.clear() } else { @history.record(before) }
}

pub fn undo() fails Refusal {
  var earlier = copy @records
  if @history.undo(edit earlier) { save(earlier) }
}

pub fn redo() fails Refusal {
  var later = copy @records
  if @history.redo(edit later) { save(later) }
}

// Another project takes this one's place. It's the only way in which an erected girder goes.
pub fn start_over(next: Project) {
  // The slot doesn't write a value that it already shows, and it shows the sample in place of what
  // it can't read. So that's cleared first, or Sample would leave it there.
  if @slot.is_unreadable {
    @slot.set(Project(sample.empty()) catch _ { panic("an empty project keeps the rules") })
  }

  @slot.set(next)
  @history.clear()
  @revision += 1
}

fn take_outside_change() {
  @history.clear()
  @revision += 1
  @outside_changes += 1
}
