// The project that's open, which is saved in the browser, and what follows from it.
import locale
import storage
import time { Date }
import ./rules/faults
import ./rules/planner
import ./rules/project { Project }
import ./sample

var first_project = sample_project(today())

live slot = storage.slot("project", @first_project, area: :unsent)

pub live records = @slot.value.records
pub live plan = planner.suggest(@slot.value)
pub live intended = faults.check_intended(@records)

pub fn today() -> Date { locale.local_date(Clock.now()) else time.date(Clock.now()) }

fn sample_project(day: Date) -> Project {
  Project(sample.viaduct(day)) catch _ { panic("the sample keeps the rules") }
}
