// Whole projects: saving one to a file, and putting another in its place.
import browser
import json
import widgets/dialog
import widgets/toasts
import ./desk
import ./rules/project { Project }
import ./rules/records { Records }
import ./sample
import ./store

pub fn download() {
  // It's her own project that she needs a copy of, and not the sample that stands in for it.
  if store.unreadable_text() is some(text) {
    return Files.download(File([text], "Unreadable project.json"))
  }

  Files.download(File([json.encode(store.project)], "{store.records.title}.json"))
}

pub action open(files: List<File>) {
  skip if running

  text = await Files.read_text(files.first() else return)
  project = json.try_decode<Project>(text else "") else {
    toasts.show("That isn't a project file, or it breaks one of the rules.", kind: :error)
    return
  }

  await replace_with(project.records)
}

pub action start_empty() {
  skip if running

  await replace_with(sample.empty())
}

pub action start_sample() {
  skip if running

  await replace_with(sample.viaduct(store.today()))
}

fn replace_with(records: Records) {
  // There's nothing to lose until something has been saved.
  if store.has_work() {
    is_sure = await dialog.confirm(
      if store.is_unreadable {
        "Replace the project that can't be read?"
      } else {
        "Replace “{store.records.title}”?"
      },
      detail: "This browser keeps one project. Unless you've saved this one to a file, it will be lost.",
      accept: "Replace it",
      is_destructive: true,
    )
    if not is_sure { return }
  }

  store.start_over(Project(records) catch _ { panic("these records keep the rules") })
  desk.start_over()
}
