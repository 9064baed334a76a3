// Pasting or opening a list. What it would do is shown before anything is changed.
import time { Date }
import uploads
import ../dialogs
import ../entry/lists { EntryList }
import ../entry/spreadsheet
import ../rules/edits
import ../rules/plan { Plan }
import ../rules/project { Project }
import ../store
import ../words
import ./entry_dialog { EntryDialog }

pub view ImportDialog(list: EntryList) {
  var text = ""
  var today = store.today()
  var problem: Text? = none

  live preview = preview_of(store.project, store.plan, list, @text, @today)

  action open_file(files: List<File>) {
    restart if running

    contents = await Files.read_text(files.first() else return)
    @text = contents else ""
    @problem = if contents is none {
      "That file isn't UTF-8 text. Save it as “CSV UTF-8”, or paste its cells here."
    } else {
      none
    }
  }

  fn accept() {
    dialogs.enter(records => {
      _ = spreadsheet.read(list, edit records, @text, @today)
    }) catch refusal {
      @problem = refusal.reason
      return
    }

    dialogs.close()
  }

  <EntryDialog
    title="Import {list.plural}"
    accept="Import these"
    problem={@problem else @preview.problem}
    on.accept={accept()}
    on.close={dialogs.close()}
  >
    <p>
      "Paste cells from a spreadsheet, or drop a CSV file. The columns are "
      <strong>{list.fields().map(field => field.label).join(", ")}</strong>
      ". With a row of headings, they can be in any order. A blank cell keeps what's there."
    </p>
    <uploads.DropZone on.files={open_file(value)}>
      <textarea
        aria-label="Rows"
        spellcheck="false"
        wrap="off"
        placeholder={example(list)}
        value={edit @text}
        on.input={@problem = none}
      ></textarea>
    </uploads.DropZone>
    <p class="preview" role="status">{@preview.summary}</p>
    if not @preview.warning.is_empty() { <p class="alert warning">{@preview.warning}</p> }
    view extra() {
      <uploads.FileButton accept=".csv,.tsv,.txt" multiple={false} on.files={open_file(value)}>
        "Choose a file…"
      </uploads.FileButton>
    }
  </EntryDialog>
}

table example(list: EntryList) -> Str {
  :piers          => "A0, abutment, DK128+450.200\nP1, pier, DK128+482.952, 598, 603"
  :spans          => "A0, 32 m box, 2027-03-09, G101, G101, -2\nP1, 32 m box, 2027-03-10, G102"
  :girders        => "G101, 32 m box, 32605, 2027-03-01\nG102, 32 m box, 32.594, 2027/3/2"
  :kinds or :runs => ""
}

data Preview { summary: Text = "", warning: Text = "", problem: Text? = none }

fn preview_of(project: Project, plan: Plan, list: EntryList, text: Str, today: Date) -> Preview {
  if text.is_blank() { return Preview {} }
  var next = copy project.records, tried = copy project
  tally = spreadsheet.read(list, edit next, text, today) catch refusal {
    return Preview { problem: refusal.reason }
  }

  unpinned = edits.remove_broken_pins(edit next)
  erected = next.erected_count() - project.records.erected_count()
  tried.revise(next) catch refusal { return Preview { problem: refusal.reason } }

  var warnings = List<Text>()
  if not tally.ignored.is_empty() {
    warnings.push("These columns are left out: {tally.ignored.join(", ")}.")
  }

  lost = edits.lost_spans(project.records, tried.records)
  if not lost.is_empty() {
    warnings.push("This removes {words.listed(lost)}, with any date, intended girder and pin.")
  }

  if not unpinned.is_empty() { warnings.push("This unpins {words.listed(unpinned)}.") }
  if erected > 0 {
    warnings.push(
      "This records {erected.with_noun("girder", "girders")} as erected, which can't be undone."
    )

    // Only the list of spans records erections, and it can't add or remove a span.
    recorded = List
      .filled_by(tried.records.spans.size, at => Size(at))
      .filter(at => tried.records.spans[at].is_erected())
    waiting = words.waiting_warning(plan, recorded)
    if not waiting.is_empty() { warnings.push(waiting) }
  }

  misfits = words.erection_warning(project.records, tried)
  if not misfits.is_empty() { warnings.push(misfits) }

  Preview {
    summary: "{tally.added} new, {tally.changed} changed, {tally.unchanged} unchanged.",
    warning: warnings.join(" "),
  }
}
