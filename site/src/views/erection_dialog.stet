// Recording that a girder has gone up, which can't be taken back.
import time { Date }
import ../dialogs
import ../entry/erection { proposal }
import ../notation
import ../rules/advice
import ../rules/fit
import ../rules/project { Project }
import ../rules/records { Records }
import ../store
import ../words
import ./entry_dialog { EntryDialog }

pub view ErectionDialog(span: Size, on.close) {
  var mark: Text = store.plan.layout[span]?.girder.mark else ""
  var shift = "{store.plan.layout[span].map(it => fit.shift_of(store.records, span, it)) else 0}"
  var today = store.today()
  var date: Date? = min(store.records.spans[span].date, @today)
  var problem: Text? = none

  live warning = warning_for(store.records, span, @mark, @shift, @date, @today)
  live waiting = words.waiting_warning(store.plan, [span])

  fn record() {
    dialogs.enter(
      it => it = proposal(store.records, span, @mark, @shift, @date, store.today())
    ) catch refusal {
      @problem = refusal.reason
      return
    }

    on.close()
  }

  <EntryDialog
    title="Record {store.records.span_name(span)} as erected"
    accept="Record for good"
    problem={@problem}
    on.accept={record()}
    on.close={on.close()}
  >
    <p>"An erected girder is never moved or reassigned, so this can't be changed or undone."</p>
    <label>
      "Girder erected"
      <select value={edit @mark}>
        <option value="">"Choose a girder…"</option>
        for girder in advice.free_girders(store.records, span) key girder.mark {
          <option value={girder.mark}>"{girder.mark} · {notation.plain(girder.length)} mm"</option>
        }
      </select>
    </label>
    <div class="pair">
      <label>"Erected on" <input type="date" value={edit @date}/></label>
      <label>
        "Shift as built, mm"
        <input aria-label="Shift as built, mm" autocomplete="off" value={edit @shift}/>
        <small>"From centred. Back is negative."</small>
      </label>
    </div>
    if not @waiting.is_empty() { <p class="alert warning">{@waiting}</p> }
    if not @warning.is_empty() { <p class="alert warning">{@warning}</p> }
  </EntryDialog>
}

// There's nothing to warn of while what's entered would be refused.
fn warning_for(
  records: Records,
  span: Size,
  mark: Str,
  shift: Str,
  date: Date?,
  today: Date,
) -> Text {
  built = Project(proposal(records, span, mark, shift, date, today)) catch _ { return "" }
  words.erection_warning(records, built)
}
