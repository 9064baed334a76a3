// Which dialog is open, and the saving of what's entered in one.
import widgets/toasts
import ./desk
import ./entry/lists { EntryList }
import ./notices { warn }
import ./rules/edits
import ./rules/project { Refusal }
import ./rules/records { Records }
import ./store
import ./words

pub type Dialog =
  | adding(EntryList)
  | editing(EntryList, key: Text)
  | importing(EntryList)
  | recording(span: Size)
  | delaying(span: Size)

var latest: Dialog? = none
var opened_after = 0

// A dialog closes if another tab changes the project, since what it shows may no longer be so.
pub live current: Dialog? = if @opened_after == store.outside_changes { @latest } else { none }

// Otherwise a dialog that was closed in that way might seem to have saved what was in it.
task tell_of_closing {
  restart on store.outside_changes

  if @latest is not none and @current is none {
    @latest = none
    toasts.show(store.overtaken, kind: :error)
  }
}

pub fn open(dialog: Dialog) {
  desk.drop_trial()
  (@latest, @opened_after) = (dialog, store.outside_changes)
}

pub fn close() { @latest = none }

// Saves new facts, and says so if they cost any spans or pins.
pub fn enter(make_change: fn(edit Records) fails Refusal) fails Refusal {
  before = copy store.records
  var unpinned = List<Text>()
  store.change(records => {
    make_change(edit records)
    unpinned = edits.remove_broken_pins(edit records)
  })

  lost = edits.lost_spans(before, store.records)
  if not lost.is_empty() {
    warn("Removed {words.listed(lost)}, with any date, intended girder and pin.")
  }

  if not unpinned.is_empty() {
    warn("Unpinned {words.listed(unpinned)}, as the girder can no longer go there.")
  }
}
