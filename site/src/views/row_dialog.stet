// The form for adding to any of the lists, or changing one of its rows.
import ../dialogs
import ../entry/row { Field, Row, row_of }
import ../entry/lists { EntryList }
import ../store
import ./entry_dialog { EntryDialog }

// `former` is the key of the row that's being changed, or none to add rows.
pub view RowDialog(list: EntryList, former: Text?) {
  var draft = if former is some(key) {
    list.rows(store.records).get(key) else Row {}
  } else {
    first_draft()
  }

  var problem: Text? = none
  var added: Text? = none

  fn save() {
    @added = none
    dialogs.enter(records => list.put(edit records, former, @draft, store.today())) catch refusal {
      @problem = refusal.reason
      return
    }

    if former is not none { return dialogs.close() }

    // The form stays open for the next row, which is likely to have the same type and date.
    (@problem, @added) = (none, @draft.text(list.key()))
    @draft = row_of([(:support, "pier"), (:kind, @draft.raw(:kind)), (:ready, @draft.raw(:ready))])
    Window.focus("field-{list.key().name}")
  }

  fn remove(key: Str) {
    dialogs.enter(records => list.remove(edit records, key, store.today())) catch refusal {
      @problem = refusal.reason
      return
    }

    dialogs.close()
  }

  <EntryDialog
    title={title(list, former)}
    accept={if former is none { "Add" } else { "Save" }}
    decline={if former is none { "Close" } else { "Cancel" }}
    problem={@problem}
    on.accept={save()}
    on.close={dialogs.close()}
  >
    <div class="pair">
      for field in form_fields(list) { <Input field={field} row={edit @draft}/> }
    </div>
    if former is none {
      <p class="success" role="status">
        if @added is some(name) { "Added {name}. Enter another, or close." }
      </p>
    }
    view extra() {
      if former is some(key) and list is not :spans {
        <button type="button" class="ghost danger" on.click={remove(key)}>"Remove"</button>
      }
    }
  </EntryDialog>
}

fn title(list: EntryList, former: Text?) -> Text {
  key = former else return "Add {list.plural}"
  if list is :spans { "Span ahead of {key}" } else { "Edit {list.singular} {key}" }
}

fn first_draft() -> Row {
  row_of([
    (:support, "pier"),
    (:kind, store.records.kinds.first()?.name else ""),
    (:ready, "{store.today()}"),
  ])
}

// An erection is recorded in a dialog of its own, which warns that it's for good.
fn form_fields(list: EntryList) -> List<Field> {
  list.fields().filter(field => field is not :from_pier | :erected | :erected_shift)
}

pub view Input(field: Field, edit row: Row) {
  <label class.whole-row={field is :chainage}>
    {field.label}
    if field is :kind | :support | :first_pier | :last_pier {
      <select
        aria-label={field.label}
        value={@row.raw(field)}
        on.change={@row.cells[field] = value}
      >
        for choice in choices(field) { <option value={choice}>{choice}</option> }
      </select>
    } else {
      <input
        id="field-{field.name}"
        type={if field is :date | :ready { "date" } else { "text" }}
        aria-label={field.label}
        autocomplete="off"
        value={@row.raw(field)}
        on.input={@row.cells[field] = value}
      />
    }
    if not field.hint.is_empty() { <small>{field.hint}</small> }
  </label>
}

fn choices(field: Field) -> List<Text> {
  match field {
    :kind => store.records.kinds.map(kind => kind.name)
    :support => ["pier", "abutment"]
    else => [""] + store.records.pier_names()
  }
}
