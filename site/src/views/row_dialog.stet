// The form for adding to any of the lists, or changing one of its rows.
import ../dialogs
import ../entry/row { Field, Row, row_of }
import ../entry/sheets { Sheet }
import ../store
import ./entry_dialog { EntryDialog }

// `former` is the key of the row that's being changed, or none to add rows.
pub view RowDialog(sheet: Sheet, former: Text?) {
  var draft = if former is some(key) {
    sheet.rows(store.records).get(key) else Row {}
  } else {
    first_draft()
  }

  var problem: Text? = none
  var added: Text? = none

  fn save() {
    @added = none
    dialogs.enter(records => sheet.put(edit records, former, @draft, store.today())) catch refusal {
      @problem = refusal.reason
      return
    }

    if former is not none { return dialogs.close() }

    // The form stays open for the next row, which is likely to have the same type and date.
    (@problem, @added) = (none, @draft.text(sheet.key()))
    @draft = row_of([(:support, "pier"), (:kind, @draft.raw(:kind)), (:ready, @draft.raw(:ready))])
    Window.focus("field-{sheet.key().name}")
  }

  fn remove(key: Str) {
    dialogs.enter(records => sheet.remove(edit records, key, store.today())) catch refusal {
      @problem = refusal.reason
      return
    }

    dialogs.close()
  }

  <EntryDialog
    title={title(sheet, former)}
    accept={if former is none { "Add" } else { "Save" }}
    decline={if former is none { "Close" } else { "Cancel" }}
    problem={@problem}
    on.accept={save()}
    on.close={dialogs.close()}
  >
    <div class="pair">
      for field in form_fields(sheet) { <Input field={field} row={edit @draft}/> }
    </div>
    if former is none {
      <p class="success" role="status">
        if @added is some(name) { "Added {name}. Enter another, or close." }
      </p>
    }
    view extra() {
      if former is some(key) and sheet is not :spans {
        <button type="button" class="ghost danger" on.click={remove(key)}>"Remove"</button>
      }
    }
  </EntryDialog>
}

fn title(sheet: Sheet, former: Text?) -> Text {
  key = former else return "Add {sheet.plural}"
  if sheet is :spans { "Span ahead of {key}" } else { "Edit {sheet.singular} {key}" }
}

fn first_draft() -> Row {
  row_of([
    (:support, "pier"),
    (:kind, store.records.kinds.first()?.name else ""),
    (:ready, "{store.today()}"),
  ])
}

// An erection is recorded in a dialog of its own, which warns that it's for good.
fn form_fields(sheet: Sheet) -> List<Field> {
  sheet.fields().filter(field => field is not :from_pier | :erected | :erected_shift)
}

pub view Input(field: Field, edit row: Row) {
  <label class.whole-row={field is :chainage}>
    {field.label}
    if field is :kind | :support | :first_pier | :last_pier {
      <select
        aria-label={field.label}
        value={@row.raw(field)}
        on.change={@row.cells[field] = value}
      >
        for choice in choices(field) { <option value={choice}>{choice}</option> }
      </select>
    } else {
      <input
        id="field-{field.name}"
        type={if field is :date | :ready { "date" } else { "text" }}
        aria-label={field.label}
        autocomplete="off"
        value={@row.raw(field)}
        on.input={@row.cells[field] = value}
      />
    }
    if not field.hint.is_empty() { <small>{field.hint}</small> }
  </label>
}

fn choices(field: Field) -> List<Text> {
  match field {
    :kind => store.records.kinds.map(kind => kind.name)
    :support => ["pier", "abutment"]
    else => [""] + store.records.pier_names()
  }
}
