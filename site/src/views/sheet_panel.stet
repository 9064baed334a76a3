// The frame round each of the lists.
import browser
import icons { Icon }
import ../dialogs
import ../entry/sheets { Sheet }
import ../entry/spreadsheet
import ../store

pub view SheetPanel(sheet: Sheet, title: Str, about: Str, children: view()) {
  <section class="panel" aria-label={title}>
    <header>
      <hgroup><h2>{title}</h2><p>{about}</p></hgroup>
      <div class="row">
        if sheet is not :kinds | :runs {
          <button on.click={download(sheet)}><Icon name={icons.download}/>"Export"</button>
          <button on.click={dialogs.open(:importing(sheet))}>
            <Icon name={icons.upload}/>"Import…"
          </button>
        }
        if sheet is not :spans {
          <button class="primary" on.click={dialogs.open(:adding(sheet))}>
            <Icon name={icons.plus}/>
            "Add {sheet.plural}"
          </button>
        }
      </div>
    </header>
    <div class="contents">children()</div>
  </section>
}

fn download(sheet: Sheet) {
  Files.download(File([spreadsheet.write(sheet, store.records)], "{sheet.plural}.csv"))
}

// `name` is what the row is called, and `row_key` is its key in the sheet.
pub view EditButton(sheet: Sheet, row_key: Str, name: Str) {
  <button
    class="ghost icon small"
    aria-label="Edit {name}"
    on.click={dialogs.open(:editing(sheet, row_key))}
  >
    <Icon name={icons.pencil}/>
  </button>
}
