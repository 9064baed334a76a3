// The frame round each of the lists.
import browser
import icons { Icon }
import ../dialogs
import ../entry/lists { EntryList }
import ../entry/spreadsheet
import ../store

pub view ListPanel(list: EntryList, title: Str, about: Str, children: view()) {
  <section class="panel" aria-label={title}>
    <header>
      <hgroup><h2>{title}</h2><p>{about}</p></hgroup>
      <div class="row">
        if list is not :kinds | :runs {
          <button on.click={download(list)}><Icon name={icons.download}/>"Export"</button>
          <button on.click={dialogs.open(:importing(list))}>
            <Icon name={icons.upload}/>"Import…"
          </button>
        }
        if list is not :spans {
          <button class="primary" on.click={dialogs.open(:adding(list))}>
            <Icon name={icons.plus}/>
            "Add {list.plural}"
          </button>
        }
      </div>
    </header>
    <div class="contents">children()</div>
  </section>
}

fn download(list: EntryList) {
  Files.download(File([spreadsheet.write(list, store.records)], "{list.plural}.csv"))
}

// `name` is what the row is called, and `row_key` is its key in the list.
pub view EditButton(list: EntryList, row_key: Str, name: Str) {
  <button
    class="ghost icon small"
    aria-label="Edit {name}"
    on.click={dialogs.open(:editing(list, row_key))}
  >
    <Icon name={icons.pencil}/>
  </button>
}
