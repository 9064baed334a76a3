// A tab that was frozen or in the browser's cache doesn't hear what another tab saves meanwhile.
import test_tabs { BrowserTab, css, open_tab, wait }
import ./page_tests/helpers/actions { edit_row, pin, record_as_planned }
import ./page_tests/helpers/readings { joined }

with test_tabs

// Returns what was saved.
fn save_unheard(tab: BrowserTab, change: fn(BrowserTab)) -> Text? {
  other = open_tab("/", browser: "other")
  change(other)
  saved = other.stored(:unsent, "project")
  tab.store(:unsent, "project", saved, is_heard: false)
  saved
}

fn survey_again(tab: BrowserTab) { edit_row(tab, "Piers", "P4", "Back seat", "606") }

test "a tab that's behind can't overwrite an erection or a survey, and catches up" {
  tab = open_tab("/")
  is_erection = each(true, false)
  saved = save_unheard(tab, other => if is_erection {
    record_as_planned(other, "P3–P4")
  } else {
    survey_again(other)
  })

  if each(true, false) { tab.click("Pin") } else { record_as_planned(tab, "P3–P4") }
  expect tab.stored(:unsent, "project") == saved
  expect tab.screen().contains("Another tab had changed the project")
  expect tab.count(css("dialog")) == 0
  expect tab.count(css(".bay.tone-erected")) == if is_erection { 4 } else { 3 }

  // It can now make a change. The new survey swaps G104 and G105.
  wait(1s)
  pin(tab, "P4–P5")
  expect joined(tab, ".bay.tone-pinned .mark") == if is_erection { "G105" } else { "G104" }
}

test "a tab that's behind still asks before it replaces what another has saved" {
  tab = open_tab("/")
  saved = save_unheard(tab, other => record_as_planned(other, "P3–P4"))
  tab.click("New")
  expect tab.stored(:unsent, "project") == saved
  tab.click("Cancel")
  expect tab.count(css(".bay.tone-erected")) == 4
}

type Change = pin | pin_all | record | survey

test "no change overwrites what can't be read, whether or not the tab has heard of it" {
  tab = open_tab("/")
  tab.store(:unsent, "project", "damaged", is_heard: each(true, false))
  wait(1s)
  match each(Change.all) {
    :pin => tab.click("Pin")
    :pin_all => tab.click("Pin all suggestions")
    :record => record_as_planned(tab, "P3–P4")
    :survey => survey_again(tab)
  }

  expect tab.stored(:unsent, "project") == "damaged"
}
