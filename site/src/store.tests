// A tab that was frozen or in the browser's cache doesn't hear what another tab saves meanwhile.
import test_tabs { BrowserTab, css, open_tab, wait }
import ./page_tests/helpers/readings { joined }

with test_tabs

// Returns what was saved.
fn save_unheard(tab: BrowserTab, change: fn(BrowserTab)) -> Text? {
  other = open_tab("/", browser: "other")
  change(other)
  saved = other.stored(:unsent, "project")
  tab.store(:unsent, "project", saved, is_heard: false)
  saved
}

fn record_erection(tab: BrowserTab) {
  tab.click("Record as erected…")
  tab.click("Record for good")
}

fn survey_again(tab: BrowserTab) {
  tab.click("Piers")
  tab.click("Edit P4")
  tab.type("Back seat", "606")
  tab.click("Save")
}

test "a tab that's behind can't overwrite an erection or a survey, and catches up" {
  tab = open_tab("/")
  is_erection = each(true, false)
  saved = save_unheard(tab, other => if is_erection {
    record_erection(other)
  } else {
    survey_again(other)
  })

  if each(true, false) { tab.click("Pin") } else { record_erection(tab) }
  expect tab.stored(:unsent, "project") == saved
  expect tab.screen().contains("Another tab had changed the project")
  expect tab.count(css("dialog")) == 0
  expect tab.count(css(".bay.tone-erected")) == if is_erection { 4 } else { 3 }

  // It can now make a change. The new survey swaps G104 and G105.
  wait(1s)
  tab.click("Span P4–P5")
  tab.click("Pin")
  expect joined(tab, ".bay.tone-pinned .mark") == if is_erection { "G105" } else { "G104" }
}

test "a tab that's behind still asks before it replaces what another has saved" {
  tab = open_tab("/")
  saved = save_unheard(tab, other => record_erection(other))
  tab.click("New")
  expect tab.stored(:unsent, "project") == saved
  tab.click("Cancel")
  expect tab.count(css(".bay.tone-erected")) == 4
}

test "no change overwrites what can't be read, whether or not the tab has heard of it" {
  tab = open_tab("/")
  tab.store(:unsent, "project", "damaged", is_heard: each(true, false))
  wait(1s)
  match each(0..4) {
    0 => tab.click("Pin")
    1 => tab.click("Pin all suggestions")
    2 => record_erection(tab)
    else => survey_again(tab)
  }

  expect tab.stored(:unsent, "project") == "damaged"
}
