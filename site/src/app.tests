import test_tabs { css, open_tab }
import ./desk { Screen }

with test_tabs

test "the page opens on the sample" {
  tab = open_tab("/")
  expect tab.texts(css("h1")) == ["Qingshui River Viaduct (sample)"]
}

test "every screen fits a phone" {
  tab = open_tab("/")
  tab.resize(360, 740)
  for screen in Screen.all {
    tab.click(css("[role=tab]", text: screen.label))
    expect not tab.overflows_horizontally(css("html"))
  }
}

test "nothing that's clicked or typed at random makes the page panic" {
  set_time_limit(10m)
  tab = open_tab("/")
  simulate(only: [], () => tab.run_random_steps(40))
}
