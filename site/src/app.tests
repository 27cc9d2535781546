import test_tabs { css, open_tab, wait }
import ./helpers { open_paused, shown }

with test_tabs

test "the clock runs at two minutes a second, or ten when it's fast" {
  tab = open_tab("/")
  wait(2.1s)
  expect shown(tab, ".clock") == ["Day 1 11:04"]
  tab.click("Fast")
  wait(1s)
  expect shown(tab, ".clock") == ["Day 1 11:14"]
}

test "a paused clock moves only by a skip" {
  tab = open_paused()
  wait(5s)
  tab.click("Skip an hour")
  wait(5s)
  expect shown(tab, ".clock") == ["Day 1 12:00"]
  tab.click("Run")
  wait(1.1s)
  expect shown(tab, ".clock") == ["Day 1 12:02"]
}

test "the clock waits while the tab is hidden" {
  tab = open_tab("/")
  tab.hide()
  wait(10s)
  tab.show()
  expect shown(tab, ".clock") == ["Day 1 11:00"]
}

test "the keys do what the guide says" {
  tab = open_tab("/")
  for key in ["p", "x", "h"] { tab.press(key) }
  wait(2s)
  expect shown(tab, ".clock") == ["Day 1 12:00"] and shown(tab, ".fan .reading") == ["160 Pa"]
  tab.press("?")
  expect tab.is_visible("Trim and respond")
  tab.click("Got it")
  expect not tab.is_visible("Trim and respond")
}

test "clicking at random never breaks the page" {
  set_time_limit(120s)
  tab = open_tab("/")
  tab.run_random_steps(80)
  expect tab.count(css(".room")) == 12
}

test "the page fits a phone, a tablet and a laptop" {
  tab = open_paused()
  for width in [360, 800, 1120, 1440] {
    tab.resize(width, 800)
    expect not tab.overflows_horizontally(css("html"))
  }
}
