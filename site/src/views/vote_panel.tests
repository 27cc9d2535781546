import test_tabs { css, wait }
import ../helpers { open_paused, shown, skip_hours, tile }
import ../rules/places { Place }

with test_tabs

test "three requests raise the pressure when two are ignored, but not when three are" {
  tab = open_paused()
  expect shown(tab, ".vote p") == ["3 requests, ignoring 1", "The fan is at its highest pressure."]
  tab.type("Requests to ignore", "3")
  expect shown(tab, ".vote p") == ["3 requests, ignoring 3", "The pressure will fall by 4 Pa."]
  tab.click("Run")
  wait(2.6s)
  expect shown(tab, ".fan .reading") == ["380 Pa"]
  tab.type("Requests to ignore", "2")
  expect shown(tab, ".vote p") == ["3 requests, ignoring 2", "The pressure will rise by 5 Pa."]
  expect tab.count(css(".token.ignored")) == 2 and tab.count(css(".token.heard")) == 1
  wait(0.5s)
  expect shown(tab, ".fan .reading") == ["385 Pa"]
}

test "an excluded room's requests aren't in the tally" {
  tab = open_paused()
  tab.click("Exclude from the vote")
  expect shown(tab, ".tally") == ["0 requests, ignoring 1"]
  expect tab.count(css(".token.ignored, .token.heard")) == 0
}

test "with every room excluded, the fan falls to its lowest however much they ask" {
  set_time_limit(120s)
  tab = open_paused()
  for place in Place.all {
    tab.click(tile(place))
    tab.click("Exclude from the vote")
  }

  tab.type("Requests to ignore", "0")
  skip_hours(tab, 2)
  expect tab.count(css(".request")) > 12 and shown(tab, ".fan .reading") == ["60 Pa"]
  expect shown(tab, ".vote p") == ["0 requests, ignoring 0", "The fan is at its lowest pressure."]
}
