import test_tabs { css, wait }
import ../helpers { let_run, open_paused, opening_session, shown, skip_hours, test_button, tile }

with test_tabs

test "each test shows its own price, for the chosen room" {
  tab = open_paused()
  tab.click(tile(:legal))
  floor = opening_session().floor
  expect DamperTest.all.map(test => costs.of_test(floor, test, :legal)) == [-2, 5, 4, 121]
  expect shown(tab, ".price") == ["saves 2 Wh", "costs 5 Wh", "costs 4 Wh", "costs 121 Wh"]
}

test "a sweep starts the clock, and draws a flat line for a stuck damper" {
  tab = open_paused()
  expect shown(tab, ".finding strong") == ["Not tested yet."]
  tab.click(test_button(:sweep))
  wait(0.6s)
  expect shown(tab, ".progress") == ["Testing Boardroom: 9 min left."]
  expect tab.is_disabled(test_button(:close)) and shown(tab, ".price") == ["saves 8 Wh"]
  wait(4.5s)
  expect tab.is_enabled(test_button(:close))
  expect shown(tab, ".finding strong") == ["The damper is stuck."]

  // A blade at 25% lets 23% of the air through, which is 0.638 of the way down from 100% to 10%.
  expect tab.attribute(css(".measured"), "points")
    == [117, 132, 162, 192, 222, 252, 282, 312, 342].map(x => "{x},80.2").join(" ")
}

test "a test stays with its room when another is chosen" {
  tab = open_paused()
  tab.click(test_button(:open))
  tab.click(tile(:legal))
  skip_hours(tab, 1)
  expect shown(tab, ".finding strong") == ["Not tested yet."]
  tab.click(tile(:boardroom))
  expect shown(tab, ".finding strong") == ["Too little air."]
  tab.click("Repair")
  expect shown(tab, ".finding strong") == ["Not tested yet."]
}

test "Open all tests every room, and gives each its own finding" {
  tab = open_paused()
  tab.click(test_button(:open_all))
  expect shown(tab, ".progress") == ["Testing every room: 5 min left."]
  let_run(tab, 5)
  expect shown(tab, ".clock, .finding strong") == ["Day 1 11:05", "Too little air."]
  tab.click(tile(:legal))
  expect shown(tab, ".finding strong") == ["Normal so far."]
}

test "closing an excluded room's damper stops at its minimum" {
  tab = open_paused()
  tab.click(tile(:sales))
  tab.click("Exclude from the vote")
  tab.click(test_button(:close))
  wait(1.1s)
  expect tab.texts(tile(:sales, ".command")) == ["20%"]
}

test "a sound room's readings lie on the line" {
  tab = open_paused()
  tab.click("Repair")
  tab.click(test_button(:sweep))
  skip_hours(tab, 1)
  line = tab.attribute(css(".response .reference"), "points") else ""
  measured = tab.attribute(css(".measured"), "points") else ""
  expect measured.words().list().count(point => line.words().list().has(point)) == 9
  expect shown(tab, ".finding strong") == ["Damper and duct are sound."]
}
