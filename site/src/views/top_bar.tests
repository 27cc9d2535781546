// From 320 pixels up, the top bar's buttons fit, and stay put whatever the clock does.
import test_tabs { BoundingBox, BrowserTab, css }
import ../helpers { Device, link_to, open_paused, open_with, shown, tile, widths_that_fail }
import ../rules/jobs { stuck_boardroom }

with test_tabs

fn buttons(tab: BrowserTab) -> List<BoundingBox> {
  tab.bounding_boxes(css(".console > header button"))
}

fn middle(box: BoundingBox) -> (F64, F64) { (box.x + box.width / 2.0, box.y + box.height / 2.0) }

test "after Pause, a tap where Skip an hour was goes on with the call" {
  tab = open_with(:touch, 402, link_to(stuck_boardroom()))
  for target in [tile(:boardroom), "Free the damper"] { tab.tap(target) }
  tab.scroll_by(css(".room-panel"), 0.0, -5000.0)
  (running, skip) = (buttons(tab).map(middle), middle(tab.bounding_box("Skip an hour")))

  // A button that's tapped shrinks about its middle for a moment.
  tab.tap("Pause")
  paused = buttons(tab).map(middle)
  expect running.size == 8 and paused.size == 8
  for i, (x, y) in running {
    expect paused[i].0.is_near(x, 0.01) and paused[i].1.is_near(y, 0.01)
  }

  tab.finger_down(css("html"), skip.0, skip.1)
  tab.finger_up()
  expect shown(tab, ".clock, .finished") == ["Day 1 11:30", "Work finished"]
}

test "pausing moves no button at the widths where a row is nearly full" {
  device = each(Device.all)
  tab = open_with(device, 402, "/")
  widths: List<Int> = if device == :touch { [320, 396, 411, 516, 845, 1335] } else { [374, 385] }
  for width in widths {
    tab.resize(width, 800)
    running = buttons(tab)
    tab.press("p")
    expect tab.is_visible("Run") and buttons(tab) == running
    tab.press("p")
  }
}

test "a small phone keeps the ways to begin again on one row" {
  tab = open_paused()
  tab.resize(each(320, 375), 800)
  boxes = tab.bounding_boxes(css(".starts button"))
  expect boxes.size == 4 and boxes.all(box => box.y == boxes[0].y)
  expect not tab.overflows_horizontally(css("html, .starts button"))
}

test "the top bar's buttons are in the same places at every width, whatever the clock is doing" {
  set_time_limit(360s)
  tab = open_with(each(Device.all), 320, "/")
  tab.press_in("Start over", "enter")
  expect shown(tab, ".clock, .pause") == ["Day 1 8:00", "Pause"]
  var places = List<List<BoundingBox>>()
  expect widths_that_fail(tab, () => {
    places.push(buttons(tab))
    not tab.overflows_horizontally(css("html, .pause"))
  }) == []

  // Everything in the bar that can change does, and the day and the hour each gain a digit.
  tab.press_in("Fast", "enter")
  tab.press("p")
  for _ in 0..92 { tab.press("h") }
  expect shown(tab, ".clock, .pause") == ["Day 10 10:00", "Run"]
  expect widths_that_fail(tab, () => {
    buttons(tab) == places.remove(0) and not tab.overflows_horizontally(css("html, .clock, .pause"))
  }) == []
}
