// A finger that scrolls the page from a slider, and one that drags its knob.
import test_tabs { BrowserTab, css }
import ./helpers { link_to, open_with, shown }
import ./rules/jobs { job_a }

with test_tabs

const ignored = "Requests to ignore"

// Puts a finger on a slider, some share of the way along, and moves it by so many pixels.
fn swipe(tab: BrowserTab, slider: Str, share: F64, right: F64, down: F64) {
  box = tab.bounding_box(slider)
  (x, y) = (8.0 + share * (box.width - 16.0), box.height / 2.0)
  tab.finger_down(slider, x, y)
  tab.finger_move(slider, x + right, y + down)
  tab.finger_up()
}

test "a swipe up from the middle of Requests to ignore scrolls, and leaves a call's vote alone" {
  tab = open_with(:touch, 402, link_to(job_a()))
  tab.hover(ignored)
  top = tab.bounding_box(ignored).y
  swipe(tab, ignored, 0.5, 0.0, -150.0)
  expect tab.bounding_box(ignored).y < top - 50.0
  expect shown(tab, ".tally") == ["3 requests, ignoring 1"] and tab.value(ignored) == "1"
  tab.click("Sign off")
  expect shown(tab, ".report li").last() == "No test, repair or change of setting."
}

test "such a swipe leaves the lowest pressure and a fault's slider alone" {
  (slider, value) = each(("Lowest pressure", "60"), ("Stuck opening", "25"))
  tab = open_with(:touch, 402, "/")
  before = tab.screen()
  swipe(tab, slider, 0.5, 0.0, -150.0)
  expect tab.value(slider) == value and tab.screen() == before
}

test "a finger drags the knob of Requests to ignore to its right end" {
  tab = open_with(:touch, 402, "/")
  swipe(tab, ignored, 1.0 / 8.0, tab.bounding_box(ignored).width * 7.0 / 8.0, 0.0)
  expect shown(tab, ".tally") == ["3 requests, ignoring 8"] and tab.value(ignored) == "8"
}
