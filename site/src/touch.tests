// A finger that scrolls the page from a slider, and one that drags its knob.
import test_tabs { BrowserTab, css }
import ./helpers { link_to, open_with, shown }
import ./rules/jobs { stuck_boardroom }

with test_tabs

const ignored = "Requests to ignore"

// Puts a finger on a slider, some share of the way along, and moves it by so many pixels.
fn swipe(tab: BrowserTab, slider: Str, share: F64, right: F64, down: F64) {
  box = tab.bounding_box(slider)
  (x, y) = (8.0 + share * (box.width - 16.0), box.height / 2.0)
  tab.finger_down(slider, x, y)
  tab.finger_move(slider, x + right, y + down)
  tab.finger_up()
}

test "a swipe up from the middle of Requests to ignore scrolls, and leaves a call's vote alone" {
  tab = open_with(:touch, 402, link_to(stuck_boardroom()))
  tab.hover(ignored)
  top = tab.bounding_box(ignored).y
  swipe(tab, ignored, 0.5, 0.0, -150.0)
  expect tab.bounding_box(ignored).y < top - 50.0
  expect shown(tab, ".tally") == ["3 requests, ignoring 1"] and tab.value(ignored) == "1"
  tab.click("Sign off")
  expect shown(tab, ".report li").last() == "No test, repair or change of setting."
}

test "such a swipe leaves the lowest pressure and a fault's slider alone" {
  (slider, value) = each(("Lowest pressure", "60"), ("Stuck opening", "25"))
  tab = open_with(:touch, 402, "/")
  before = tab.screen()
  swipe(tab, slider, 0.5, 0.0, -150.0)
  expect tab.value(slider) == value and tab.screen() == before
}

test "a finger drags the knob of Requests to ignore to its right end" {
  tab = open_with(:touch, 402, "/")
  swipe(tab, ignored, 1.0 / 8.0, tab.bounding_box(ignored).width * 7.0 / 8.0, 0.0)
  expect shown(tab, ".tally") == ["3 requests, ignoring 8"] and tab.value(ignored) == "8"
}

// Every slider, with the button that brings it out in Boardroom's panel.
const sliders: List<(Text, Text)> = [
  ("Requests to ignore", "Stick the damper"),
  ("Lowest pressure", "Stick the damper"),
  ("Stuck opening", "Stick the damper"),
  ("Crush", "Crush the duct"),
  ("Heater power", "Add a heater"),
]

type Which = Int where 0 <= it <= 4
type Percent = Int where 0 <= it <= 100
type Pixels = Int where -120 <= it <= 120

// Where on a slider a finger lands, and the turns that it takes from there.
data Gesture { slider: Which, along: Percent, across: Percent, turns: List<(Pixels, Pixels)> }
  where turns.size <= 2

test "no gesture both scrolls the page and changes a slider" (gesture: Gesture) {
  set_time_limit(120s)
  (slider, button) = sliders[gesture.slider]
  tab = open_with(:touch, 402, "/")
  tab.click(button)
  expect tab.count(css("[type=range]")) == 3

  // The slider is brought to the middle of the screen, so that the finger has room.
  tab.hover(slider)
  tab.scroll_by(slider, 0.0, tab.bounding_box(slider).y - 400.0)
  (box, value, screen) = (tab.bounding_box(slider), tab.value(slider), tab.screen())

  // Its box has round corners, which a finger would miss.
  x = 4.0 + F64(gesture.along) / 100.0 * (box.width - 8.0)
  y = 4.0 + F64(gesture.across) / 100.0 * (box.height - 8.0)
  tab.finger_down(slider, x, y)
  for (right, down) in gesture.turns {
    tab.finger_move(slider, (x + F64(right)).clamp(-box.x, 401.0 - box.x), y + F64(down))
  }

  tab.finger_move(slider, x, y - 120.0)
  tab.finger_up()

  // A change of setting can move the slider by a line of text, and a scroll moves it further.
  has_scrolled = (tab.bounding_box(slider).y - box.y).abs() > 40.0
  expect has_scrolled or not gesture.turns.is_empty()
  expect not has_scrolled or (tab.value(slider) == value and tab.screen() == screen)
}

test "after a swipe, each slider still follows the keys, the mouse and a finger that goes sideways" {
  set_time_limit(120s)
  (slider, button) = each(sliders)
  tab = open_with(:touch, 402, "/")
  tab.click(button)
  [least, most] =
    ["min", "max"].map(name => tab.attribute(slider, name) else "") else panic("there are two ends")
  width = tab.bounding_box(slider).width

  swipe(tab, slider, 0.5, 0.0, -100.0)
  tab.press_in(slider, "end")
  expect tab.value(slider) == most

  swipe(tab, slider, 0.5, 0.0, -100.0)
  tab.point_at(slider, 4.0, 12.0)
  tab.pointer_down()
  tab.pointer_up()
  expect tab.value(slider) == least

  // A finger seldom keeps level, and the slider follows it before it's lifted.
  tab.finger_down(slider, 8.0, 12.0)
  tab.finger_move(slider, width, 60.0)
  expect tab.value(slider) == most
  tab.finger_up()
  expect tab.value(slider) == most
}
