// Nothing in the suspects' table, the room's panel, the vote or a service call is cut off, from 320
// pixels up.
import test_tabs { BrowserTab, css }
import ./helpers {
  open_job, open_new_day, open_paused, shown, skip_hours, stick, tile, widths_that_fail,
}
import ./rules/jobs { two_faults_one_excluded }
import ./rules/places { Place }

with test_tabs

// A panel's border and padding, less half a pixel for rounding.
const inset = 16.5

// Whether some parts of a panel are within its padding, with nothing spilling out of them.
fn fits(tab: BrowserTab, panel: Str, parts: Str) -> Bool {
  frame = tab.bounding_box(css(panel))
  target = css("{panel} :is({parts})")
  boxes = tab.bounding_boxes(target).filter(box => box.width > 0.0)
  not boxes.is_empty()
    and boxes.all(
      box => frame.x + inset <= box.x and box.x + box.width <= frame.x + frame.width - inset
    )
    and not tab.overflows_horizontally(target)
}

fn table_fits(tab: BrowserTab) -> Bool { fits(tab, ".suspects", "table, th, td") }

fn controls_fit(tab: BrowserTab) -> Bool { fits(tab, ".room-panel", "button, input, label, dl") }

test "a small phone shows the whole of a warm room's row, with or without its vote" {
  tab = open_paused()
  tab.resize(each(320, 360), 800)
  stick(tab, :support, 30)
  skip_hours(tab, 1)
  row = ".suspects tbody tr:nth-child(2) > *"
  expect shown(tab, row) == ["2. Support", "90", "25.5° Warm", "1,012 Wh"]
  expect table_fits(tab)
  tab.click("Exclude from the vote")
  expect shown(tab, row) == ["2. Support No vote", "90", "25.5° Warm", "1,012 Wh"]
  expect table_fits(tab) and not tab.overflows_horizontally(css("html"))
}

test "a small phone keeps the test buttons within the room's panel" {
  tab = open_paused()
  tab.resize(320, 800)
  expect controls_fit(tab)
}

test "the widest rows fit at every width" {
  set_time_limit(180s)
  tab = open_paused()
  for (place, opening) in [(Place.boardroom, 30), (Place.support, 30), (Place.print_room, 100)] {
    stick(tab, place, opening)
  }

  skip_hours(tab, 2)
  for place in [Place.boardroom, Place.print_room] {
    tab.click(tile(place))
    tab.click("Exclude from the vote")
  }

  expect shown(tab, ".suspects tbody tr:is(:first-child, :last-child)") == [
    "1. Boardroom No vote 90 100% 25.8° Warm 1,178 Wh",
    "12. Print room No vote 0 20% 18.1° Cold 0 Wh",
  ]
  expect widths_that_fail(tab, () => table_fits(tab)) == []
}

test "the room's controls fit at every width, with long prices or a wrong guess" {
  set_time_limit(180s)
  tab = open_paused()
  if each(false, true) {
    tab.click("Mystery fault")
    tab.click("Pause")
    tab.click(tile(:print_room))
    tab.click("Crushed duct")
    expect shown(tab, ".miss") == ["No crushed duct in Print room."]
  } else {
    // The fan is about to climb again, so a test that silences the room saves a lot.
    tab.click("Exclude from the vote")
    skip_hours(tab, 2)
    tab.click("Exclude from the vote")
    expect shown(tab, ".price") == ["saves 122 Wh", "costs 0 Wh", "saves 100 Wh", "costs 12 Wh"]
  }

  expect widths_that_fail(tab, () => controls_fit(tab)) == []
}

fn vote_fits(tab: BrowserTab) -> Bool {
  fits(tab, ".vote", "p, label, input, .name")
    and tab.bounding_box("Lowest pressure").width >= 170.0
}

test "the vote's sliders fit at every width, with room for each step" {
  set_time_limit(180s)
  tab = open_new_day()
  tab.type("Lowest pressure", "300")
  skip_hours(tab, 1)
  expect shown(tab, ".headline h2") == ["The lowest pressure is holding the fan up"]
  expect widths_that_fail(tab, () => {
    vote_fits(tab) and not tab.overflows_horizontally(css("html, .headline h2"))
  }) == []
}

test "the lowest pressure's slider stays in its place as it's moved" {
  tab = open_new_day()
  tab.resize(each(320, 1440), 2400)
  place = tab.bounding_box("Lowest pressure")
  for lowest in ["100", "220", "300"] {
    tab.type("Lowest pressure", lowest)
    expect tab.bounding_box("Lowest pressure") == place
  }
}

test "a call's controls fit at every width, during a repair and after it" {
  set_time_limit(720s)
  tab = open_job(two_faults_one_excluded())
  tab.click(tile(:print_room))
  tab.click("Replace the duct")
  tab.click("Pause")
  if each(false, true) { skip_hours(tab, 1) }
  expect widths_that_fail(tab, () => {
    fits(tab, ".room-panel", "button, input, label, dl, .news p")
      and fits(tab, ".call-bar", "p, button")
      and table_fits(tab)
      and vote_fits(tab)
      and not tab.overflows_horizontally(css("html"))
  }) == []
}

fn dialog_fits(tab: BrowserTab, width: Int) -> Bool {
  frame = tab.bounding_box(css("dialog"))
  0.0 <= frame.x
    and frame.x + frame.width <= F64(width)
    and fits(tab, "dialog", "h2, p, li, button, textarea")
}

test "a job's link, the guide and a report fit their dialogs" {
  width = each(320, 360, 480, 1280)
  tab = open_job(two_faults_one_excluded())
  tab.resize(width, 700)
  tab.click("Sign off")
  expect dialog_fits(tab, width)
  for button in ["Back to the floor", "Service call", "Set this floor as a job", "Copy link"] {
    tab.click(button)
  }

  expect dialog_fits(tab, width)
  for key in ["escape", "?"] { tab.press(key) }
  expect dialog_fits(tab, width)
}
