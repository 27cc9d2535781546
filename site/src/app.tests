import test_tabs { BrowserTab, css, open_tab, wait }
import ./helpers { clock_and_fan, open_job, open_paused, shown, skip_hours, test_button, tile }
import ./rules/jobs { stuck_boardroom, two_faults_one_excluded }
import ./rules/places { Place }

with test_tabs

test "README.md's example runs as shown, however long the reader takes over each step" {
  set_time_limit(120s)
  reading_time = each(0s, 1.3s, 15s)
  tab = open_tab("/")
  wait(reading_time)
  expect shown(tab, ".headline h2, .fan .reading") == ["Boardroom is driving the fan", "400 Pa"]
  expect shown(tab, ".suspects tr:first-child :is(.link, .asked)") == ["1. Boardroom", "90"]
  for button in ["1. Boardroom", test_button(:sweep)] { tab.click(button) }
  wait(5.1s + reading_time)
  expect shown(tab, ".finding strong") == ["The damper is stuck."]

  tab.click("Repair")
  expect shown(tab, ".headline h2") == ["The fan is easing down"]
  wait(reading_time)
  skip_hours(tab, 2)
  expect numbers_in(shown(tab, ".fan .reading")[0])[0] < 180
  expect shown(tab, ".headline h2") == ["Every room is comfortable"]
}

test "the clock runs at two minutes a second, or ten when it's fast" {
  tab = open_tab("/")
  wait(2.1s)
  expect shown(tab, ".clock") == ["Day 1 11:04"]
  tab.click("Fast")
  wait(1s)
  expect shown(tab, ".clock") == ["Day 1 11:14"]
}

test "a paused clock moves only by a skip" {
  tab = open_paused()
  wait(5s)
  skip_hours(tab, 1)
  wait(5s)
  expect shown(tab, ".clock") == ["Day 1 12:00"]
  tab.click("Run")
  wait(1.1s)
  expect shown(tab, ".clock") == ["Day 1 12:02"]
}

test "the night is skipped, and the floor, its waste and its chart go on into the next day" {
  tab = open_paused()
  skip_hours(tab, 7)
  expect clock_and_fan(tab) == ["Day 2 8:00", "400 Pa"]
  expect tab.texts(tile(:boardroom, ".temperature")) == ["24.9° Warm"]
  expect shown(tab, ".figures dt")[1] == "Wasted so far"
  expect shown(tab, ".figures dd")[2] == "4,873 Wh"
  expect shown(tab, ".hour") == ["14:00", "15:00", "16:00", "17:00", "8:00"]
}

test "starting over or a mystery runs the clock, a job waits, and each keeps the speed" {
  tab = open_tab("/")
  for button in ["Fast", "Start over"] { tab.click(button) }
  wait(1.1s)
  expect shown(tab, ".clock") == ["Day 1 8:10"]

  for button in ["Pause", "Mystery fault"] { tab.click(button) }
  wait(1.1s)
  expect shown(tab, ".clock") == ["Day 1 10:40"]

  for button in ["Service call", "Draw a job"] { tab.click(button) }
  wait(1.1s)
  expect shown(tab, ".clock") == ["Day 1 10:30"]
  tab.click("Run")
  wait(1.1s)
  expect shown(tab, ".clock, .segmented [aria-pressed=true]") == ["Day 1 10:40", "Fast"]
}

test "the clock waits while the tab is hidden" {
  tab = open_tab("/")
  tab.hide()
  wait(10s)
  tab.show()
  expect shown(tab, ".clock") == ["Day 1 11:00"]
}

test "the keys do what the guide says" {
  tab = open_tab("/")
  for key in ["p", "x", "h"] { tab.press(key) }
  wait(2s)
  expect shown(tab, ".clock") == ["Day 1 12:00"] and shown(tab, ".fan .reading") == ["160 Pa"]
  tab.press("?")
  expect tab.is_visible("Trim and respond")
  tab.click("Got it")
  expect not tab.is_visible("Trim and respond")
}

test "the guide explains service calls, with the deadline and the six conditions" {
  tab = open_paused()
  tab.click("How it works")
  expect shown(tab, "dialog h2") == ["Trim and respond", "Service calls"]
  expect tab.is_visible("Sign off by 14:30.") and tab.count(css("dialog ol li")) == 6
}

test "the guide mentions the lowest pressure, and that it pauses a call" {
  tab = open_paused()
  tab.click("How it works")
  expect tab.has_text(css("dialog"), "Trimming ends at the lowest pressure, which begins at 60 Pa.")
  expect tab.has_text(css("dialog"), "Opening this guide pauses a call's clock")
}

fn read_guide(tab: BrowserTab, time: Duration) {
  if each(false, true) { tab.press("?") } else { tab.click("How it works") }
  wait(time)
  tab.click("Got it")
}

test "opening the guide during a call pauses the clock, until the trainee starts it again" {
  tab = open_job(stuck_boardroom())
  tab.click(test_button(:sweep))
  read_guide(tab, 1m)
  wait(5s)
  expect shown(tab, ".clock, .progress") == ["Day 1 10:30", "Testing Reception: 10 min left."]
  tab.click("Run")
  wait(1.1s)
  expect shown(tab, ".clock, .progress") == ["Day 1 10:32", "Testing Reception: 8 min left."]
}

test "the guide doesn't start a call's clock that was paused" {
  tab = open_job(stuck_boardroom())
  read_guide(tab, 2s)
  wait(2s)
  expect shown(tab, ".clock") == ["Day 1 10:30"] and tab.is_visible("Run")
}

test "outside a call the clock runs behind the guide, in a mystery too" {
  tab = open_tab("/")
  is_mystery = each(false, true)
  if is_mystery { tab.click("Mystery fault") }
  read_guide(tab, 2.1s)
  expect shown(tab, ".clock") == [if is_mystery { "Day 1 10:34" } else { "Day 1 11:04" }]
  expect tab.is_visible("Pause")
}

fn numbers_in(text: Str) -> List<Int> {
  text.replace(",", "").replace("%", "").words().list().filter_map(word => word.to_int())
}

// Checks the air's balance and the minimum openings, by nothing but what's on the screen.
fn check_readings(tab: BrowserTab) {
  [fan, rooms, leaks] = numbers_in(shown(tab, ".figures dd")[4..].join(" "))
    else panic("the balance should have three figures")
  expect (fan - rooms - leaks).abs() <= 1 and leaks > 0
  expect numbers_in(shown(tab, ".fan text")[1]) == [fan]

  // Each of the twelve rooms is rounded by itself.
  expect (shown(tab, ".supply").sum(text => numbers_in(text)[0]) - rooms).abs() <= 6
  openings = numbers_in(shown(tab, ".command").join(" "))
  expect Place.all.all(place => openings[Int(place)] >= place.minimum)
}

// The page opens at the fan's highest pressure, where a rise wouldn't show. So this starts over.
test "while the clock is stopped, no control moves the pressure or unbalances the air" {
  set_time_limit(120s)
  tab = open_tab("/")
  tab.click("Start over")
  for control in [
    "Pause",
    "Stick the damper",
    "Exclude from the vote",
    "Crush the duct",
    "Add a heater",
    "Repair",
    "Exclude from the vote",
    "Fast",
    tile(:sales),
    test_button(:open_all),
    "Pause",
  ] {
    tab.click(control)
    expect shown(tab, ".fan .reading") == ["220 Pa"]
    check_readings(tab)
  }

  tab.type("Requests to ignore", "0")
  expect shown(tab, ".fan .reading") == ["220 Pa"]
}

test "clicking at random never breaks the page" {
  set_time_limit(120s)
  tab = open_tab("/")
  tab.run_random_steps(80)
  expect tab.count(css(".room")) == 12
  check_readings(tab)
}

test "clicking at random in a service call never shows a fault while it lasts" {
  set_time_limit(120s)
  tab = open_job(two_faults_one_excluded())
  always(
    () => tab.count(css(".call-bar")) == 0 or tab.count(css(".fault, .finding, .severity")) == 0,
    () => tab.run_random_steps(40),
  )
  check_readings(tab)
}

test "the page fits a phone, a tablet and a laptop" {
  tab = open_paused()
  for width in [360, 800, 1120, 1440] {
    tab.resize(width, 800)
    expect not tab.overflows_horizontally(css("html"))
  }
}
