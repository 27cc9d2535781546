// Turning the fan's lowest pressure up and down, and what the page then shows.
import test_tabs { BrowserTab, css, open_tab, wait }
import ./helpers {
  clock_and_fan, open_new_day, open_paused, repair, run_for, shown, skip_hours, stick, test_button,
}

with test_tabs

const slider = "Lowest pressure"
const held_up = "The lowest pressure is holding the fan up"
const advice = "Turn the lowest pressure down, so that the controller can go on trimming."

// The slider's own value, and the one that's shown beside it.
fn setting(tab: BrowserTab) -> List<Text> { [tab.value(slider)] + shown(tab, ".lowest") }

fn vote(tab: BrowserTab) -> Text { shown(tab, ".vote .outcome").join("") }

fn headline(tab: BrowserTab) -> Text { shown(tab, ".headline h2").join("") }

fn wasted(tab: BrowserTab) -> Text { shown(tab, ".figures dd")[2] }

test "the slider begins at 60 Pa, and goes up to 300 in tens" {
  tab = open_paused()
  expect setting(tab) == ["60", "60 Pa"]
  expect ["min", "max", "step"].map(name => tab.attribute(slider, name) else "")
    == ["60", "300", "10"]
  tab.type(slider, "300")
  expect setting(tab) == ["300", "300 Pa"] and tab.attribute(slider, "aria-valuetext") == "300 Pa"
}

test "the setting changes a vote's price at once, but not the pressure" {
  tab = open_paused()
  cost = ".suspects tbody tr:first-child strong"
  expect shown(tab, cost) == ["1,015 Wh"]
  tab.type(slider, "250")
  expect clock_and_fan(tab) == ["Day 1 11:00", "400 Pa"]
  expect headline(tab) == "Boardroom is driving the fan" and shown(tab, cost) == ["681 Wh"]
}

test "trimming stops on the setting, and goes on once that's turned down" {
  set_time_limit(120s)
  tab = open_paused()
  tab.type(slider, "250")
  tab.click("Exclude from the vote")
  run_for(tab, 37)
  expect clock_and_fan(tab) == ["Day 1 11:37", "252 Pa"]
  expect vote(tab) == "The pressure will fall by 2 Pa."
  expect headline(tab) == "The fan is easing down"
  run_for(tab, 1)
  expect clock_and_fan(tab) == ["Day 1 11:38", "250 Pa"]
  expect vote(tab) == "The fan is at its lowest pressure."
  expect shown(tab, ".headline > *") == [held_up, advice]
  run_for(tab, 22)
  expect clock_and_fan(tab) == ["Day 1 12:00", "250 Pa"] and wasted(tab) == "1,017 Wh"

  tab.type(slider, "200")
  expect headline(tab) == "The fan is easing down"
  run_for(tab, 1)
  expect clock_and_fan(tab) == ["Day 1 12:01", "246 Pa"]
  run_for(tab, 59)
  expect clock_and_fan(tab) == ["Day 1 13:00", "200 Pa"]
}

test "a high setting wastes energy on a sound floor, and a faulty room can still drive the fan" {
  tab = open_new_day()
  tab.type(slider, "200")
  skip_hours(tab, 1)
  expect clock_and_fan(tab) == ["Day 1 9:00", "200 Pa"]
  expect shown(tab, ".figures dd")[..3] == ["675 W", "sound floor 503 W", "127 Wh"]
  expect headline(tab) == held_up
  stick(tab, :boardroom, 25)
  skip_hours(tab, 1)
  expect clock_and_fan(tab) == ["Day 1 10:00", "400 Pa"]
  expect headline(tab) == "Boardroom is driving the fan"
}

test "a lower setting wastes little, and one that the fan never reaches wastes nothing" {
  (lowest, pressure, waste) = each((160, "160 Pa", "46 Wh"), (100, "133 Pa", "0 Wh"))
  tab = open_new_day()
  tab.type(slider, "{lowest}")
  skip_hours(tab, 1)
  expect clock_and_fan(tab) == ["Day 1 9:00", pressure] and wasted(tab) == waste
  expect headline(tab) == "Every room is comfortable"
}

test "a setting above the pressure holds it where it is, and doesn't raise it" {
  tab = open_new_day()
  tab.type(slider, "300")
  expect clock_and_fan(tab) == ["Day 1 8:00", "220 Pa"]
  skip_hours(tab, 1)
  expect clock_and_fan(tab) == ["Day 1 9:00", "220 Pa"]
  expect vote(tab) == "The fan is below its lowest pressure." and headline(tab) == held_up
  tab.type(slider, "220")
  expect vote(tab) == "The fan is at its lowest pressure."
}

test "the slider moves while the clock runs, during a test and during a mystery" {
  tab = open_tab("/")
  if each(false, true) { tab.click("Mystery fault") }
  tab.click(test_button(:sweep))
  wait(1.1s)
  tab.type(slider, "180")
  wait(1s)
  expect setting(tab) == ["180", "180 Pa"] and shown(tab, ".progress")[0].ends_with("6 min left.")
}

test "in a mystery the advice to turn the setting down follows the usual instructions" {
  tab = open_paused()
  for button in ["Mystery fault", "Pause"] { tab.click(button) }
  [instructions] = shown(tab, ".headline p") else panic("the headline should have one paragraph")
  tab.type(slider, "300")
  tab.type("Requests to ignore", "8")
  skip_hours(tab, 1)
  expect shown(tab, ".headline > *") == [held_up, "{instructions} {advice}"]
}

test "starting over, a mystery or a job puts the setting back to 60 Pa" {
  tab = open_paused()
  tab.type(slider, "250")
  start = each("Start over", "Mystery fault", "Service call")
  tab.click(start)
  if start == "Service call" { tab.click("Draw a job") }
  expect setting(tab) == ["60", "60 Pa"]
}

test "a job doesn't carry the setting, which works again once the report has closed" {
  set_time_limit(120s)
  setter = open_paused()
  setter.type(slider, "250")
  for button in ["Service call", "Set this floor as a job"] { setter.click(button) }
  expect setter.has_text(css("#job-note"), "A job doesn't carry the lowest pressure")
  link = "/?job=212941adcce8e08d10759fd7"
  expect setter.value("The job's link").ends_with(link)

  tab = open_tab(link)
  expect setting(tab) == ["60", "60 Pa"] and tab.is_disabled(slider)
  repair(tab, :boardroom, "Free the damper")
  for button in ["Skip an hour", "Sign off"] { tab.click(button) }
  expect shown(tab, ".clock, .report h2") == ["Day 1 12:00", "Passed"]
  expect shown(tab, ".report li").has("405 Wh wasted since 10:30.")

  tab.click("Back to the floor")
  expect setting(tab) == ["60", "60 Pa"] and tab.is_enabled(slider)
  tab.type("Requests to ignore", "8")
  expect vote(tab) == "The pressure will fall by 4 Pa."
  tab.type(slider, "250")
  expect setting(tab) == ["250", "250 Pa"] and vote(tab) == "The fan is below its lowest pressure."
}
