import test_tabs { BrowserTab, css, wait }
import ../helpers {
  open_new_day, open_paused, opening_session, run_for, shown, skip_hours, stick, tile,
}

with test_tabs

test "the headline follows a fault from its vote to its repair" {
  tab = open_paused()
  expect shown(tab, ".headline h2") == ["Boardroom is driving the fan"]
  tab.click("Exclude from the vote")
  expect shown(tab, ".headline h2") == ["The fan is easing down"]
  skip_hours(tab, 1)
  expect shown(tab, ".headline h2") == ["Boardroom is uncomfortable"]
  tab.click("Repair")
  tab.click("Exclude from the vote")
  skip_hours(tab, 2)
  expect shown(tab, ".headline h2") == ["Every room is comfortable"]
}

test "the advice invites a fault on a sound floor, and says when the fan doesn't show one" {
  tab = open_new_day()
  expect shown(tab, ".headline p") == ["Choose a room and break it, and watch what the fan does."]
  stick(tab, :print_room, 100)
  skip_hours(tab, 3)
  expect shown(tab, ".headline p, .fan .reading")
    == ["The pressure isn't unusually high, so the fan alone wouldn't tell you.", "153 Pa"]
}

test "the figures give the fan's power, its waste and where its air goes" {
  session = opening_session()
  wasted = (F64(session.wasted_watt_minutes) / 60.0).to_fixed(0)

  // The filter takes 102 Pa, and 1.414 * (400 + 102) / 0.6 is 1,183. Ten joints at about 365 Pa
  // leak 9.6 L/s each.
  expect shown(open_paused(), ".figures dd") == [
    "1,183 W",
    "sound floor {session.twin.air.fan_watts()} W",
    "{wasted} Wh",
    "against a sound floor",
    "1,414 L/s",
    "rooms 1,318 + leaks 96",
  ]
}

test "a floor that uses less than its twin has saved energy" {
  tab = open_paused()
  expect shown(tab, ".figures dt")[1] == "Wasted so far"
  tab.click("Start over")
  tab.type("Requests to ignore", "8")
  skip_hours(tab, 1)
  expect shown(tab, ".figures dt")[1] == "Saved so far"
}

test "the headline doesn't say that the fan is easing when this minute's vote will raise it" {
  tab = open_paused()
  tab.click("Repair")
  tab.click("Run")
  wait(6.1s)
  tab.click(tile(:legal))
  tab.click("Crush the duct")
  wait(2.5s)
  expect shown(tab, ".vote .outcome") == ["The pressure will rise by 10 Pa."]
  expect shown(tab, ".headline h2") == ["Legal is driving the fan"]
}

test "a repair clears the room's name at once, and its record stays" {
  tab = open_paused()
  lane = css("[data-lane=boardroom] .spell:last-child")
  charted = tab.attribute(lane, "d")
  tab.click("Repair")
  expect shown(tab, ".headline h2") == ["The fan is easing down"]
  expect shown(tab, ".fan .reading") == ["400 Pa"]
  expect shown(tab, ".tally") == ["1 request, ignoring 1"]
  expect shown(tab, ".suspects tr:first-child :is(.link, .asked, .feels)")
    == ["1. Boardroom", "90", "27.2° Hot"]
  expect charted != "" and tab.attribute(lane, "d") == charted

  tab.click("Run")
  wait(0.1s)
  for minute in 1..=10 {
    wait(0.5s)
    expect shown(tab, ".clock") == ["Day 1 11:{minute.zero_pad(2)}"]
    expect shown(tab, ".headline h2") == ["The fan is easing down"]
  }

  expect shown(tab, ".fan .reading") == ["360 Pa"]
}

test "easing a fault isn't a repair, and nor is changing its kind" {
  tab = open_paused()
  tab.type("Stuck opening", "100")
  expect shown(tab, ".tally") == ["1 request, ignoring 1"]
  expect shown(tab, ".headline h2") == ["Boardroom is driving the fan"]
  tab.click("Add a heater")
  expect shown(tab, ".tally") == ["1 request, ignoring 1"]
  expect shown(tab, ".headline h2") == ["Boardroom is driving the fan"]
}

test "a repaired room is named while it still helps to win the vote" {
  tab = open_paused()
  stick(tab, :support, 30)
  skip_hours(tab, 1)
  tab.click(tile(:boardroom))
  tab.click("Repair")
  expect shown(tab, ".tally") == ["4 requests, ignoring 1"]
  expect shown(tab, ".headline h2") == ["Boardroom and Support are driving the fan"]
  tab.click("Run")
  wait(5.6s)
  expect shown(tab, ".clock") == ["Day 1 12:11"]
  expect shown(tab, ".headline h2") == ["Support is driving the fan"]
}

// A new day, paused at 8:00, with a heater that only just drives the fan.
fn with_mild_heater() -> BrowserTab {
  tab = open_new_day()
  for button in [tile(:support), "Add a heater"] { tab.click(button) }
  tab.type("Heater power", "1000")
  tab
}

test "a mild fault's headline holds steady while the pressure hunts" {
  set_time_limit(120s)
  tab = with_mild_heater()
  tab.click("Run")
  wait(0.1s)
  for minute in 1..=66 {
    wait(0.5s)
    expect shown(tab, ".clock, .headline h2") == [
      "Day 1 {words.time_of_day(minute)}",
      if minute < 45 { "Every room is comfortable" } else { "Support is driving the fan" },
    ]
  }
}

test "a mild fault's room stops being named as soon as it's excluded or repaired" {
  tab = with_mild_heater()
  for button in ["Skip an hour", each("Exclude from the vote", "Repair")] { tab.click(button) }
  expect shown(tab, ".headline h2, .fan .reading") == ["The fan is easing down", "179 Pa"]
  run_for(tab, 1)
  expect shown(tab, ".headline h2, .fan .reading") == ["Every room is comfortable", "175 Pa"]
}
