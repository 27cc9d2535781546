// The keyboard never loses its place.
import test_tabs { BrowserTab, css, wait }
import ./helpers { clock_and_fan, open_job, open_paused, shown, test_button, tile }
import ./rules/jobs { stuck_boardroom }

with test_tabs

fn has_focus_within(tab: BrowserTab, selector: Str) -> Bool {
  tab.count(css("{selector} :focus")) == 1
}

fn is_unavailable(tab: BrowserTab, target: Str) -> Bool {
  tab.attribute(target, "aria-disabled") == "true"
}

test "a test's button keeps the focus, and can't be pressed again until the test ends" {
  sweep = test_button(:sweep)
  tab = open_paused()
  tab.focus(sweep)
  tab.press("enter")
  wait(0.1s)
  for minute in 0..10 {
    expect tab.is_focused(sweep) and is_unavailable(tab, sweep)
    if minute == 2 { tab.press("enter") }
    expect shown(tab, ".progress") == ["Testing Boardroom: {10 - minute} min left."]
    wait(0.5s)
  }

  expect shown(tab, ".clock") == ["Day 1 11:10"]
  expect shown(tab, ".finding strong") == ["The damper is stuck."]
  expect tab.is_focused(sweep) and not is_unavailable(tab, sweep)
}

test "a press during a test doesn't start the clock, or count as another test" {
  close = test_button(:close)
  tab = open_paused()
  tab.click("Mystery fault")
  tab.click(test_button(:sweep))
  tab.click("Pause")
  tab.focus(close)
  for key in ["enter", "space"] { tab.press(key) }
  expect tab.is_focused(close) and is_unavailable(tab, close) and tab.is_visible("Run")
  expect shown(tab, ".progress") == ["Testing Reception: 10 min left."]
  tab.click("Give up")
  expect shown(tab, ".debrief dd")[2] == "1"
}

test "a repair leaves the focus in the room's panel, where a second press changes nothing" {
  tab = open_paused()
  tab.focus("Repair")
  tab.press(each("enter", "space"))
  repaired = (tab.screen(), tab.bounding_box(css(".room-panel")))
  for key in ["enter", "space"] { tab.press(key) }
  wait(1s)
  expect has_focus_within(tab, ".room-panel") and shown(tab, ".room-panel h2") == ["Boardroom"]
  expect tab.count(tile(:boardroom, ".fault")) == 0 and not tab.is_checked("Exclude from the vote")
  expect tab.count(css(".under-way")) == 0
  expect (tab.screen(), tab.bounding_box(css(".room-panel"))) == repaired
}

test "a wrong guess's button keeps the focus, and counts once" {
  tab = open_paused()
  tab.click("Mystery fault")
  tab.click(css(".suspects tbody tr:nth-child(2) button"))
  tab.focus("Heater")
  for _ in 0..2 { tab.press("enter") }
  expect tab.is_focused("Heater") and is_unavailable(tab, "Heater")
  expect not is_unavailable(tab, "Crushed duct")
  tab.click("Give up")
  expect shown(tab, ".debrief dd")[1] == "1"
}

test "the keys move the lowest pressure, which keeps the focus and lets the shortcuts through" {
  tab = open_paused()
  tab.focus("Lowest pressure")
  for (key, lowest) in [("left", 60), ("right", 70), ("end", 300), ("right", 300), ("left", 290)] {
    tab.press(key)
    expect shown(tab, ".lowest") == ["{lowest} Pa"]
  }

  for key in ["x", "h"] { tab.press(key) }
  expect clock_and_fan(tab) == ["Day 1 12:00", "290 Pa"]
  expect tab.is_focused("Lowest pressure")
}

test "in a call the lowest pressure keeps the focus, and no key or pointer moves it" {
  slider = "Lowest pressure"
  tab = open_job(stuck_boardroom())
  tab.focus(slider)
  for key in ["right", "up", "end"] {
    tab.press(key)
    expect tab.is_focused(slider) and is_unavailable(tab, slider)
    expect tab.value(slider) == "60" and shown(tab, ".lowest") == ["60 Pa"]
  }

  tab.point_at(slider, 8.0, 8.0)
  tab.pointer_down()
  tab.point_at(slider, tab.bounding_box(slider).width / 2.0, 8.0)
  expect tab.value(slider) == "60"
  tab.pointer_up()
  expect tab.value(slider) == "60" and shown(tab, ".lowest") == ["60 Pa"]
}

test "a call's repair button keeps the focus, during its work and after it" {
  tab = open_job(stuck_boardroom())
  tab.press_in("Free the damper", "enter")
  wait(1.1s)
  tab.press("enter")
  expect tab.is_focused("Free the damper") and is_unavailable(tab, "Free the damper")
  expect is_unavailable(tab, "Sign off")
  tab.press("h")
  expect tab.is_focused("Free the damper") and not is_unavailable(tab, "Free the damper")
  expect shown(tab, ".repairs [role=status]") == ["Work finished"]
}

test "a key or a click that was meant for the page doesn't close a report that opens by itself" {
  tab = open_job(stuck_boardroom())
  tab.focus("Skip an hour")
  for _ in 0..5 { tab.press("enter") }
  for key in ["space", "x", "h", "p"] { tab.press(key) }
  tab.point_at(css("dialog"), -20.0, 20.0)
  tab.pointer_down()
  tab.pointer_up()
  expect shown(tab, ".report h2") == ["Not passed"] and tab.downloads().is_empty()
  tab.press("escape")
  expect tab.is_focused(css("#fault-heading")) and shown(tab, ".clock") == ["Day 1 14:30"]
}

test "a report that opens over another dialog gives the focus back to it" {
  tab = open_job(stuck_boardroom())
  for key in ["h", "h", "h", "p"] { tab.press(key) }
  tab.click("Fast")
  tab.click("Service call")
  wait(7s)
  expect tab.is_focused(css(".report h2"))
  tab.press("escape")
  expect tab.count(css(".report")) == 0 and has_focus_within(tab, "dialog")
  tab.press("escape")
  expect tab.count(css("dialog")) == 0 and has_focus_within(tab, "body")
}

// In the mystery the faulty room is chosen, so one of the three guesses is right.
type Screen = opening | mystery | debrief | jobs | call | report

fn open_on(screen: Screen) -> BrowserTab {
  if screen is :call | :report {
    tab = open_job(stuck_boardroom())
    if screen == :report { tab.click("Sign off") }
    return tab
  }

  tab = open_paused()
  if screen == :opening { return tab }
  if screen == :jobs {
    for button in ["Service call", "Set this floor as a job"] { tab.click(button) }
    return tab
  }

  tab.click("Mystery fault")
  tab.click("Pause")
  tab.click(css(".suspects tbody tr:first-child button"))
  if screen == :debrief { tab.click("Give up") }
  tab
}

fn labels(tab: BrowserTab, buttons: Str) -> List<Text> {
  shown(tab, buttons).filter(label => not label.is_blank())
}

test "no button leaves the keyboard without a focus, even once its dialog has closed" {
  set_time_limit(180s)
  screen = each(Screen.all)
  buttons = if screen is :debrief | :jobs | :report { "dialog button" } else { "button" }
  var lost = List<Text>()
  for i in 0..labels(open_on(screen), buttons).size {
    tab = open_on(screen)
    label = labels(tab, buttons)[i]
    tab.focus(css(buttons, text: label))
    tab.press("enter")
    if tab.count(css("dialog")) > 0 { tab.press("escape") }
    if not has_focus_within(tab, "body") { lost.push(label) }
    tab.close()
  }

  expect lost == []
}

test "the focus stays in the suspects' panel when its row leaves the list" {
  tab = open_paused()
  tab.click(tile(:print_room))
  tab.press("x")
  tab.focus("12. Print room")
  tab.press("x")
  expect not tab.is_visible("12. Print room") and has_focus_within(tab, ".suspects")
}
