// The keyboard never loses its place.
import test_tabs { BrowserTab, css, wait }
import ./helpers { open_paused, shown, tile }

with test_tabs

fn has_focus_within(tab: BrowserTab, selector: Str) -> Bool {
  tab.count(css("{selector} :focus")) == 1
}

fn is_unavailable(tab: BrowserTab, target: Str) -> Bool {
  tab.attribute(target, "aria-disabled") == "true"
}

test "a test's button keeps the focus, and can't be pressed again until the test ends" {
  sweep = css("[data-movement=sweep]")
  tab = open_paused()
  tab.focus(sweep)
  tab.press("enter")
  wait(0.1s)
  for minute in 0..10 {
    expect tab.is_focused(sweep) and is_unavailable(tab, sweep)
    if minute == 2 { tab.press("enter") }
    expect shown(tab, ".progress") == ["Testing Boardroom: {10 - minute} min left."]
    wait(0.5s)
  }

  expect shown(tab, ".clock") == ["Day 1 11:10"]
  expect shown(tab, ".finding strong") == ["The damper is stuck."]
  expect tab.is_focused(sweep) and not is_unavailable(tab, sweep)
}

test "a press during a test doesn't start the clock, or count as another test" {
  close = css("[data-movement=close]")
  tab = open_paused()
  tab.click("Mystery fault")
  tab.click(css("[data-movement=sweep]"))
  tab.click("Pause")
  tab.focus(close)
  for key in ["enter", "space"] { tab.press(key) }
  expect tab.is_focused(close) and is_unavailable(tab, close) and tab.is_visible("Run")
  expect shown(tab, ".progress") == ["Testing Reception: 10 min left."]
  tab.click("Give up")
  expect shown(tab, ".debrief dd")[2] == "1"
}

test "a repair leaves the focus in the room's panel, where a second press changes nothing" {
  tab = open_paused()
  tab.focus("Repair")
  tab.press(each("enter", "space"))
  repaired = (tab.screen(), tab.bounding_box(css(".room-panel")))
  for key in ["enter", "space"] { tab.press(key) }
  wait(1s)
  expect has_focus_within(tab, ".room-panel") and shown(tab, ".room-panel h2") == ["Boardroom"]
  expect tab.count(tile(:boardroom, ".fault")) == 0 and not tab.is_checked("Exclude from the vote")
  expect tab.count(css(".under-way")) == 0
  expect (tab.screen(), tab.bounding_box(css(".room-panel"))) == repaired
}

test "a wrong call's button keeps the focus, and counts once" {
  tab = open_paused()
  tab.click("Mystery fault")
  tab.click(css(".suspects tbody tr:nth-child(2) button"))
  tab.focus("Heater")
  for _ in 0..2 { tab.press("enter") }
  expect tab.is_focused("Heater") and is_unavailable(tab, "Heater")
  expect not is_unavailable(tab, "Crushed duct")
  tab.click("Give up")
  expect shown(tab, ".debrief dd")[1] == "1"
}

// In the mystery the faulty room is chosen, so one of the three calls is right.
type Screen = opening | mystery | debrief

fn open_on(screen: Screen) -> BrowserTab {
  tab = open_paused()
  if screen == :opening { return tab }
  tab.click("Mystery fault")
  tab.click("Pause")
  tab.click(css(".suspects tbody tr:first-child button"))
  if screen == :debrief { tab.click("Give up") }
  tab
}

fn labels(tab: BrowserTab, buttons: Str) -> List<Text> {
  shown(tab, buttons).filter(label => not label.is_blank())
}

test "no button leaves the keyboard without a focus, even once its dialog has closed" {
  set_time_limit(180s)
  var lost = List<Text>()
  for screen in Screen.all {
    buttons = if screen == :debrief { "dialog button" } else { "button" }
    for i in 0..labels(open_on(screen), buttons).size {
      tab = open_on(screen)
      label = labels(tab, buttons)[i]
      tab.focus(css(buttons, text: label))
      tab.press("enter")
      if tab.count(css("dialog")) > 0 { tab.press("escape") }
      if not has_focus_within(tab, "body") { lost.push(label) }
      tab.close()
    }
  }

  expect lost == []
}

test "the focus stays in the suspects' panel when its row leaves the list" {
  tab = open_paused()
  tab.click(tile(:print_room))
  tab.press("x")
  tab.focus("12. Print room")
  tab.press("x")
  expect not tab.is_visible("12. Print room") and has_focus_within(tab, ".suspects")
}
