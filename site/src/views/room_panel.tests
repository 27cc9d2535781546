import test_tabs { css }
import ../helpers { open_paused, shown, skip_hours, tile }

with test_tabs

test "the panel shows the chosen room" {
  tab = open_paused()
  expect shown(tab, ".room-panel dd")
    == ["73 L/s", "wants 340", "100%", "minimum 25%", "3", "counted"]
  tab.click(tile(:library))
  expect shown(tab, ".room-panel > header > *") == ["Library", "22.0 °C · Comfortable"]
  expect shown(tab, ".room-panel dd")
    == ["70 L/s", "wants 71", "37%", "minimum 15%", "0", "counted"]
}

test "an excluded room still shows its discomfort, and still gets air" {
  tab = open_paused()
  tab.click("Exclude from the vote")
  skip_hours(tab, 1)

  // Sixty trims of 4 Pa take 400 Pa to 160.
  expect shown(tab, ".fan .reading") == ["160 Pa"]
  expect tab.texts(tile(:boardroom, ".no-vote")) == ["No vote"]
  expect tab.has_text(tile(:boardroom, ".temperature"), "Hot")
  expect tab.has_text(css(".room-panel .comfort"), "Hot")
  expect shown(tab, ".room-panel dd")
    == ["43 L/s", "wants 340", "100%", "minimum 25%", "3", "not counted"]
}

test "the switch belongs to the room, and can be turned off again" {
  tab = open_paused()
  tab.click("Exclude from the vote")
  tab.click(tile(:legal))
  expect not tab.is_checked("Exclude from the vote")
  tab.click(tile(:boardroom))
  tab.click("Exclude from the vote")
  skip_hours(tab, 1)
  expect shown(tab, ".fan .reading") == ["400 Pa"] and shown(tab, ".no-vote") == []
}

test "each fault can be added, adjusted and repaired" {
  (button, slider, setting, label, mark) = each(
    ("Stick the damper", "Stuck opening", "60", "Stuck 60% open", "stuck"),
    ("Crush the duct", "Crush", "45", "Crushed by 45%", "crushed"),
    ("Add a heater", "Heater power", "1250", "Heating at 1,250 W", "heater"),
  )
  tab = open_paused()
  tab.click(tile(:sales))
  tab.click(button)
  tab.type(slider, setting)

  // A second press leaves the setting alone.
  tab.click(button)
  expect shown(tab, ".severity label") == [label]
  expect tab.attribute(tile(:sales, ".fault"), "data-fault") == mark
  tab.click("Repair")
  expect tab.count(tile(:sales, ".fault")) == 0 and tab.count(tile(:boardroom, ".fault")) == 1
}
