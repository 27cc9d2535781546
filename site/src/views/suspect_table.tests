import test_tabs { css }
import ../helpers { open_paused, opening_session, shown, tile }

with test_tabs

test "the faulty room is listed with its requests, its discomfort and its cost" {
  tab = open_paused()
  cost = costs.of_vote(opening_session().floor, :boardroom, []).with_commas()
  expect shown(tab, ".suspects tbody tr > *") == ["1. Boardroom", "90", "27.2° Hot", "{cost} Wh"]
  tab.click("Exclude from the vote")
  expect shown(tab, ".suspects tbody tr > *")
    == ["1. Boardroom No vote", "90", "27.2° Hot", "{cost} Wh"]
}

test "a milder fault ranks second, and its row chooses the room" {
  tab = open_paused()
  tab.click(tile(:accounts))
  tab.click("Add a heater")
  tab.click(tile(:legal))
  tab.click("Skip an hour")
  expect shown(tab, ".suspects tbody button") == ["1. Boardroom", "2. Accounts"]
  tab.click("2. Accounts")
  expect shown(tab, ".room-panel h2") == ["Accounts"]
}

test "a repaired room leaves the list, unless it's still excluded" {
  tab = open_paused()
  tab.click("Repair")
  tab.click("Skip an hour")
  expect tab.is_visible("No room has asked for pressure lately.")
  tab.click("Exclude from the vote")
  expect shown(tab, ".suspects tbody button") == ["1. Boardroom"]
}
