import test_tabs { BrowserTab, css }
import ../helpers { open_new_day, open_paused, opening_session, shown, skip_hours, stick, tile }

with test_tabs

const first_row = ".suspects tbody tr:first-child > *"
const names = ".suspects tbody button"

test "the faulty room is first, with its requests, its discomfort and its cost" {
  tab = open_paused()
  cost = "{costs.of_vote(opening_session().floor, :boardroom).with_commas()} Wh"
  expect shown(tab, first_row) == ["1. Boardroom", "90", "100%", "27.2° Hot", cost]
  tab.click("Exclude from the vote")
  expect shown(tab, first_row) == ["1. Boardroom No vote", "90", "100%", "27.2° Hot", cost]
}

test "a milder fault ranks second, at a cost of its own, and its row chooses the room" {
  tab = open_paused()
  tab.click(tile(:library))
  tab.click("Add a heater")
  tab.click(tile(:legal))
  skip_hours(tab, 1)
  expect shown(tab, names)[..2] == ["1. Boardroom", "2. Library"]

  var session = opening_session()
  session.set_fault(:library, :heater(2500))
  session.run(60)
  cost = costs.of_vote(session.floor, :library)
  expect cost > 300 and shown(tab, ".suspects strong")[1] == "{cost} Wh"
  tab.click("2. Library")
  expect shown(tab, ".room-panel h2") == ["Library"]
}

test "a quiet room is listed for as long as it's excluded" {
  tab = open_paused()
  expect shown(tab, names).size == 6
  tab.click(tile(:print_room))
  tab.click("Exclude from the vote")
  expect shown(tab, names)[6..] == ["12. Print room"]
}

test "two rooms that only outvote the ignored number together each cost what excluding it saves" {
  tab = open_paused()
  tab.click(tile(:sales))
  tab.click("Stick the damper")
  tab.type("Requests to ignore", "3")
  skip_hours(tab, 1)
  expect shown(tab, ".headline h2") == ["Boardroom and Sales are driving the fan"]

  var voting = opening_session()
  voting.set_fault(:sales, :stuck(25))
  voting.set_ignored(3)
  voting.run(60)
  var excluded = copy voting
  excluded.set_excluded(:sales, true)
  voting.run(120)
  excluded.run(120)
  saved = costs.watt_hours(voting.wasted_watt_minutes - excluded.wasted_watt_minutes)
  expect saved > 500 and shown(tab, ".suspects strong")[..2] == [words.energy(saved); 2]
}

fn price_of(tab: BrowserTab, title: Str) -> Text {
  row = shown(tab, names).find_where(name => name.ends_with(title)) else panic("it isn't listed")
  shown(tab, ".suspects strong")[row]
}

test "a sound room that helps a faulty one to win the vote costs less than the faulty one" {
  tab = open_new_day()
  tab.type("Requests to ignore", "2")
  for button in [tile(:accounts), "Add a heater", "Skip an hour"] { tab.click(button) }
  expect ["Accounts", "Classroom", "Reception", "Boardroom"].map(title => price_of(tab, title))
    == ["128 Wh", "58 Wh", "0 Wh", "0 Wh"]
}

test "beside a room that holds the fan at its highest, only a faulty room's vote costs anything" {
  tab = open_paused()
  expect shown(tab, ".suspects strong") == ["1,015 Wh", "0 Wh", "0 Wh", "0 Wh", "0 Wh", "0 Wh"]
  for button in [tile(:support), "Crush the duct", "Skip an hour"] { tab.click(button) }
  expect ["Boardroom", "Support"].map(title => price_of(tab, title)) == ["986 Wh", "986 Wh"]
}

test "a cold room is listed at its true rank, until it's comfortable again" {
  tab = open_new_day()
  stick(tab, :print_room, 100)
  skip_hours(tab, 3)
  expect shown(tab, ".headline h2") == ["Print room is uncomfortable"]
  expect shown(tab, names) == [
    "1. Classroom",
    "2. Boardroom",
    "3. Accounts",
    "4. Support",
    "5. Reception",
    "6. Director",
    "12. Print room",
  ]
  expect shown(tab, ".suspects tbody tr:last-child > *")
    == ["12. Print room", "0", "20%", "20.3° Cold", "0 Wh"]

  tab.click("Repair")
  expect shown(tab, names).has("12. Print room")
  skip_hours(tab, 1)
  expect shown(tab, names).size == 6 and not tab.has_text(css(".suspects tbody"), "Print room")
}
