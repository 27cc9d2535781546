import test_tabs { BrowserTab, css, wait }
import ../helpers { open_paused, shown, test_button }

with test_tabs

fn choose_top_suspect(tab: BrowserTab) { tab.click(css(".suspects tbody tr:first-child button")) }

// Sweeps the chosen room, and returns the cause that the finding points to.
fn sweep(tab: BrowserTab) -> Str {
  tab.click(test_button(:sweep))
  wait(5.1s)
  match shown(tab, ".finding strong")[0] {
    "The damper is stuck." => "Stuck damper"
    "The duct is crushed." => "Crushed duct"
    else => "Heater"
  }
}

test "the ranking and a sweep solve a mystery of each kind, and the plan gives nothing away" {
  set_time_limit(120s)
  tab = open_paused()
  tab.click("Mystery fault")
  var causes = Set<Text>()
  while causes.size < 3 {
    choose_top_suspect(tab)
    room = tab.attribute(css(".room[aria-pressed=true]"), "data-room") else ""
    blade = tab.attribute(css("[data-outlet={room}] .blade"), "transform")
    expect blade == "rotate(90)" and tab.count(css(".fault, .severity")) == 0

    cause = sweep(tab)
    causes.add(cause)
    tab.click(cause)
    expect shown(tab, ".debrief h2") == ["Found and repaired"]
    expect shown(tab, ".debrief strong")[0]
      .starts_with("{Place.from_name(room)?.title else "?"} had ")
    tab.click("Another mystery")
  }
}

test "the debrief counts only this mystery's time, mistakes and tests" {
  tab = open_paused()
  tab.click(test_button(:open_all))
  tab.click("Mystery fault")
  choose_top_suspect(tab)
  price =
    shown(tab, "[data-damper-test=sweep] .price")[0].replace("saves ", "-").replace("costs ", "")
  cause = sweep(tab)
  mistake = if cause == "Heater" { "Crushed duct" } else { "Heater" }
  tab.click(mistake)
  expect tab.is_disabled(mistake)
  expect shown(tab, ".miss") == ["No {mistake.lower_ascii()} in {shown(tab, ".room-panel h2")[0]}."]
  tab.click(cause)
  wait(3s)
  expect shown(tab, ".debrief dd") == ["10", "1", "1", price]
  tab.click("Back to the floor")
  expect shown(tab, ".clock") == ["Day 1 10:40"] and tab.count(css(".fault")) == 0
}

test "solving a mystery clears its room's name, as a repair does" {
  tab = open_paused()
  tab.click("Mystery fault")
  choose_top_suspect(tab)
  cause = sweep(tab)
  expect shown(tab, ".headline h2") == ["{shown(tab, ".room-panel h2")[0]} is driving the fan"]
  tab.click(cause)
  tab.click("Back to the floor")
  expect shown(tab, ".headline h2") == ["The fan is easing down"]
}

test "giving up shows the fault, and leaves it to be repaired" {
  tab = open_paused()
  tab.click("Mystery fault")
  tab.click("Give up")
  expect shown(tab, ".debrief h2") == ["Here's what it was"]
  tab.press("escape")
  expect tab.count(css(".room[aria-pressed=true] .fault")) == 1 and tab.is_visible("Repair")
}

test "starting over drops the mystery, the running test and the settings" {
  tab = open_paused()
  tab.click("Mystery fault")
  tab.click("Exclude from the vote")
  tab.type("Requests to ignore", "5")
  tab.click(test_button(:sweep))
  tab.click("Start over")
  expect shown(tab, ".clock") == ["Day 1 8:00"] and tab.value("Requests to ignore") == "1"
  expect tab.count(css(".no-vote, .under-way, .fault")) == 0 and tab.is_visible("Break this room")
}
