import test_tabs { BrowserTab, css, open_tab, wait }
import ../helpers {
  clock_and_fan, let_run, open_job, repair, run_for, shown, skip_hours, test_button, tile,
}
import ../rules/jobs { Job, stuck_boardroom }

with test_tabs

test "halfway through a repair, the right one and a wrong one show the same figures" {
  tab = open_job(stuck_boardroom())
  tab.click(tile(:boardroom))
  tab.click(each("Free the damper", "Replace the duct"))
  let_run(tab, 15)
  expect clock_and_fan(tab) == ["Day 1 10:45", "344 Pa"]
  expect shown(tab, ".room-panel .value") == ["67 L/s", "25%", "0"]
  expect shown(tab, ".suspects tbody tr:first-child :is(button, strong)")
    == ["1. Boardroom", "1,015 Wh"]
  expect shown(tab, ".repair-progress") == ["Working in Boardroom: 15 min left."]
  expect not tab.is_visible("Work finished")
}

test "during a repair no test shows a price, and drawing a job warns that it abandons the call" {
  tab = open_tab("/?job=212941adcce8e08d10759fd7")
  expect tab.count(css(".price")) == 4
  for button in ["Free the damper", "Pause"] { tab.click(button) }
  expect shown(tab, ".clock, .repair-progress, .progress")
    == ["Day 1 10:30", "Working in Reception: 30 min left.", "Tests have to wait for the repair."]
  expect tab.count(css(".price")) == 0
  tab.click("Service call")
  expect tab.has_text(css("dialog"), "This abandons the call that you're on.")
}

test "tests, other repairs and Sign off do nothing during a repair or a test" {
  tab = open_job(stuck_boardroom())
  tab.click(each("Free the damper", test_button(:sweep)))
  let_run(tab, 2)
  tab.click(tile(each(Place.reception, Place.boardroom)))
  before = tab.screen()
  for button in ["Free the damper", "Remove a heater", test_button(:close), "Sign off"] {
    expect tab.is_disabled(button)
    tab.press_in(button, "enter")
    expect tab.screen() == before
  }
}

test "a finished repair says only that, and clears the room's readings, needless or not" {
  tab = open_job(stuck_boardroom())
  tab.click(tile(:boardroom))
  tab.click(test_button(:open))
  let_run(tab, 5)
  expect tab.count(css(".response circle")) == 1
  repair(tab, :boardroom, each(Kind.all.map(words.repair)))
  expect shown(tab, ".repairs p") == ["Each takes 30 minutes.", "Work finished"]
  expect tab.count(css(".response circle, .under-way")) == 0
  tab.click(test_button(:open))
  expect not tab.is_visible("Work finished")
}

test "a repair that's dropped at 14:30 isn't called finished, and one that ends just then is" {
  minute = each(0, 1)
  tab = open_job(stuck_boardroom())
  skip_hours(tab, 3)
  run_for(tab, 30 + minute)
  for button in [tile(:boardroom), "Free the damper", "Skip an hour"] { tab.click(button) }
  report = shown(tab, ".report li")
  is_fault_left = report.any(line => line.contains("A fault is left"))
  if minute == 0 {
    expect report.last() == "14:00 Repair: Free the damper in Boardroom" and not is_fault_left
    expect shown(tab, ".finished") == ["Work finished"]
  } else {
    expect report.last() == "14:01 Repair: Free the damper in Boardroom (unfinished)"
    expect is_fault_left and not tab.has_text(css("body"), "Work finished")
  }
}

// All that the page shows at each minute of a repair, with the plan's faults and its damper's
// blade.
fn watch(job: Job, kind: Kind) -> List<Text> {
  tab = open_job(job)
  tab.click(tile(:boardroom))
  tab.click(words.repair(kind))
  wait(0.1s)
  var screens = List<Text>()
  for _ in 0..30 {
    expect tab.count(css(".fault, .finding, .severity")) == 0
    blade = tab.attribute(css("[data-outlet=boardroom] .blade"), "transform") else ""
    screens.push("{tab.screen()} {shown(tab, ".plan text").join(" ")} {blade}")
    wait(0.5s)
  }

  tab.close()
  screens
}

test "while a repair runs, the page is the same whichever repair it is, and names no fault" {
  set_time_limit(120s)
  fault = each(Kind.all).typical
  job = Job { faults: Map.of([Place.boardroom], place => (place, fault)) }
  right = watch(job, fault.kind())
  for kind in Kind.all.filter(other => other != fault.kind()) { expect watch(job, kind) == right }
  for screen in right {
    told = screen.replace("Remove a heater", "").lower_ascii()
    expect not ["stuck", "crush", "heat"].any(word => told.contains(word))
  }
}
