import test_tabs { BrowserTab, css, open_tab, wait }
import ../helpers { clock_and_fan, open_job, repair, run_for, shown, skip_hours, test_button, tile }
import ../rules/jobs { Job, stuck_and_ignoring_four, stuck_boardroom, two_faults_one_excluded }

with test_tabs

fn verdict(tab: BrowserTab) -> Text { shown(tab, ".report h2").join("") }

fn conditions(tab: BrowserTab) -> List<Text> { shown(tab, ".report section:nth-of-type(1) li") }

fn totals(tab: BrowserTab) -> List<Text> { shown(tab, ".report section:nth-of-type(3) li") }

fn log(tab: BrowserTab) -> List<Text> { shown(tab, ".report section:nth-of-type(4) li") }

fn unmet(tab: BrowserTab) -> List<Int> {
  conditions(tab).filter_map(line => line.words().list()[1].to_int())
}

// Frees Boardroom's damper, and pauses an hour after the work began.
fn after_freeing_boardroom(tab: BrowserTab) -> BrowserTab {
  tab.click(tile(:boardroom))
  tab.click("Free the damper")
  tab.click("Pause")
  skip_hours(tab, 1)
  tab
}

test "signing off straight after the right repair is too soon" {
  tab = open_job(stuck_boardroom())
  repair(tab, :boardroom, "Free the damper")
  tab.click("Sign off")
  expect verdict(tab) == "Not passed"
  expect conditions(tab) == [
    "Condition 5 is unmet. Uncomfortable: Boardroom at 27.7° Hot.",
    "Condition 6 is unmet. The pressure is 284 Pa against the sound floor's 149 Pa, and has to be less than 40 Pa above it.",
  ]
}

test "an hour later it passes, and the saved text says the same" {
  tab = open_job(stuck_boardroom())
  repair(tab, :boardroom, "Free the damper")
  skip_hours(tab, 1)
  tab.click("Sign off")
  expect verdict(tab) == "Passed"
  expect shown(tab, ".report li") == [
    "All six are met.",
    "Code 212941adcce8e08d10759fd7",
    "Boardroom had a damper stuck 25% open.",
    "90 minutes taken, from 10:30 to 12:00.",
    "405 Wh wasted since 10:30.",
    "10:30 Repair: Free the damper in Boardroom",
  ]

  tab.click("Save report")
  [saved] = tab.downloads() else panic("one file should have been saved")
  expect saved.name == "service-call-212941adcce8e08d10759fd7.txt"
  expect saved.text().lines().filter(line => not line.is_empty())[1..].join("|")
    == shown(tab, ".report :is(h2, h3, li)").join("|")
}

test "a needless repair eases the fan for a while, and fails the call" {
  tab = open_job(stuck_boardroom())
  repair(tab, :boardroom, "Replace the duct")
  expect tab.is_visible("Work finished")
    and shown(tab, ".headline h2") == ["The fan is easing down"]
  run_for(tab, 30)
  expect shown(tab, ".headline h2, .fan .reading") == ["Boardroom is driving the fan", "400 Pa"]
  skip_hours(after_freeing_boardroom(tab), 1)
  tab.click("Sign off")
  expect conditions(tab) == ["Condition 2 is unmet. A repair was needless in: Boardroom."]
  expect totals(tab)[0] == "180 minutes taken, from 10:30 to 13:30."
  expect log(tab) == [
    "10:30 Repair: Replace the duct in Boardroom (needless)",
    "11:30 Repair: Free the damper in Boardroom",
  ]
}

test "a fault behind an exclusion fails the call, and is on show once the report closes" {
  tab = after_freeing_boardroom(open_job(two_faults_one_excluded()))
  skip_hours(tab, 1)
  tab.click("Run")
  tab.click("Sign off")
  expect conditions(tab) == [
    "Condition 1 is unmet. A fault is left in: Support.",
    "Condition 3 is unmet. Excluded from the vote: Support.",
    "Condition 5 is unmet. Uncomfortable: Support at 30.8° Hot.",
  ]

  wait(2s)
  if each(false, true) { tab.press("escape") } else { tab.click("Back to the floor") }
  wait(2s)
  expect clock_and_fan(tab) == ["Day 1 12:30", "131 Pa"] and tab.is_visible("Run")
  expect tab.attribute(css(".fault"), "data-fault") == "crushed"
  expect tab.count(tile(:support, ".fault")) == 1 and tab.count(css(".call-bar, .report")) == 0
  expect tab.is_visible("Break this room") and tab.address() == "/"
}

test "undoing the exclusion and repairing both faults passes" {
  tab = open_job(two_faults_one_excluded())
  tab.click(tile(:support))
  tab.click("Exclude from the vote")
  after_freeing_boardroom(tab).click(tile(:support))
  tab.click("Replace the duct")
  skip_hours(tab, 2)
  tab.click("Sign off")
  expect verdict(tab) == "Passed"
  expect totals(tab) == ["180 minutes taken, from 10:30 to 13:30.", "977 Wh wasted since 10:30."]
}

test "ignoring four requests saves energy, and fails the call" {
  tab = after_freeing_boardroom(open_job(stuck_and_ignoring_four()))
  skip_hours(tab, 1)
  tab.click("Sign off")
  expect conditions(tab) == ["Condition 4 is unmet. 4 requests are ignored, and at most 1 may be."]
  expect totals(tab)[1] == "131 Wh saved since 10:30."
}

test "the call ends by itself at 14:30, within a skipped hour or at Fast" {
  (minute, is_fast) = (each(0, 1), each(false, true))
  tab = open_job(stuck_boardroom())
  skip_hours(tab, 3)
  run_for(tab, 30 + minute)
  tab.click(tile(:boardroom))
  tab.click("Free the damper")
  if is_fast { tab.click("Fast") } else { skip_hours(tab, 1) }
  wait(10s)
  expect totals(tab)[0] == "240 minutes taken, from 10:30 to 14:30."
  expect unmet(tab) == if minute == 0 { [5, 6][..] } else { [1, 5, 6][..] }

  // Unfinished work doesn't go on behind the ordinary page.
  tab.click("Back to the floor")
  expect shown(tab, ".clock") == ["Day 1 14:30"] and tab.is_enabled(test_button(:close))
  skip_hours(tab, 1)
  expect tab.count(css(".fault")) == minute
}

test "a job with three faults names three rooms, and a call of one minute reports them all" {
  tab = open_tab("/?job=b2876f732da7c73749f925df")
  expect shown(tab, ".headline h2, .tally")
    == ["3 rooms are driving the fan", "7 requests, ignoring 1"]
  run_for(tab, 1)
  tab.click("Sign off")
  expect unmet(tab) == [1, 5, 6]
  expect conditions(tab)[0]
    == "Condition 1 is unmet. A fault is left in: Library, Boardroom, Support."
  expect shown(tab, ".report li").has("Library had a 2,500 W heater.")
  expect totals(tab) == ["1 minute taken, from 10:30 to 10:31.", "10 Wh wasted since 10:30."]
}

test "closing the report keeps the floor, the chosen room and the readings, now with findings" {
  tab = open_tab("/?job=94f6772a6d2eee6bb51242db")
  for button in [tile(:support), test_button(:sweep), "Pause"] { tab.click(button) }
  skip_hours(tab, 1)
  after_freeing_boardroom(tab).click("Sign off")
  tab.click("Back to the floor")
  expect clock_and_fan(tab) == ["Day 1 12:30", "218 Pa"]
  expect shown(tab, ".room-panel h2, .finding strong") == ["Boardroom", "Not tested yet."]
  tab.click(tile(:support))
  expect shown(tab, ".finding strong") == ["The duct is crushed."]
  for button in ["Service call", "Set this floor as a job"] { tab.click(button) }
  expect tab.value("The job's link").ends_with("/?job=3ad0bb8f656fc3e7089d2f16")
}

test "a sound floor passes at once" {
  tab = open_job(Job {})
  expect shown(tab, ".fan .reading") == ["143 Pa"]
  tab.click("Sign off")
  expect verdict(tab) == "Passed" and totals(tab)[0] == "0 minutes taken, from 10:30 to 10:30."
}

test "the same actions at the same minutes give the same report, however the clock ran" {
  var reports = List<List<Text>>()
  for is_fast in [false, true] {
    tab = open_job(two_faults_one_excluded())
    for key in ["x", "h"] { tab.press(key) }
    tab.type("Requests to ignore", "2")
    tab.click(test_button(:sweep))
    if is_fast {
      tab.click("Fast")
      wait(6.1s)
    } else {
      skip_hours(tab, 1)
    }

    tab.click("Sign off")
    expect log(tab) == [
      "10:30 Setting: Exclude Reception from the vote",
      "11:30 Setting: Ignore 2 requests",
      "11:30 Test: Sweep in Reception",
    ]
    reports.push(shown(tab, ".report li"))
  }

  expect reports[0] == reports[1]
}
