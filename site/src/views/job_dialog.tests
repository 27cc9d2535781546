import test_tabs { BrowserTab, css, open_tab, wait }
import ../helpers { link_to, open_job, open_paused, shown, skip_hours, tile }
import ../rules/jobs { stuck_and_ignoring_four, stuck_boardroom, two_faults_one_excluded }
import ../rules/places { Place }

with test_tabs

// The floor's link, from its path on.
fn set_as_job(tab: BrowserTab) -> Text {
  tab.click("Service call")
  tab.click("Set this floor as a job")
  link = tab.value("The job's link")
  tab.click("Back to the floor")
  expect link.starts_with("http")
  link[link.find_last('/') else 0..]
}

fn draw(tab: BrowserTab) {
  tab.click("Service call")
  tab.click("Draw a job")
}

test "a link has the floor's present faults and settings" {
  tab = open_paused()
  expect set_as_job(tab) == link_to(stuck_boardroom())
  tab.type("Requests to ignore", "4")
  expect set_as_job(tab) == link_to(stuck_and_ignoring_four())
  tab.type("Requests to ignore", "1")
  tab.click(tile(:support))
  tab.click("Crush the duct")
  tab.click("Exclude from the vote")
  expect set_as_job(tab) == link_to(two_faults_one_excluded())
  expect shown(tab, ".clock") == ["Day 1 11:00"] and tab.count(css(".fault")) == 2
  tab.click("Start over")
  expect set_as_job(tab) == link_to(Job {})
}

test "the link can be copied" {
  tab = open_paused()
  for button in ["Service call", "Set this floor as a job", "Copy link"] { tab.click(button) }
  expect tab.copied() == tab.value("The job's link") and tab.is_visible("Copied.")
}

fn refusal(tab: BrowserTab) -> List<Text> {
  tab.click("Service call")
  expect tab.is_disabled("Set this floor as a job")
  tab.press_in("Set this floor as a job", "enter")
  expect tab.count(css("textarea")) == 0
  shown(tab, "#job-note")
}

test "a floor with three faults can be set as a job, but not one with four" {
  tab = open_paused()
  for place in [Place.legal, Place.sales, Place.studio] {
    expect set_as_job(tab).starts_with("/?job=")
    tab.click(tile(place))
    tab.click("Add a heater")
  }

  expect refusal(tab) == ["This is unavailable, since the floor has more than 3 faults."]
}

test "a floor can't be set as a job during a mystery or a call" {
  tab = open_job(stuck_boardroom())
  expect refusal(tab) == ["This is unavailable during a call, since its faults are hidden."]
  tab.press("escape")
  tab.click("Mystery fault")
  expect refusal(tab) == ["This is unavailable during a mystery, since its fault is hidden."]
}

test "a drawn job replaces a mystery, and a reload begins that same job again" {
  tab = open_tab("/")
  tab.click("Mystery fault")
  tab.click(tile(:legal))
  draw(tab)
  wait(2s)
  expect shown(tab, ".clock, .room-panel h2") == ["Day 1 10:30", "Reception"]
  expect tab.count(css(".no-vote")) == 1 and tab.count(css(".fault, dialog")) == 0
  arrival = tab.screen()
  skip_hours(tab, 1)
  tab.reload()
  expect tab.screen() == arrival
  tab.click("Sign off")
  expect 2 <= shown(tab, ".report li").count(line => line.contains(" had a ")) <= 3
}

test "another job abandons a call, with its work and its log" {
  tab = open_job(stuck_boardroom())
  tab.click("Free the damper")
  wait(1.1s)
  draw(tab)
  expect tab.address() != link_to(stuck_boardroom()) and tab.address().starts_with("/?job=")
  tab.click("Sign off")
  expect shown(tab, ".report li").has("0 minutes taken, from 10:30 to 10:30.")
  expect shown(tab, ".report li").last() == "No test, repair or change of setting."
}
