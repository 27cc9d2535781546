// Opening a job's link, and what the trainee then finds.
import test_tabs { BrowserTab, css, open_tab, wait }
import ./helpers { clock_and_fan, link_to, open_job, shown, test_button, tile }
import ./rules/jobs { Job, stuck_and_ignoring_four, stuck_boardroom, two_faults_one_excluded }

with test_tabs

test "a job opens paused at 10:30, with Reception chosen and its deadline on show" {
  tab = open_job(stuck_boardroom())
  wait(3s)
  expect clock_and_fan(tab) == ["Day 1 10:30", "400 Pa"] and tab.is_visible("Run")
  expect shown(tab, ".headline h2, .room-panel h2") == ["Boardroom is driving the fan", "Reception"]
  expect tab.texts(tile(:boardroom, ".temperature")) == ["26.9° Hot"]
  expect shown(tab, ".call-bar p")[0] == "Sign off by 14:30 (240 min left)"
  expect tab.count(css("[role=alert]")) == 0
}

test "a job's settings are in force, and the vote's controls still work" {
  tab = open_job(stuck_and_ignoring_four())
  expect shown(tab, ".headline h2, .fan .reading") == ["Boardroom is uncomfortable", "133 Pa"]
  expect tab.value("Requests to ignore") == "4"
  tab.type("Requests to ignore", "2")
  tab.press("x")
  expect shown(tab, ".tally")[0].ends_with("ignoring 2")
  expect tab.texts(tile(:reception, ".no-vote")) == ["No vote"]
}

test "a sweep plots and lists its readings, and prints no finding" {
  tab = open_job(stuck_boardroom())
  tab.click(tile(:boardroom))
  expect tab.count(css(".fault, .severity")) == 0 and not tab.is_visible("Stick the damper")
  expect tab.attribute(css("[data-outlet=boardroom] .blade"), "transform") == "rotate(90)"
  expect shown(tab, ".readings li") == ["No readings yet."]
  tab.click(test_button(:sweep))
  wait(5.1s)
  expect shown(tab, ".clock") == ["Day 1 10:40"] and tab.count(css(".finding")) == 0
  expect not tab.has_text(css("body"), "stuck")
  expect tab.attribute(css(".measured"), "points")
    == [117, 132, 162, 192, 222, 252, 282, 312, 342].map(x => "{x},80.2").join(" ")

  readings = shown(tab, ".readings li")
  expect readings.size == 9
  expect readings[0] == "Told 25%, it let 23% of the air through. A sound room lets 23%."
  expect readings[8] == "Told 100%, it let 23% of the air through. A sound room lets 100%."
}

test "a sound job doesn't invite the trainee to break a room" {
  expect shown(open_job(Job {}), ".headline > *")
    == ["Every room is comfortable", "Check your work and the vote's settings before you sign off."]
}

test "reloading begins the job again" {
  tab = open_job(two_faults_one_excluded())
  arrival = tab.screen()
  tab.click(tile(:support))
  for key in ["x", "h", "p"] { tab.press(key) }
  expect shown(tab, ".clock, .time-left") == ["Day 1 11:30", "(180 min left)"]
  tab.reload()
  expect tab.screen() == arrival
}

test "starting over or a mystery abandons a call, and a reload doesn't bring it back" {
  tab = open_job(two_faults_one_excluded())
  tab.click(each("Start over", "Mystery fault"))
  expect tab.count(css(".call-bar, .no-vote, .readings")) == 0 and tab.address() == "/"
  expect shown(tab, ".finding strong") == ["Not tested yet."]
  tab.reload()
  expect clock_and_fan(tab) == ["Day 1 11:00", "400 Pa"]
}

test "a damaged link opens the ordinary page, with a notice" {
  link = link_to(Job {})
  cut = link[..link.size - 1]
  tab = open_tab(
    each(cut, "{cut}0", "{cut}%", "{cut}#", "{cut}&", link.replace("c", "C"), "/?job=")
  )
  expect tab.count(css(".call-bar")) == 0 and clock_and_fan(tab) == ["Day 1 11:00", "400 Pa"]
  expect tab.has_text(css("[role=alert]"), "link is damaged") and tab.is_visible("Pause")
  tab.click("Start over")
  expect tab.count(css("[role=alert]")) == 0 and tab.address() == "/"
}
