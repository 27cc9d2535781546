// Steps and targets that the page's tests share.
import test_tabs { BrowserTab, css, open_blank_tab, open_tab, wait }
import ./rules/job_codes
import ./rules/jobs { Job }
import ./rules/places { Percent, Place }
import ./rules/session { Session }
import ./rules/work { DamperTest }

// The page as it opens, at 11:00, with its clock stopped.
pub fn open_paused() -> BrowserTab {
  tab = open_tab("/")
  tab.click("Pause")
  tab
}

// A sound floor, paused at 8:00.
pub fn open_new_day() -> BrowserTab {
  tab = open_paused()
  for button in ["Start over", "Pause"] { tab.click(button) }
  tab
}

pub fn link_to(job: Job) -> Text { "/?job={job_codes.write(job)}" }

pub fn open_job(job: Job) -> BrowserTab { open_tab(link_to(job)) }

// A touch screen has larger letters and buttons than a screen with a mouse.
pub type Device = touch | mouse

pub fn open_with(device: Device, width: Int, address: Str) -> BrowserTab {
  tab = open_blank_tab()
  if device == :touch { tab.add_touch_screen() }
  tab.resize(width, 800)
  tab.visit(address)
  tab
}

// The session that the page opens on, for a test to work out its own answers from.
pub fn opening_session() -> Session { Session.with_fault(:boardroom, :stuck(25), 90, 90) }

pub fn tile(place: Place, part: Str = "") -> Text { css("[data-room={place.name}] {part}") }

pub fn test_button(test: DamperTest) -> Text { css("[data-damper-test={test.name}]") }

pub fn shown(tab: BrowserTab, selector: Str) -> List<Text> { tab.texts(css(selector)) }

pub fn clock_and_fan(tab: BrowserTab) -> List<Text> { shown(tab, ".clock, .fan .reading") }

pub fn skip_hours(tab: BrowserTab, hours: Int) {
  for _ in 0..hours { tab.click("Skip an hour") }
}

// Runs a started clock at its normal speed for some minutes, and then pauses it.
pub fn let_run(tab: BrowserTab, minutes: Int) {
  wait(500ms * minutes + 100ms)
  tab.click("Pause")
}

// The same, for a clock that's paused.
pub fn run_for(tab: BrowserTab, minutes: Int) {
  tab.click("Run")
  let_run(tab, minutes)
}

// Sticks a room's damper, and leaves that room chosen.
pub fn stick(tab: BrowserTab, place: Place, opening: Percent) {
  tab.click(tile(place))
  tab.click("Stick the damper")
  tab.type("Stuck opening", "{opening}")
}

// Makes a whole repair, which leaves the clock paused 30 minutes later.
pub fn repair(tab: BrowserTab, place: Place, label: Str) {
  tab.click(tile(place))
  tab.click(label)
  let_run(tab, 30)
}

// A panel changes its layout by its own width, which rises and falls as the page's columns come and
// go. So a cut can hide in a narrow band of widths, even on a laptop.
pub fn widths_that_fail(tab: BrowserTab, holds: fn() -> Bool) -> List<Int> {
  var failed = List<Int>()
  var width = 320
  while width <= 1600 {
    tab.resize(width, 800)
    if not holds() { failed.push(width) }
    width += if width < 520 { 4 } else { 20 }
  }

  failed
}
