// Steps and targets that the page's tests share.
import test_tabs { BrowserTab, css, open_blank_tab, open_tab, wait }
import ./rules/job_codes
import ./rules/jobs { Job }
import ./rules/places { Place }
import ./rules/session { Session }

// The page as it opens, at 11:00, with its clock stopped.
pub fn open_paused() -> BrowserTab {
  tab = open_tab("/")
  tab.click("Pause")
  tab
}

pub fn link_to(job: Job) -> Text { "/?job={job_codes.write(job)}" }

pub fn open_job(job: Job) -> BrowserTab { open_tab(link_to(job)) }

// A touch screen has larger letters and buttons than a screen with a mouse.
pub type Device = touch | mouse

pub fn open_with(device: Device, width: Int, address: Str) -> BrowserTab {
  tab = open_blank_tab()
  if device == :touch { tab.add_touch_screen() }
  tab.resize(width, 800)
  tab.visit(address)
  tab
}

// The session that the page opens on, for a test to work out its own answers from.
pub fn opening_session() -> Session { Session.with_fault(:boardroom, :stuck(25), 90, 90) }

pub fn tile(place: Place, part: Str = "") -> Text { css("[data-room={place.name}] {part}") }

pub fn shown(tab: BrowserTab, selector: Str) -> List<Text> { tab.texts(css(selector)) }

// Runs a started clock at its normal speed for some minutes, and then pauses it.
pub fn let_run(tab: BrowserTab, minutes: Int) {
  wait(500ms * minutes + 100ms)
  tab.click("Pause")
}

// Makes a whole repair, which leaves the clock paused 30 minutes later.
pub fn repair(tab: BrowserTab, place: Place, label: Str) {
  tab.click(tile(place))
  tab.click(label)
  let_run(tab, 30)
}
