// The page's state, and everything that the trainee can do to it.
import browser
import router
import ./rules/controller { Ignored, Lowest }
import ./rules/costs
import ./rules/faults { Fault, Kind }
import ./rules/job_codes
import ./rules/jobs { Job }
import ./rules/mystery { Guess, Mystery, start_minute }
import ./rules/places { Place }
import ./rules/reports { Report }
import ./rules/service { ServiceCall }
import ./rules/session { Session }
import ./rules/work { DamperTest }

const tick = 500ms

pub table Speed | title: Str | minutes_a_tick: Size {
  normal        | "Normal"   | 1
  fast          | "Fast"     | 5
}

// How a mystery ended.
pub data Debrief { mystery: Mystery, is_solved: Bool, minutes: Int, test_costs: List<Int> }

// A call's job is in the page's address for as long as the call lasts, so a reload begins it again.
pub var service_call = linked_call()
pub var is_link_damaged = router.query("job") is not none and @service_call is none

// The session outside a call. It opens on a fault that's at work, so that there's something to see.
var ordinary = Session.with_fault(:boardroom, :stuck(25), 90, 90)
pub var selected = if @service_call is none { Place.boardroom } else { Place.reception }
pub var is_running = @service_call is none
pub var speed = Speed.normal
pub var mystery: Mystery? = none
pub var debrief: Debrief? = none

// The price of each test that has been started, in watt-hours.
pub var test_costs: List<Int> = []

pub live session = if @service_call is some(call) { call.session } else { @ordinary }
pub live floor = @session.floor
pub live hides_faults = @mystery is not none or @service_call is not none
pub live report = if @service_call is some(call) and call.is_over { Report(call) } else { none }

fn linked_call() -> ServiceCall? { ServiceCall(try job_codes.parse(try router.query("job"))) }

fn address_of(job: Job) -> Href { "/?job={job_codes.write(job)}" }

pub fn link_to(job: Job) -> Text { "{window.origin}{address_of(job)}" }

task keep_time {
  run while @is_running and @debrief is none and @report is none

  loop {
    await sleep(tick)
    if Window.is_visible() { pass_time(@speed.minutes_a_tick) }
  }
}

fn pass_time(minutes: Size) {
  if edit @service_call is some(call) { call.run(minutes) } else { @ordinary.run(minutes) }
}

pub fn toggle_running() { @is_running = not @is_running }

// Reading the guide mustn't use up a call's time. Outside a call there's no deadline to miss.
pub fn pause_call() {
  if @service_call is not none { @is_running = false }
}

pub fn set_speed(chosen: Speed) { @speed = chosen }

pub fn skip_hour() { pass_time(60) }

pub fn select(place: Place) { @selected = place }

pub fn set_fault(place: Place, fault: Fault?) { @ordinary.set_fault(place, fault) }

pub fn set_ignored(count: Ignored) {
  if edit @service_call is some(call) {
    call.act(:ignore(count))
  } else {
    @ordinary.set_ignored(count)
  }
}

pub fn set_lowest(lowest: Lowest) {
  if @service_call is none { @ordinary.set_lowest(lowest) }
}

pub fn toggle_excluded(place: Place) {
  is_excluded = not @floor.is_excluded(place)
  if edit @service_call is some(call) {
    call.act(:exclude(place, is_excluded))
  } else {
    @ordinary.set_excluded(place, is_excluded)
  }
}

// A test takes a few minutes, so it starts the clock.
pub fn start_test(test: DamperTest, place: Place) {
  if @floor.work is not none { return }
  @test_costs.push(costs.of_test(@floor, test, place))
  if edit @service_call is some(call) {
    call.act(:test(test, place))
  } else {
    @ordinary.start_test(test, place)
  }

  @is_running = true
}

pub fn start_repair(kind: Kind, place: Place) {
  if edit @service_call is some(call) and not call.is_busy() {
    call.act(:repair(kind, place))
    @is_running = true
  }
}

pub fn start_sound() { start_over(Session(), none) }

pub fn start_mystery() {
  hidden = Mystery(Random.below(1_000_000))
  start_over(hidden.session(), hidden)
}

pub fn draw_job() {
  call = ServiceCall(Job.draw(Random.below(1_000_000)))
  start_over(Session(), none)
  router.replace(address_of(call.job))
  @service_call = call
  @is_running = false
}

fn start_over(fresh: Session, hidden: Mystery?) {
  @ordinary = fresh
  leave_job()
  @mystery = hidden
  @test_costs = []
  @debrief = none
  @selected = :reception
  @is_running = true
}

fn leave_job() {
  @service_call = none
  @is_link_damaged = false
  if router.query("job") is not none { router.replace("/") }
}

pub fn sign_off() {
  if edit @service_call is some(call) { call.sign_off() }
}

// The floor stays as the trainee left it, so that any fault that they missed can be studied.
pub fn close_report() {
  @ordinary = @session
  @is_running = false
  leave_job()
}

pub fn make_guess(guess: Guess) {
  if edit @mystery is some(hidden) {
    if hidden.judge(guess) { end_mystery(true) }
  }
}

pub fn give_up() { end_mystery(false) }

// A fault that was found is repaired. One that wasn't is left on show, for the trainee to study.
fn end_mystery(is_solved: Bool) {
  ended = @mystery.take() else return
  @selected = ended.place
  if is_solved { @ordinary.set_fault(ended.place, none) }
  minutes = @floor.minute - start_minute
  @debrief = Debrief { mystery: ended, is_solved, minutes, test_costs: @test_costs }
}

pub fn close_debrief() { @debrief = none }
