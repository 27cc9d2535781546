// The page's state, and everything that the trainee can do to it.
import browser
import router
import ./rules/activity { Activity }
import ./rules/controller { Ignored, Lowest }
import ./rules/costs
import ./rules/exercises { arrival_minute }
import ./rules/faults { Fault, Kind }
import ./rules/job_codes
import ./rules/jobs { Job }
import ./rules/mystery { Guess, Mystery }
import ./rules/places { Place }
import ./rules/service { ServiceCall }
import ./rules/session { Session }
import ./rules/work { DamperTest }

const tick = 500ms

pub table Speed | title: Str | minutes_a_tick: Size {
  normal        | "Normal"   | 1
  fast          | "Fast"     | 5
}

// How a mystery ended.
pub data Debrief { mystery: Mystery, is_solved: Bool, minutes: Int, test_costs: List<Int> }

pub var activity = opening_activity()
pub var is_link_damaged = router.query("job") is not none and @activity is :free_play(_)

pub var selected = if @activity is :free_play(_) { Place.boardroom } else { Place.reception }
pub var is_running = @activity is not :service_call(_)
pub var speed = Speed.normal
pub var debrief: Debrief? = none

// The price of each test that has been started, in watt-hours.
pub var test_costs: List<Int> = []

pub live session = @activity.session()
pub live floor = @session.floor
pub live hides_faults = @activity.hides_faults()
pub live report = @activity.report()

fn opening_activity() -> Activity {
  if linked_job() is some(job) { return :service_call(ServiceCall(job)) }

  // Otherwise there's a fault at work, so that there's something to see. The chart has an hour and
  // a half of a sound floor, and as long again in which the fan has climbed to its highest.
  (sound_for, faulty_for) = (90, 90)
  :free_play(Session.with_fault(:boardroom, :stuck(25), sound_for, faulty_for))
}

fn linked_job() -> Job? { job_codes.parse(try router.query("job")) }

fn address_of(job: Job) -> Href { "/?job={job_codes.write(job)}" }

pub fn link_to(job: Job) -> Text { "{window.origin}{address_of(job)}" }

task keep_time {
  run while @is_running and @debrief is none and @report is none

  loop {
    await sleep(tick)
    if Window.is_visible() { @activity.run(@speed.minutes_a_tick) }
  }
}

pub fn toggle_running() { @is_running = not @is_running }

// Reading the guide mustn't use up a call's time. Outside a call there's no deadline to miss.
pub fn pause_call() {
  if @activity is :service_call(_) { @is_running = false }
}

pub fn set_speed(chosen: Speed) { @speed = chosen }

pub fn skip_hour() { @activity.run(60) }

pub fn select(place: Place) { @selected = place }

pub fn set_fault(place: Place, fault: Fault?) { @activity.set_fault(place, fault) }

pub fn set_ignored(count: Ignored) { @activity.act(:ignore(count)) }

pub fn set_lowest(lowest: Lowest) { @activity.set_lowest(lowest) }

pub fn toggle_excluded(place: Place) {
  @activity.act(:exclude(place, not @floor.is_excluded(place)))
}

// Work takes some minutes, so a test or a repair starts the clock.
pub fn start_test(test: DamperTest, place: Place) {
  if @floor.work is not none { return }
  @test_costs.push(costs.of_test(@floor, test, place))
  @activity.act(:test(test, place))
  @is_running = true
}

pub fn start_repair(kind: Kind, place: Place) {
  if @floor.work is not none { return }
  @activity.act(:repair(kind, place))
  @is_running = true
}

pub fn start_over() { begin(:free_play(Session())) }

pub fn start_mystery() {
  hidden = Mystery(Random.below(1_000_000))
  begin(:mystery(hidden, hidden.session()))
}

pub fn draw_job() {
  begin(:service_call(ServiceCall(Job.draw(Random.below(1_000_000)))))
}

// A call waits for the trainee to start its clock, since it has a deadline.
fn begin(take fresh: Activity) {
  @activity = fresh
  @test_costs = []
  @debrief = none
  @selected = :reception
  @is_running = @activity is not :service_call(_)
  update_address()
}

// A call's job is in the page's address for as long as the call lasts, so a reload begins it again.
fn update_address() {
  @is_link_damaged = false
  if @activity is :service_call(call) {
    router.replace(address_of(call.job))
  } else if router.query("job") is not none {
    router.replace("/")
  }
}

pub fn sign_off() {
  if edit @activity is :service_call(call) { call.sign_off() }
}

// The floor stays as the trainee left it, so that any fault that they missed can be studied.
pub fn close_report() {
  @activity = :free_play(@session)
  @is_running = false
  update_address()
}

pub fn make_guess(guess: Guess) {
  if edit @activity is :mystery(hidden, _) {
    if hidden.judge(guess) { end_mystery(true) }
  }
}

pub fn give_up() { end_mystery(false) }

// A fault that was found is repaired. One that wasn't is left on show, for the trainee to study.
fn end_mystery(is_solved: Bool) {
  :mystery(ended, _) = @activity else return
  minutes = @floor.minute - arrival_minute
  @debrief = Debrief { mystery: ended, is_solved, minutes, test_costs: @test_costs }
  @selected = ended.place
  @activity = :free_play(@session)
  if is_solved { set_fault(ended.place, none) }
}

pub fn close_debrief() { @debrief = none }
