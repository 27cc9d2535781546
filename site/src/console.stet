// The page's state, and everything that the trainee can do to it.
import ./rules/controller { Ignored }
import ./rules/costs
import ./rules/faults { Fault }
import ./rules/movements { Movement }
import ./rules/mystery { Call, Mystery, start_minute }
import ./rules/places { Place }
import ./rules/session { Session }

const tick = 500ms

pub table Speed | title: Str | minutes_a_tick: Size {
  normal        | "Normal"   | 1
  fast          | "Fast"     | 5
}

// How a mystery ended.
pub data Debrief { mystery: Mystery, is_solved: Bool, minutes: Int, test_costs: List<Int> }

// The page opens on a fault that's already at work, so that there's something to see.
pub var session = Session.with_fault(:boardroom, :stuck(25), 90, 90)
pub var selected = Place.boardroom
pub var is_running = true
pub var speed = Speed.normal
pub var mystery: Mystery? = none
pub var debrief: Debrief? = none

// The price of each test that has been started, in watt-hours.
pub var test_costs: List<Int> = []

pub live floor = @session.floor

task keep_time {
  run while @is_running and @debrief is none

  loop {
    await sleep(tick)
    if Window.is_visible() { @session.run(@speed.minutes_a_tick) }
  }
}

pub fn toggle_running() { @is_running = not @is_running }

pub fn set_speed(chosen: Speed) { @speed = chosen }

pub fn skip_hour() { @session.run(60) }

pub fn select(place: Place) { @selected = place }

pub fn set_fault(place: Place, fault: Fault?) { @session.set_fault(place, fault) }

pub fn set_ignored(count: Ignored) { @session.set_ignored(count) }

pub fn toggle_excluded(place: Place) { @session.set_excluded(place, not @floor.is_excluded(place)) }

// A test takes a few minutes, so it starts the clock.
pub fn start_trial(movement: Movement, place: Place) {
  if @floor.trial is not none { return }
  @test_costs.push(costs.of_movement(@floor, movement, place))
  @session.start_trial(movement, place)
  @is_running = true
}

pub fn start_sound() { start_over(Session(), none) }

pub fn start_mystery() {
  hidden = Mystery(Random.below(1_000_000))
  start_over(hidden.session(), hidden)
}

fn start_over(fresh: Session, hidden: Mystery?) {
  @session = fresh
  @mystery = hidden
  @test_costs = []
  @debrief = none
  @selected = :reception
  @is_running = true
}

pub fn make_call(call: Call) {
  if edit @mystery is some(hidden) {
    if hidden.judge(call) { end_mystery(true) }
  }
}

pub fn give_up() { end_mystery(false) }

// A fault that was found is repaired. One that wasn't is left on show, for the trainee to study.
fn end_mystery(is_solved: Bool) {
  ended = @mystery.take() else return
  @selected = ended.place
  if is_solved { @session.set_fault(ended.place, none) }
  minutes = @floor.minute - start_minute
  @debrief = Debrief { mystery: ended, is_solved, minutes, test_costs: @test_costs }
}

pub fn close_debrief() { @debrief = none }
