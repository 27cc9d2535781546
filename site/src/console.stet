// The page's state, and everything that the trainee can do to it.
import ./rules/controller { Ignored }
import ./rules/faults { Fault }
import ./rules/movements { Movement }
import ./rules/places { Place }
import ./rules/session { Session }

const tick = 500ms

pub table Speed | title: Str | minutes_a_tick: Size {
  normal        | "Normal"   | 1
  fast          | "Fast"     | 5
}

// The page opens on a fault that's already at work, so that there's something to see.
pub var session = Session.with_fault(:boardroom, :stuck(25), 90, 90)
pub var selected = Place.boardroom
pub var is_running = true
pub var speed = Speed.normal

pub live floor = @session.floor

task keep_time {
  run while @is_running

  loop {
    await sleep(tick)
    if Window.is_visible() { @session.run(@speed.minutes_a_tick) }
  }
}

pub fn toggle_running() { @is_running = not @is_running }

pub fn set_speed(chosen: Speed) { @speed = chosen }

pub fn skip_hour() { @session.run(60) }

pub fn select(place: Place) { @selected = place }

pub fn set_fault(place: Place, fault: Fault?) { @session.set_fault(place, fault) }

pub fn set_ignored(count: Ignored) { @session.set_ignored(count) }

pub fn set_excluded(place: Place, is_excluded: Bool) { @session.set_excluded(place, is_excluded) }

// A test takes a few minutes, so it starts the clock.
pub fn start_trial(movement: Movement, place: Place) {
  @session.start_trial(movement, place)
  @is_running = true
}
