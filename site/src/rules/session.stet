// A training session. Beside the trainee's floor runs a sound twin, which has no faults and keeps
// the usual settings, so the gap between the two is what the trainee's floor wastes.
import ./controller { Ballot, Ignored }
import ./faults { Fault }
import ./findings { Reading }
import ./floor { Floor }
import ./movements { Movement }
import ./places { Place }

pub const history_minutes = 240

// The floor at one minute, and the vote that led to its pressure.
pub data Sample {
  minute: Size,
  pressure: Int,
  twin_pressure: Int,
  ballots: List<Ballot> = [],
  commands: List<Int> = [],
  counted: Int = 0,
  ignored: Int = 0,
}

pub fn Sample.requests_from(self, place: Place) -> Int {
  @ballots.sum(ballot => if ballot.place == place { Int(ballot.requests) } else { 0 })
}

pub type Session {
  pub readonly floor: Floor,
  pub readonly twin: Floor,
  pub readonly history: List<Sample>,
  pub readonly wasted_watt_minutes: Int = 0,
  readings: List<Reading> = [],
}
  // Whatever the trainee does, the pressure changes only at a recorded vote, and it rises only if
  // that vote counted more requests than it ignored.
  claim @history.size > 0 and @history[@history.size - 1].pressure == @floor.controller.pressure
  claim every i in 1..@history.size {
    @history[i].pressure <= @history[i - 1].pressure or @history[i].counted > @history[i].ignored
  }

pub fn Session.new() -> Session {
  start = Floor()
  pressure = start.controller.pressure
  commands = start.rooms.map(room => Int(room.command))
  first = Sample { minute: 0, pressure, twin_pressure: pressure, commands }
  Session { floor: start, twin: start, history: [first] }
}

pub fn Session.run(edit self, minutes: Size) {
  for _ in 0..minutes {
    moving = Place.all.filter(place => @floor.is_under_test(place))
    @advance()
    for place in moving { @note(findings.take_reading(@floor, place)) }
  }
}

fn Session.note(edit self, reading: Reading) {
  @readings.retain(other => other.place != reading.place or other.command != reading.command)
  @readings.push(reading)
}

pub fn Session.readings_of(self, place: Place) -> List<Reading> {
  @readings.filter(reading => reading.place == place).sorted_by(reading => reading.command)
}

pub fn Session.start_trial(edit self, movement: Movement, place: Place) {
  @floor.start_trial(movement, place)
}

fn Session.advance(edit self) {
  ballots = @floor.ballots()
  counted = @floor.counted_requests()
  ignored = @floor.controller.ignored
  @wasted_watt_minutes += @floor.air.fan_watts() - @twin.air.fan_watts()

  @floor.advance()
  @twin.advance()
  @history.push(Sample {
    minute: @floor.minute,
    pressure: @floor.controller.pressure,
    twin_pressure: @twin.controller.pressure,
    ballots,
    commands: @floor.rooms.map(room => Int(room.command)),
    counted,
    ignored,
  })

  if @history.size > history_minutes + 1 { _ = @history.remove(0) }
}

// What the tests found in the room no longer holds, so it's forgotten.
pub fn Session.set_fault(edit self, place: Place, fault: Fault?) {
  @floor.set_fault(place, fault)
  @readings.retain(reading => reading.place != place)
}

pub fn Session.set_ignored(edit self, ignored: Ignored) { @floor.set_ignored(ignored) }

pub fn Session.set_excluded(edit self, place: Place, is_excluded: Bool) {
  @floor.set_excluded(place, is_excluded)
}

// A day on which a fault appeared after `sound_for` minutes, and has had `faulty_for` to work.
pub fn Session.with_fault(
  place: Place,
  fault: Fault,
  sound_for: Size,
  faulty_for: Size,
) -> Session {
  var session = Session()
  session.run(sound_for)
  session.set_fault(place, fault)
  session.run(faulty_for)
  session
}
