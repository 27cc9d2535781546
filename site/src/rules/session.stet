// A training session. Beside the trainee's floor runs a sound twin, which has no faults and keeps
// the usual settings, so the gap between the two is what the trainee's floor wastes.
import ./controller { Ballot, Ignored, Lowest, least_pressure, tally }
import ./faults { Fault, Kind }
import ./findings { Reading }
import ./floor { Floor }
import ./places { Place }
import ./work { DamperTest }

pub const history_minutes = 240

// The floor at one minute, and the vote that led to its pressure.
pub data Sample {
  minute: Size,
  pressure: Int,
  twin_pressure: Int,
  ballots: List<Ballot> = [],
  commands: List<Int> = [],
  excluded: Set<Place> = Set(),
  counted: Int = 0,
  ignored: Int = 0,
  lowest: Int = least_pressure,
}

pub fn Sample.requests_from(self, place: Place) -> Int {
  claim (result > 0) == @ballots.any(ballot => ballot.place == place and ballot.requests > 0)

  @ballots.sum(ballot => if ballot.place == place { Int(ballot.requests) } else { 0 })
}

pub fn latest(history: [Sample], minutes: Size) -> [Sample] {
  claim result.size == min(history.size, minutes)
  claim every back in 1..=result.size {
    identical(result[result.size - back], history[history.size - back])
  }

  history[max(history.size - minutes, 0)..]
}

pub type Session {
  pub readonly floor: Floor,
  pub readonly twin: Floor,
  pub readonly history: List<Sample>,
  pub readonly wasted_watt_minutes: Int = 0,
  // The minute of each room's latest repair.
  pub readonly repaired_at: Map<Place, Size> = Map(),
  readings: List<Reading> = [],
}
  // Whatever the trainee does, the pressure changes only at a recorded vote, and it rises only if
  // that vote counted more requests than it ignored.
  claim @history.size > 0 and @history[@history.size - 1].pressure == @floor.controller.pressure
  claim every i in 1..@history.size {
    @history[i].pressure <= @history[i - 1].pressure or @history[i].counted > @history[i].ignored
  }
  // No vote trims the pressure to less than the lowest that was set for it.
  claim every i in 1..@history.size {
    @history[i].pressure >= min(@history[i - 1].pressure, @history[i].lowest)
  }
  // A vote's count is that of its own ballots, less those of the rooms that were excluded from it.
  claim every sample in @history { sample.counted == tally(sample.ballots, sample.excluded) }
  // No minute is missing from the record.
  claim @history.size == min(@floor.minute, history_minutes) + 1
  claim every i, sample in @history { sample.minute == @floor.minute - (@history.size - 1 - i) }
  // Only time passing adds to the record, and so only that can move the pressure.
  claim every method except [run, advance] { identical(@history, old @history) }
  // Each new vote is held on the terms that the trainee had set.
  claim every method {
    terms = old @floor.controller
    every sample in @history {
      if sample.minute > old @floor.minute {
        sample.ignored == terms.ignored
          and sample.lowest == terms.lowest
          and identical(sample.excluded, terms.excluded)
      }
    }
  }
  claim every method except [set_ignored] {
    @floor.controller.ignored == old @floor.controller.ignored
  }
  claim every method except [set_lowest] {
    @floor.controller.lowest == old @floor.controller.lowest
  }
  claim every method except [set_excluded] {
    identical(@floor.controller.excluded, old @floor.controller.excluded)
  }
  // A repair is neither forgotten nor dated ahead, so each later vote comes after it.
  claim every method except [set_fault, finish_repair, record_repair] {
    identical(@repaired_at, old @repaired_at)
  }
  claim every _, minute in @repaired_at { minute <= @floor.minute }
  // The twin keeps the same time, and nothing that the trainee does reaches it.
  claim @twin.minute == @floor.minute
  claim @history[@history.size - 1].twin_pressure == @twin.controller.pressure
  claim every method except [run, advance] { identical(@twin, old @twin) }
  claim @twin.controller.ignored == 1 and @twin.controller.excluded.is_empty()
  claim @twin.controller.lowest == 60
  claim @twin.work is none and @twin.rooms.all(room => room.fault is none)

pub fn Session.new() -> Session {
  claim result.floor.minute == 0 and result.floor.work is none
  claim result.floor.controller.lowest == 60
  claim every place: Place { result.floor.room(place).fault is none }

  start = Floor()
  pressure = start.controller.pressure
  commands = start.rooms.map(room => Int(room.command))
  first = Sample { minute: 0, pressure, twin_pressure: pressure, commands }
  Session { floor: start, twin: start, history: [first] }
}

pub fn Session.run(edit self, minutes: Size) {
  claim @floor.minute == old @floor.minute + minutes

  // Time alone neither makes nor mends a fault, and only moves on the work that's under way.
  claim every place: Place { @floor.room(place).fault == (old @floor).room(place).fault }
  claim if old @floor.work is none { @floor.work is none }
  claim if minutes == 1 { @floor.work == (old @floor.work)?.after_minute() }

  for done in 0..minutes {
    invariant if done == 0 { @floor.work == old @floor.work }

    tested = Place.all.filter(place => @floor.is_under_test(place))
    @advance()
    for place in tested { @note(findings.take_reading(@floor, place)) }
  }
}

fn Session.note(edit self, reading: Reading) {
  @readings.retain(other => other.place != reading.place or other.command != reading.command)
  @readings.push(reading)
}

pub fn Session.readings_of(self, place: Place) -> List<Reading> {
  @readings.filter(reading => reading.place == place).sorted_by(reading => reading.command)
}

pub fn Session.start_test(edit self, test: DamperTest, place: Place) {
  @floor.start_test(test, place)
}

pub fn Session.start_repair(edit self, place: Place) { @floor.start_repair(place) }

pub fn Session.drop_work(edit self) { @floor.drop_work() }

fn Session.advance(edit self) {
  spec before = old @floor
  claim @floor.minute == before.minute + 1
  claim @floor.controller.pressure == before.controller.pressure_after(before.counted_requests())
  claim @floor.work == before.work?.after_minute()
  claim every place: Place { @floor.room(place).fault == before.room(place).fault }

  // The twin goes by its own vote and its own air.
  spec twin = old @twin
  claim @twin.controller.pressure == twin.controller.pressure_after(twin.counted_requests())
  claim every i, room in twin.rooms {
    identical(@twin.rooms[i], room.after_minute(twin.minute, twin.flow_to(room.place), none))
  }

  // The new vote comes after every repair so far.
  claim every place: Place { not @is_repaired_since(@history[@history.size - 1], place) }

  // The record has the ballots that the rooms really cast, and its past isn't rewritten.
  claim @history[@history.size - 1].ballots == before.ballots()
  claim every back in 1..@history.size {
    identical(@history[@history.size - 1 - back], (old @history)[old @history.size - back])
  }

  ballots = @floor.ballots()
  counted = @floor.counted_requests()
  ignored = @floor.controller.ignored
  @wasted_watt_minutes += @floor.air.fan_watts() - @twin.air.fan_watts()

  @floor.advance()
  @twin.advance()
  @history.push(Sample {
    minute: @floor.minute,
    pressure: @floor.controller.pressure,
    twin_pressure: @twin.controller.pressure,
    ballots,
    commands: @floor.rooms.map(room => Int(room.command)),
    excluded: @floor.controller.excluded,
    counted,
    ignored,
    lowest: @floor.controller.lowest,
  })

  if @history.size > history_minutes + 1 { _ = @history.remove(0) }
}

pub fn Session.set_fault(edit self, place: Place, fault: Fault?) {
  // Taking a fault away is a repair, of that room alone. Changing a fault isn't one.
  claim every other: Place {
    if other == place and fault is none {
      @repaired_at.get(other) == @floor.minute
    } else {
      @repaired_at.get(other) == (old @repaired_at).get(other)
    }
  }

  claim every other: Place {
    @floor.room(other).fault == if other == place { fault } else { (old @floor).room(other).fault }
  }

  // Every vote on record comes before the repair.
  claim if fault is none { @history.all(sample => @is_repaired_since(sample, place)) }

  @floor.set_fault(place, fault)
  if fault is none { @record_repair(place) } else { @forget_readings(place) }
}

// Takes the room's fault away if it's of this kind, and returns whether it was.
pub fn Session.finish_repair(edit self, place: Place, kind: Kind) -> Bool {
  claim result == ((old @floor).room(place).fault?.kind() == kind)
  claim @floor.work == old @floor.work
  claim every other: Place {
    @floor.room(other).fault
      == if result and other == place { none } else { (old @floor).room(other).fault }
  }

  // Needless or not, it's a repair of that room alone, after every vote on record.
  claim every other: Place {
    @repaired_at.get(other)
      == if other == place { some(@floor.minute) } else { (old @repaired_at).get(other) }
  }

  claim @history.all(sample => @is_repaired_since(sample, place))

  is_needed = @floor.room(place).fault?.kind() == kind
  if is_needed { @floor.set_fault(place, none) }
  @record_repair(place)
  is_needed
}

fn Session.record_repair(edit self, place: Place) {
  claim every other: Place {
    @repaired_at.get(other)
      == if other == place { some(@floor.minute) } else { (old @repaired_at).get(other) }
  }

  @forget_readings(place)
  @repaired_at[place] = @floor.minute
}

// What the tests found in a room no longer holds once it's been changed or worked on.
fn Session.forget_readings(edit self, place: Place) {
  @readings.retain(reading => reading.place != place)
}

// A sample's vote was held in the minute before it, so a repair at its own minute came later.
pub fn Session.is_repaired_since(self, sample: Sample, place: Place) -> Bool {
  @repaired_at.get(place) is some(minute) and minute >= sample.minute
}

pub fn Session.set_ignored(edit self, ignored: Ignored) {
  claim @floor.controller.ignored == ignored

  @floor.set_ignored(ignored)
}

pub fn Session.set_lowest(edit self, lowest: Lowest) {
  claim @floor.controller.lowest == lowest

  @floor.set_lowest(lowest)
}

pub fn Session.set_excluded(edit self, place: Place, is_excluded: Bool) {
  claim identical(@floor.rooms, old @floor.rooms) and identical(@floor.air, old @floor.air)
  claim @floor.work == old @floor.work
  claim every other: Place {
    was_excluded = (old @floor).is_excluded(other)
    @floor.is_excluded(other) == if other == place { is_excluded } else { was_excluded }
  }

  @floor.set_excluded(place, is_excluded)
}

// A day on which a fault appeared after `sound_for` minutes, and has had `faulty_for` to work.
pub fn Session.with_fault(
  place: Place,
  fault: Fault,
  sound_for: Size,
  faulty_for: Size,
) -> Session {
  var session = Session()
  session.run(sound_for)
  session.set_fault(place, fault)
  session.run(faulty_for)
  session
}
