// The whole floor at one minute: the rooms, the controller, and the air that's moving between them.
import ./airflow { Flow }
import ./controller { Ballot, Controller, Ignored, Lowest, Requests, tally }
import ./ducts { Air }
import ./faults { Fault }
import ./places { Place, room_count }
import ./room { Room, requests_for }
import ./work { DamperTest, Work }

// This is more than a sound floor needs, so a new day begins with the controller trimming.
pub const starting_pressure = 220

pub type Floor {
  pub readonly minute: Size = 0,
  pub readonly rooms: List<Room>,
  pub readonly controller: Controller,
  pub readonly air: Air,
  pub readonly work: Work? = none,
}
  claim @rooms.size == room_count and @air.flow.rooms.size == room_count
  claim every place: Place { @rooms[Int(place)].place == place }
  // The ducts are at the controller's pressure, and the air is what that drives through the dampers
  // as they stand now.
  claim @air.pressures.first() == F64(@controller.pressure)
  claim identical(@air, air_in(@rooms, @controller.pressure))
  // Only a minute's vote moves the pressure, and only the trainee changes who and what is counted.
  claim every method except [advance] {
    @minute == old @minute and @controller.pressure == old @controller.pressure
  }
  claim every method except [set_ignored] { @controller.ignored == old @controller.ignored }
  claim every method except [set_lowest] { @controller.lowest == old @controller.lowest }
  claim every method except [set_excluded] {
    identical(@controller.excluded, old @controller.excluded)
  }
  // Only time and faults change a room.
  claim every method except [advance, set_fault] { identical(@rooms, old @rooms) }

pub fn Floor.new() -> Floor {
  rooms = Place.all.map(place => Room(place))
  Floor { rooms, controller: Controller(starting_pressure), air: air_in(rooms, starting_pressure) }
}

fn air_in(rooms: [Room], pressure: Size) -> Air {
  claim identical(result, ducts.solve(pressure, rooms.map(room => room.conductance())))

  ducts.solve(pressure, rooms.map(room => room.conductance()))
}

pub fn Floor.room(self, place: Place) -> Room { @rooms[Int(place)] }

pub fn Floor.flow_to(self, place: Place) -> Flow { @air.flow.rooms[Int(place)] }

pub fn Floor.requests_from(self, place: Place) -> Requests {
  // A room asks just when its own damper is told to open up and its own air is short.
  spec own = @rooms[Int(place)]
  claim (result > 0)
    == (own.command >= 95 and @air.flow.rooms[Int(place)] * 100 < own.wanted() * 95)

  asking = @room(place)
  requests_for(asking.command, @flow_to(place), asking.wanted())
}

pub fn Floor.ballots(self) -> List<Ballot> {
  // Each room has one ballot, whether or not it will be counted.
  claim result.size == room_count
  claim every place: Place {
    result[Int(place)].place == place and result[Int(place)].requests == @requests_from(place)
  }

  Place.all.map(place => Ballot { place, requests: @requests_from(place) })
}

pub fn Floor.counted_requests(self) -> Int {
  claim result == tally(@ballots(), @controller.excluded)

  @controller.count(@ballots())
}

pub fn Floor.is_excluded(self, place: Place) -> Bool { @controller.excluded.has(place) }

pub fn Floor.is_under_test(self, place: Place) -> Bool {
  @work is some(work) and work.kind is :testing(_) and work.holds(place)
}

pub fn Floor.advance(edit self) {
  claim @minute == old @minute + 1

  // Pressure rises only when the count of requests exceeds the number set to be ignored.
  claim if @controller.pressure > old @controller.pressure {
    (old self).counted_requests() > old @controller.ignored
  }

  // The vote is always acted on.
  claim @controller.pressure == (old @controller).pressure_after((old self).counted_requests())

  // With or without a vote, a room warms and moves its damper by its own air and any test alone.
  claim every i, before in old @rooms {
    held = (old @work)?.opening_for(before.place)
    identical(@rooms[i], before.after_minute(old @minute, (old self).flow_to(before.place), held))
  }

  // Time alone starts no test, and neither makes nor mends a fault.
  claim if old @work is none { @work is none }
  claim @work == (old @work)?.after_minute()
  claim every i, room in @rooms { room.fault == (old @rooms)[i].fault }

  rooms = @rooms.map(room => @room_after_minute(room))
  @controller.hold_vote(@ballots())
  @air = air_in(rooms, @controller.pressure)
  @rooms = rooms
  @work = @work?.after_minute()
  @minute += 1
}

fn Floor.room_after_minute(self, room: Room) -> Room {
  room.after_minute(@minute, @flow_to(room.place), @work?.opening_for(room.place))
}

// Only one test or repair runs at a time, so these two do nothing if there's one under way.
pub fn Floor.start_test(edit self, test: DamperTest, place: Place) {
  if @work is none { @work = Work(:testing(test), place) }
}

pub fn Floor.start_repair(edit self, place: Place) {
  if @work is none { @work = Work(:repairing, place) }
}

pub fn Floor.drop_work(edit self) { @work = none }

pub fn Floor.set_fault(edit self, place: Place, fault: Fault?) {
  claim @controller.pressure == old @controller.pressure
  claim @room(place).fault == fault
  claim every i, before in old @rooms {
    @rooms[i].command == before.command
      and identical(@rooms[i].temperature, before.temperature)
      and (before.place == place or @rooms[i].fault == before.fault)
  }

  @rooms[Int(place)].set_fault(fault)
  @air = air_in(@rooms, @controller.pressure)
}

pub fn Floor.set_ignored(edit self, ignored: Ignored) {
  claim @controller.ignored == ignored

  @controller.set_ignored(ignored)
}

pub fn Floor.set_lowest(edit self, lowest: Lowest) {
  claim @controller.lowest == lowest

  @controller.set_lowest(lowest)
}

pub fn Floor.set_excluded(edit self, place: Place, is_excluded: Bool) {
  // A room loses its vote and nothing else, so it keeps its damper, its air and its discomfort.
  claim identical(self, Floor { ..old self, controller: @controller })
  claim every other: Place {
    @is_excluded(other) == if other == place { is_excluded } else { (old self).is_excluded(other) }
  }

  @controller.set_excluded(place, is_excluded)
}

// Every damper on every floor is at least at its minimum, whether or not its room has a vote.
pub proof fn keeps_minimum_opening(floor: Floor, place: Place) {
  claim floor.room(place).opening() >= place.minimum
  claim floor.room(place).command >= place.minimum

  // Whatever the table of rooms says, nobody is shut in without fresh air.
  claim floor.room(place).opening() >= 15
}
