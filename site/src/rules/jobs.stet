// What a service call starts from: a few faults, and the settings that someone has left behind.
import random
import ./controller { Ignored }
import ./exercises { arrival_minute, fault_minute, hidden_faults }
import ./faults { Fault }
import ./floor { Floor }
import ./places { Place }
import ./session { Session }

pub const most_faults = 3

pub data Job {
  faults: Map<Place, Fault> = Map(),
  excluded: Set<Place> = Set(),
  ignored: Ignored = 1,
} where faults.size <= most_faults

pub fn Job.draw(seed: Int) -> Job {
  var rng = random.new(seed), faults = Map<Place, Fault>()
  count = rng.between(2, most_faults)
  for place in rng.sample(Place.all, count) {
    choices = hidden_faults(place)
    faults[place] = choices[rng.below(choices.size)]
  }

  Job { faults, excluded: Set.of([Place.all[rng.below(Place.all.size)]]) }
}

// The floor's present faults and settings, but for its lowest pressure, unless it has too many
// faults.
pub fn Job.of_floor(floor: Floor) -> Job? {
  claim (result is none) == (floor.rooms.count(room => room.fault is not none) > 3)
  claim if result is some(job) {
    job.ignored == floor.controller.ignored and every place: Place {
      job.faults.get(place) == floor.room(place).fault
        and job.excluded.has(place) == floor.is_excluded(place)
    }
  }

  var faults = Map<Place, Fault>()
  for i, room in floor.rooms {
    invariant faults.size == floor.rooms[..i].count(it => it.fault is not none)
    invariant every place: Place {
      faults.get(place) == if Int(place) < i { floor.room(place).fault } else { none }
    }

    if room.fault is some(fault) { faults[room.place] = fault }
  }

  if faults.size > most_faults { return none }
  Job { faults, excluded: floor.controller.excluded, ignored: floor.controller.ignored }
}

// The day as the trainee finds it. The settings came into force with the faults.
pub fn Job.session(self) -> Session {
  claim result.floor.minute == arrival_minute and result.floor.work is none
  claim result.floor.controller.ignored == @ignored and result.floor.controller.lowest == 60
  claim every place: Place {
    result.floor.room(place).fault == @faults.get(place)
      and result.floor.is_excluded(place) == @excluded.has(place)
  }

  var session = Session()
  session.run(fault_minute)
  session.set_ignored(@ignored)
  for i, place in Place.all {
    invariant session.floor.minute == fault_minute and session.floor.work is none
    invariant session.floor.controller.ignored == @ignored
    invariant every other: Place {
      session.floor.room(other).fault == if Int(other) < i { @faults.get(other) } else { none }
    }

    invariant every other: Place {
      Int(other) >= i or session.floor.is_excluded(other) == @excluded.has(other)
    }

    if @faults.get(place) is some(fault) { session.set_fault(place, fault) }
    session.set_excluded(place, @excluded.has(place))
  }

  session.run(arrival_minute - fault_minute)
  session
}
