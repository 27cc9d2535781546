// How a service call went: whether it passed, and what was done in it.
import ./costs
import ./exercises { arrival_minute }
import ./jobs { Job }
import ./places { Place }
import ./room { Room }
import ./service { LogEntry, ServiceCall, was_mended }

pub const most_ignored_to_pass = 1
pub const pressure_margin = 40

type Condition = Int where 1 <= it <= 6

const conditions: List<Condition> = [1, 2, 3, 4, 5, 6]

// The ways to miss each of the six conditions, with what's at issue.
pub type Unmet =
  | faults_left(List<Place>)
  | needless_repairs(List<Place>)
  | excluded(List<Place>)
  | ignoring(Int)
  | uncomfortable(List<Room>)
  | pressure(actual: Int, sound: Int)

pub table condition_number(unmet: Unmet) -> Int {
  :faults_left(_)      => 1
  :needless_repairs(_) => 2
  :excluded(_)         => 3
  :ignoring(_)         => 4
  :uncomfortable(_)    => 5
  :pressure(_, _)      => 6
}

pub type Outcome = done | needless | unfinished

// `wasted_watt_hours` is negative if energy was saved.
pub data Report {
  job: Job,
  unmet: List<Unmet>,
  minutes: Int,
  wasted_watt_hours: Int,
  log: List<(LogEntry, Outcome)>,
}

pub fn Report.is_passed(self) -> Bool { @unmet.is_empty() }

// The six conditions, as the guide gives them. This uses none of the constants that it checks.
spec fn holds(call: ServiceCall, condition: Int) -> Bool {
  floor = call.session.floor
  match condition {
    1 => every place: Place { floor.room(place).fault is none }
    2 => call.needless.is_empty()
    3 => every place: Place { not floor.is_excluded(place) }
    4 => floor.controller.ignored <= 1
    5 => floor.rooms.all(room => room.comfort() == :comfortable)
    else => floor.controller.pressure < call.session.twin.controller.pressure + 40
  }
}

// Whether this has just the rooms at issue, or the true figures.
spec fn is_true_of(call: ServiceCall, unmet: Unmet) -> Bool {
  floor = call.session.floor
  every place: Place {
    match unmet {
      :faults_left(places) => places.has(place) == (floor.room(place).fault is not none)
      :needless_repairs(places) => places.has(place) == call.needless.any(it => it.place == place)
      :excluded(places) => places.has(place) == floor.is_excluded(place)
      :ignoring(count) => count == floor.controller.ignored
      :uncomfortable(rooms) =>
        rooms.any(it => it.place == place) == (floor.room(place).comfort() != :comfortable)
      :pressure(actual, sound) =>
        actual == floor.controller.pressure and sound == call.session.twin.controller.pressure
    }
  }
}

pub fn Report.new(call: ServiceCall) -> Report {
  // A call passes just when all six conditions hold.
  claim result.is_passed() == every condition in 1..=6 { holds(call, condition) }

  // Just the conditions that are unmet are listed, each with what's at issue.
  claim every condition in 1..=6 {
    result.unmet.any(unmet => condition_number(unmet) == condition) != holds(call, condition)
  }

  claim every unmet in result.unmet { is_true_of(call, unmet) }

  // Nobody passes without the right repair for each of the job's faults, in its own room.
  claim every place: Place {
    if result.is_passed() and call.job.faults.has(place) {
      was_mended(call.job, place, call.log, call.session.floor.minute)
    }
  }

  claim result.job == call.job and result.minutes == call.session.floor.minute - 150
  claim result.log.map(line => line.0) == call.log

  Report {
    job: call.job,
    unmet: conditions.filter_map(condition => check(call, condition)),
    minutes: call.session.floor.minute - arrival_minute,
    wasted_watt_hours: costs.watt_hours(call.session.wasted_watt_minutes - call.wasted_on_arrival),
    log: call.log.map(entry => (entry, outcome_of(call, entry))),
  }
}

// What's at issue, or none if the condition holds.
fn check(call: ServiceCall, condition: Condition) -> Unmet? {
  claim (result is none) == holds(call, condition)
  claim if result is some(unmet) {
    condition_number(unmet) == condition and is_true_of(call, unmet)
  }

  floor = call.session.floor
  match condition {
    1 => {
      faulty = Place.all.filter(place => floor.room(place).fault is not none)
      if faulty.is_empty() { none } else { :faults_left(faulty) }
    }
    2 => {
      worked_on = Place.all.filter(place => call.needless.any(repair => repair.place == place))
      if worked_on.is_empty() { none } else { :needless_repairs(worked_on) }
    }
    3 => {
      excluded = Place.all.filter(place => floor.is_excluded(place))
      if excluded.is_empty() { none } else { :excluded(excluded) }
    }
    4 => {
      ignored = floor.controller.ignored
      if ignored <= most_ignored_to_pass { none } else { :ignoring(ignored) }
    }
    5 => {
      suffering = floor.rooms.filter(room => room.comfort() != :comfortable)
      if suffering.is_empty() { none } else { :uncomfortable(suffering) }
    }
    6 => {
      (actual, sound) = (floor.controller.pressure, call.session.twin.controller.pressure)
      if actual < sound + pressure_margin { none } else { :pressure(actual, sound) }
    }
  }
}

fn outcome_of(call: ServiceCall, entry: LogEntry) -> Outcome {
  if not entry.is_finished_by(call.session.floor.minute) { return :unfinished }
  is_needless = call.needless.any(repair => repair.log_entry() == entry)
  if is_needless { :needless } else { :done }
}
