// The fan's controller, which trims and responds. Once a minute it counts the rooms' requests. If
// there are more than it's set to ignore it raises the pressure, and otherwise it lowers it,
// as far as the lowest pressure that it's set to.
import ./places { Place }

pub const least_pressure = 60
pub const most_pressure = 400
pub const most_lowest = 300
pub const most_ignored = 8

// This is for one room, in one minute.
pub const most_requests = 3

pub const trim = 4
pub const response_per_request = 5
pub const most_response = 15

pub type Pascals = Int where least_pressure <= it <= most_pressure
pub type Lowest = Int where least_pressure <= it <= most_lowest
pub type Ignored = Int where 0 <= it <= most_ignored
pub type Requests = Int where 0 <= it <= most_requests

// What one room asks for in one minute.
pub data Ballot { place: Place, requests: Requests }

// The count of requests, as the rules mean it: each request of each room that has a vote.
pub spec fn tally(ballots: [Ballot], excluded: Set<Place>) -> Int {
  ballots.filter(ballot => not excluded.has(ballot.place)).sum(ballot => Int(ballot.requests))
}

pub type Controller {
  pub readonly pressure: Pascals,
  pub readonly ignored: Ignored = 1,
  pub readonly lowest: Lowest = least_pressure,
  pub readonly excluded: Set<Place> = Set(),
}
  // Only a vote moves the pressure, and a vote doesn't change its own terms.
  claim every method except [hold_vote] { @pressure == old @pressure }
  claim every method except [set_ignored] { @ignored == old @ignored }
  claim every method except [set_lowest] { @lowest == old @lowest }
  claim every method except [set_excluded] { identical(@excluded, old @excluded) }

pub fn Controller.new(pressure: Pascals) -> Controller { Controller { pressure } }

pub fn Controller.set_ignored(edit self, ignored: Ignored) {
  claim @ignored == ignored

  @ignored = ignored
}

// This may leave the pressure below the setting, since only requests may raise it.
pub fn Controller.set_lowest(edit self, lowest: Lowest) {
  claim @lowest == lowest

  @lowest = lowest
}

pub fn Controller.set_excluded(edit self, place: Place, is_excluded: Bool) {
  claim @excluded.has(place) == is_excluded
  claim every other: Place {
    other == place or @excluded.has(other) == (old @excluded).has(other)
  }

  if is_excluded { @excluded.add(place) } else { @excluded.swap_remove(place) }
}

// The number of requests from rooms that have a vote.
pub fn Controller.count(self, ballots: [Ballot]) -> Int {
  claim result == tally(ballots, @excluded)

  ballots.sum(ballot => if @excluded.has(ballot.place) { 0 } else { Int(ballot.requests) })
}

pub fn Controller.can_trim(self) -> Bool { @pressure > @lowest }

// The pressure that a count of requests leads to.
pub fn Controller.pressure_after(self, count: Int) -> Pascals {
  // Pressure rises only when the count of requests exceeds the number set to be ignored.
  claim (result > @pressure) == (count > @ignored and @pressure < most_pressure)

  // Otherwise it falls, and either way it moves by a small step.
  claim (result < @pressure) == (count <= @ignored and @pressure > @lowest)
  claim -4 <= result - @pressure <= 15

  // It's never trimmed to less than the setting, and only the setting cuts a trim short.
  claim if result < @pressure { result >= @lowest }
  claim if result < @pressure { result == @pressure - 4 or result == @lowest }

  if count <= @ignored {
    return if @can_trim() { max(@pressure - trim, @lowest) } else { @pressure }
  }

  response = min((count - @ignored) * response_per_request, most_response)
  min(@pressure + response, most_pressure)
}

pub fn Controller.hold_vote(edit self, ballots: [Ballot]) {
  claim @pressure == (old self).pressure_after((old self).count(ballots))

  // However much excluded rooms ask for, they can't raise the pressure.
  claim if ballots.all(ballot => ballot.requests == 0 or @excluded.has(ballot.place)) {
    @pressure <= old @pressure
  }

  @pressure = @pressure_after(@count(ballots))
}
