import ./controller { Lowest }
import ./faults { Fault, Kind }

test "the faulty room is named as the driver all day" {
  place = each(Place.all)
  var session = Session.with_fault(place, each(Kind.all).typical, 30, 90)
  for _ in 0..60 {
    expect situation(session) == :driven_by([place])
    session.run(10)
  }
}

fn pressures(session: Session) -> (Int, Int) {
  (session.floor.controller.pressure, session.twin.controller.pressure)
}

test "a 1,000 W heater in Support drives the fan at every minute from 8:45 to 15:43" {
  var session = Session.with_fault(:support, :heater(1000), 0, 0)
  for minute in 0..=464 {
    expect situation(session) == if 45 <= minute <= 463 { :driven_by([:support]) } else { :settled }
    if minute == 57 { expect pressures(session) == (173, 136) }
    session.run(1)
  }
}

test "the votes of a room that's excluded or repaired don't keep the headline on the fan" {
  var session = Session.with_fault(:support, :heater(1000), 0, 60)
  if each(false, true) {
    session.set_excluded(:support, true)
  } else {
    session.set_fault(:support, none)
  }

  expect situation(session) == :easing and pressures(session) == (179, 133)
  session.run(1)
  expect situation(session) == :settled and pressures(session) == (175, 138)
}

test "nobody is blamed on a sound floor, however many requests are ignored" {
  var session = Session()
  session.set_ignored(each(0, 1, 2, 8))
  for _ in 0..600 {
    session.run(1)
    expect situation(session) == :settled
  }
}

test "excluding the driver eases the fan, and leaves the room uncomfortable" {
  var session = Session.with_fault(:studio, :crushed(85), 30, 90)
  session.set_excluded(:studio, true)
  expect situation(session) == :easing
  session.run(90)
  expect situation(session) == :uncomfortable([:studio])
}

test "the lowest pressure is blamed once the fan is on it or below it, 40 Pa over a sound floor" {
  var session = Session()
  session.set_lowest(200)
  session.run(60)
  expect session.floor.controller.pressure == 200 and session.twin.controller.pressure == 133
  for (lowest, expected) in [(190, Situation.easing), (200, :held_up), (210, :held_up)] {
    session.set_lowest(lowest)
    expect situation(session) == expected
  }

  for (lowest, expected) in [(173, Situation.held_up), (172, :settled)] {
    session = Session()
    session.set_lowest(lowest)
    session.run(60)
    expect situation(session) == expected
  }
}

test "a room that wins the vote is named, even while the fan rests on its lowest pressure" {
  var session = Session()
  session.set_lowest(200)
  session.run(60)
  session.set_fault(:boardroom, :stuck(25))
  while session.floor.counted_requests() <= 1 {
    expect situation(session) == :held_up
    session.run(1)
  }

  expect session.floor.controller.pressure == 200 and situation(session) == :driven_by([:boardroom])
}

// The steps keep to three rooms and to small numbers, so that most of them change the headline.
const troubled: List<Place> = [:boardroom, :support, :legal]

type Troubled = Int where 0 <= it <= 2
type Few = Int where 0 <= it <= 6

type Step =
  | wait(Few)
  | repair(Troubled)
  | finish_repair(Troubled, Kind)
  | damage(Troubled, Fault)
  | ignore(Few)
  | set_lowest(Lowest)
  | exclude(Troubled, Bool)

fn requests_now(session: Session) -> List<Int> {
  Place.all.map(place => Int(session.floor.requests_from(place)))
}

// Each room's requests at a past vote, and how far it left the fan above the sound floor's.
data Vote { requests: List<Int>, gap: Int }

fn gap_now(session: Session) -> Int {
  session.floor.controller.pressure - session.twin.controller.pressure
}

// The rooms that win with these requests, as things are set now.
fn winners(session: Session, requests: [Int]) -> List<Place> {
  voters = Place.all.filter(place => not session.floor.is_excluded(place))
  if voters.sum(place => requests[Int(place)]) <= session.floor.controller.ignored { return [] }
  voters.filter(place => requests[Int(place)] > 0)
}

// Whom to name, by this minute's vote and a diary of the earlier ones.
fn blamed(session: Session, diary: List<Vote>) -> List<Place> {
  recent = diary.reversed()[..min(diary.size, 10)]
  was_driven = recent.any(vote => vote.gap >= 40 and not winners(session, vote.requests).is_empty())
  if gap_now(session) < 40 and not was_driven { return [] }
  for requests in [requests_now(session)] + recent.map(vote => vote.requests) {
    places = winners(session, requests)
    if not places.is_empty() { return places }
  }

  []
}

// A floor with its fan at the highest, or one that's hunting about 40 Pa above a sound floor's.
fn troubled_session(is_mild: Bool) -> Session {
  if is_mild { return Session.with_fault(:support, :heater(1000), 0, 44) }
  var session = Session()
  for place in troubled { session.set_fault(place, :stuck(25)) }
  session.run(60)
  session
}

test "the headline goes by a diary from which each repair erases its room" (steps: List<Step>) {
  var session = troubled_session(each(false, true)), diary = List<Vote>()
  for step in [Step.wait(5), Step.wait(5)] + steps {
    match step {
      :wait(minutes) => for _ in 0..minutes {
        requests = requests_now(session)
        session.run(1)
        diary.push(Vote { requests, gap: gap_now(session) })
      }
      :repair(i) => {
        session.set_fault(troubled[i], none)
        for edit vote in diary { vote.requests[Int(troubled[i])] = 0 }
      }
      :finish_repair(i, kind) => {
        _ = session.finish_repair(troubled[i], kind)
        for edit vote in diary { vote.requests[Int(troubled[i])] = 0 }
      }
      :damage(i, fault) => session.set_fault(troubled[i], fault)
      :ignore(count) => session.set_ignored(count)
      :set_lowest(lowest) => session.set_lowest(lowest)
      :exclude(i, is_excluded) => session.set_excluded(troubled[i], is_excluded)
    }

    match situation(session) {
      :driven_by(places) => expect places == blamed(session, diary)
      :easing | :held_up => expect blamed(session, diary).is_empty() and gap_now(session) >= 40
      else => expect blamed(session, diary).is_empty() and gap_now(session) < 40
    }
  }
}
