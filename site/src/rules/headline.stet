// Decides what the headline is about: who or what keeps the fan up, or else how the rooms feel.
import ./controller { tally }
import ./places { Place }
import ./session { Sample, Session, latest }

pub type Situation =
  | driven_by(List<Place>)
  | easing
  | held_up
  | uncomfortable(List<Place>)
  | settled

// The controller hunts up and down by itself, so a smaller gap from the twin means nothing.
const telling_gap = 40

// A room that holds the pressure steady wins only some of the votes, so several are looked at.
const driving_minutes = 10

// This goes by the repair's own date, so that a slip in `is_repaired_since` can't hide.
spec fn has_asked_since_repair(session: Session, place: Place) -> Bool {
  latest(session.history, driving_minutes).any(sample => {
    sample.requests_from(place) > 0
      and if session.repaired_at.get(place) is some(minute) { sample.minute > minute } else { true }
  })
}

// Whether a past vote is won as things are set now, without what a room asked before its repair.
spec fn still_wins(session: Session, sample: Sample) -> Bool {
  standing = sample.ballots.filter(ballot => {
    not (session.repaired_at.get(ballot.place) is some(minute) and minute >= sample.minute)
  })

  tally(standing, session.floor.controller.excluded) > session.floor.controller.ignored
}

pub fn situation(session: Session) -> Situation {
  // No room's discomfort is left out, whether or not it has a vote, and one that has no vote is
  // never blamed for the fan.
  claim every place: Place {
    is_comfortable = session.floor.room(place).comfort() == :comfortable
    match result {
      :settled => is_comfortable
      :uncomfortable(places) => places.has(place) != is_comfortable
      :driven_by(places) => not (places.has(place) and session.floor.is_excluded(place))
      :easing | :held_up => session.floor.controller.pressure > session.twin.controller.pressure
    }
  }

  // The headline agrees with this minute's vote. If that's won, its winners are the ones named.
  spec is_won = session.floor.counted_requests() > session.floor.controller.ignored
  claim not (is_won and result is :easing | :held_up)
  claim every place: Place {
    if is_won and result is :driven_by(places) {
      places.has(place)
        == (session.floor.requests_from(place) > 0 and not session.floor.is_excluded(place))
    }
  }

  // A won vote that leaves the fan 40 Pa above the sound floor's keeps rooms named for ten votes,
  // however the gap moves. At any other time, the headline is about the fan just while it's that
  // high.
  spec is_high = session.floor.controller.pressure - session.twin.controller.pressure >= 40
  spec was_driven = latest(session.history, 10).any(sample => {
    still_wins(session, sample) and (is_high or sample.pressure - sample.twin_pressure >= 40)
  })

  claim (result is :driven_by(_)) == (was_driven or (is_high and is_won))
  claim (result is :easing | :held_up) == (is_high and result is not :driven_by(_))
  claim if result is :driven_by(places) { not places.is_empty() }

  // The fan is said to be easing only if it's about to fall. The lowest pressure is blamed only if
  // it has been turned up, and is what keeps the fan from falling.
  spec settings = session.floor.controller
  spec next = settings.pressure_after(session.floor.counted_requests())
  claim if result is :easing { next < settings.pressure }
  claim if result is :held_up {
    next == settings.pressure and settings.pressure <= settings.lowest and settings.lowest > 60
  }

  // A room is named only for requests that it has made since it was last repaired.
  claim every place: Place {
    if result is :driven_by(places) and places.has(place) {
      (is_won and session.floor.requests_from(place) > 0) or has_asked_since_repair(session, place)
    }
  }

  floor = session.floor
  is_racing = floor.controller.pressure >= session.twin.controller.pressure + telling_gap
  if is_racing or was_driven_up(session) {
    rooms = drivers(session)
    if not rooms.is_empty() { return :driven_by(rooms) }
  }

  if is_racing {
    return if floor.controller.can_trim() { :easing } else { :held_up }
  }

  suffering = Place.all.filter(place => floor.room(place).comfort() != :comfortable)
  if suffering.is_empty() { :settled } else { :uncomfortable(suffering) }
}

// Whether a past vote would still raise the pressure, as things are set now and without what a room
// asked before its repair.
fn would_raise(session: Session, sample: Sample) -> Bool {
  claim result == still_wins(session, sample)
  claim if result {
    sample.ballots.any(ballot => {
      ballot.requests > 0
        and not session.floor.is_excluded(ballot.place)
        and not session.is_repaired_since(sample, ballot.place)
    })
  }

  standing = sample.ballots.filter(ballot => not session.is_repaired_since(sample, ballot.place))
  session.floor.controller.count(standing) > session.floor.controller.ignored
}

// A mild fault holds the gap near the telling one, and it dips below that between won votes.
fn was_driven_up(session: Session) -> Bool {
  latest(session.history, driving_minutes).any(sample => {
    sample.pressure >= sample.twin_pressure + telling_gap and would_raise(session, sample)
  })
}

// The rooms behind this minute's vote if it will raise the pressure, or else behind the latest vote
// that still would.
fn drivers(session: Session) -> List<Place> {
  spec is_won = session.floor.counted_requests() > session.floor.controller.ignored
  claim result.is_empty()
    == not (is_won or latest(session.history, 10).any(sample => still_wins(session, sample)))
  claim every place: Place { not (result.has(place) and session.floor.is_excluded(place)) }
  claim every place: Place {
    if is_won and not session.floor.is_excluded(place) {
      result.has(place) == (session.floor.requests_from(place) > 0)
    }
  }

  floor = session.floor
  controller = floor.controller
  if floor.counted_requests() > controller.ignored {
    return Place.all.filter(
      place => floor.requests_from(place) > 0 and not floor.is_excluded(place)
    )
  }

  samples = latest(session.history, driving_minutes)
  rise = samples.last_where(sample => would_raise(session, sample)) else return []
  Place.all.filter(place => {
    rise.requests_from(place) > 0
      and not controller.excluded.has(place)
      and not session.is_repaired_since(rise, place)
  })
}
