// Decides what the headline is about: who or what keeps the fan up, or else how the rooms feel.
import ./controller { tally }
import ./places { Place }
import ./session { Sample, Session, latest }

pub type Situation =
  | driven_by(List<Place>)
  | easing
  | held_up
  | uncomfortable(List<Place>)
  | settled

// The controller hunts up and down by itself, so a smaller gap from the twin means nothing.
const telling_gap = 40

// A room that holds the pressure steady wins only some of the votes, so several are looked at.
const driving_minutes = 10

// The claims are spelled out at the end of this file. The first is the rule, and the others rule
// out headlines that would mislead.
pub fn situation(session: Session) -> Situation {
  claim follows_the_gap(session, result)
  claim names_just_rooms_that_asked(session, result)
  claim agrees_with_the_coming_vote(session, result)
  claim leaves_out_no_discomfort(session, result)

  floor = session.floor
  is_racing = floor.controller.pressure >= session.twin.controller.pressure + telling_gap
  if is_racing or was_driven_up(session) {
    rooms = drivers(session)
    if not rooms.is_empty() { return :driven_by(rooms) }
  }

  if is_racing {
    return if floor.controller.can_trim() { :easing } else { :held_up }
  }

  suffering = Place.all.filter(place => floor.room(place).comfort() != :comfortable)
  if suffering.is_empty() { :settled } else { :uncomfortable(suffering) }
}

// Whether a past vote would still raise the pressure, as things are set now and without what a room
// asked before its repair.
fn would_raise(session: Session, sample: Sample) -> Bool {
  claim result == still_wins(session, sample)
  claim if result {
    sample.ballots.any(ballot => {
      ballot.requests > 0
        and not session.floor.is_excluded(ballot.place)
        and not session.is_repaired_since(sample, ballot.place)
    })
  }

  standing = sample.ballots.filter(ballot => not session.is_repaired_since(sample, ballot.place))
  session.floor.controller.count(standing) > session.floor.controller.ignored
}

// A mild fault holds the gap near the telling one, and it dips below that between won votes.
fn was_driven_up(session: Session) -> Bool {
  latest(session.history, driving_minutes).any(sample => {
    sample.pressure >= sample.twin_pressure + telling_gap and would_raise(session, sample)
  })
}

// The rooms behind this minute's vote if it will raise the pressure, or else behind the latest vote
// that still would.
fn drivers(session: Session) -> List<Place> {
  spec is_won = is_won_now(session)
  claim result.is_empty()
    == not (is_won or latest(session.history, 10).any(sample => still_wins(session, sample)))
  claim every place: Place { not (result.has(place) and session.floor.is_excluded(place)) }
  claim every place: Place {
    if is_won and not session.floor.is_excluded(place) {
      result.has(place) == (session.floor.requests_from(place) > 0)
    }
  }

  floor = session.floor
  controller = floor.controller
  if floor.counted_requests() > controller.ignored {
    return Place.all.filter(
      place => floor.requests_from(place) > 0 and not floor.is_excluded(place)
    )
  }

  samples = latest(session.history, driving_minutes)
  rise = samples.last_where(sample => would_raise(session, sample)) else return []
  Place.all.filter(place => {
    rise.requests_from(place) > 0
      and not controller.excluded.has(place)
      and not session.is_repaired_since(rise, place)
  })
}

// The rest is for the claims. It has its own numbers and its own reading of a repair's date, so
// that a slip in the code above can't hide.

// A won vote that leaves the fan 40 Pa above the sound floor's keeps rooms named for ten votes,
// however the gap moves. At any other time, the headline is about the fan just while it's that
// high, and names rooms if this minute's vote or one of the last ten is won.
spec fn follows_the_gap(session: Session, said: Situation) -> Bool {
  is_high = session.floor.controller.pressure - session.twin.controller.pressure >= 40
  was_driven = latest(session.history, 10).any(sample => {
    still_wins(session, sample) and (is_high or sample.pressure - sample.twin_pressure >= 40)
  })

  is_driven = was_driven or (is_high and is_won_now(session))
  match said {
    :driven_by(places) => is_driven and not places.is_empty()
    :easing | :held_up => not is_driven and is_high
    :uncomfortable(_) | :settled => not is_driven and not is_high
  }
}

// If this minute's vote is won, its winners are the ones named. Otherwise a named room still has a
// vote, and has asked since it was last repaired.
spec fn names_just_rooms_that_asked(session: Session, said: Situation) -> Bool {
  :driven_by(places) = said else return true
  every place: Place {
    has_vote = not session.floor.is_excluded(place)
    if is_won_now(session) {
      places.has(place) == (has_vote and session.floor.requests_from(place) > 0)
    } else {
      not places.has(place) or (has_vote and has_asked_since_repair(session, place))
    }
  }
}

// The fan is said to be easing only if it's about to fall. The lowest pressure is blamed only if it
// has been turned up, and is what keeps the fan from falling.
spec fn agrees_with_the_coming_vote(session: Session, said: Situation) -> Bool {
  settings = session.floor.controller
  next = settings.pressure_after(session.floor.counted_requests())
  match said {
    :easing => next < settings.pressure
    :held_up =>
      next == settings.pressure and settings.pressure <= settings.lowest and settings.lowest > 60
    else => true
  }
}

// Unless the headline is about the fan, it has every uncomfortable room, with or without a vote.
spec fn leaves_out_no_discomfort(session: Session, said: Situation) -> Bool {
  every place: Place {
    is_comfortable = session.floor.room(place).comfort() == :comfortable
    match said {
      :settled => is_comfortable
      :uncomfortable(places) => places.has(place) != is_comfortable
      else => true
    }
  }
}

spec fn is_won_now(session: Session) -> Bool {
  session.floor.counted_requests() > session.floor.controller.ignored
}

// Whether a past vote is won as things are set now, without what a room asked before its repair.
spec fn still_wins(session: Session, sample: Sample) -> Bool {
  standing = sample.ballots.filter(ballot => {
    not (session.repaired_at.get(ballot.place) is some(minute) and minute >= sample.minute)
  })

  tally(standing, session.floor.controller.excluded) > session.floor.controller.ignored
}

spec fn has_asked_since_repair(session: Session, place: Place) -> Bool {
  latest(session.history, 10).any(sample => {
    sample.requests_from(place) > 0
      and if session.repaired_at.get(place) is some(minute) { sample.minute > minute } else { true }
  })
}
