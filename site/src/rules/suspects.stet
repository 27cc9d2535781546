// Ranks the rooms by how hard they've been asking.
import ./floor { Floor }
import ./places { Place }
import ./session { Sample, Session, latest }

pub const ranking_minutes = 30

// `asked` is the sum of a room's requests at each recent vote, and `opening` is the average of what
// its damper was told.
pub data Suspect { place: Place, asked: Int, opening: Int }

fn record_of(place: Place, samples: [Sample]) -> Suspect {
  claim result.place == place

  Suspect {
    place,
    asked: samples.sum(sample => sample.requests_from(place)),
    opening: samples.sum(sample => sample.commands[Int(place)]) / max(samples.size, 1),
  }
}

// Of two rooms that have asked equally, the one that's wider open is nearer to running short.
pub fn rank(history: [Sample]) -> List<Suspect> {
  spec recent = latest(history, ranking_minutes)
  claim is_permutation(result, Place.all.map(place => record_of(place, recent)))
  claim every place: Place { result.any(suspect => suspect.place == place) }
  claim every i in 1..result.size {
    (result[i - 1].asked, result[i - 1].opening) >= (result[i].asked, result[i].opening)
  }

  samples = latest(history, ranking_minutes)
  var suspects = Place.all.map(place => record_of(place, samples))
  suspects.sort_by(suspect => (-suspect.asked, -suspect.opening))
  suspects
}

const fewest_listed = 6

// `rank` counts from 1.
pub data Ranked { rank: Int, suspect: Suspect }

fn needs_watching(floor: Floor, place: Place) -> Bool {
  floor.is_excluded(place) or floor.room(place).comfort() != :comfortable
}

// The suspects that the page lists.
pub fn listed(session: Session) -> List<Ranked> {
  // An excluded room stays listed even when it's quiet, so that it isn't forgotten.
  claim every place: Place {
    if session.floor.is_excluded(place) { result.any(row => row.suspect.place == place) }
  }

  // So does a room that's uncomfortable, since a cold one never asks for anything.
  claim every place: Place {
    if session.floor.room(place).comfort() != :comfortable {
      result.any(row => row.suspect.place == place)
    }
  }

  // Whichever rooms are left out, each row has its true rank, and they're in that order.
  claim every row in result { rank(session.history).get(row.rank - 1) == row.suspect }
  claim every i in 1..result.size { result[i - 1].rank < result[i].rank }

  var rows = List<Ranked>()
  ranking = rank(session.history)
  for i, suspect in ranking {
    invariant every seen in ranking[..i] {
      if needs_watching(session.floor, seen.place) {
        rows.any(row => row.suspect.place == seen.place)
      }
    }

    invariant every row in rows { row.rank <= i and ranking.get(row.rank - 1) == row.suspect }

    if i < fewest_listed or suspect.asked > 0 or needs_watching(session.floor, suspect.place) {
      rows.push(Ranked { rank: i + 1, suspect })
    }
  }

  rows
}
