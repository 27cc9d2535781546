import ./controller { Ballot }
import ./faults { Kind }

fn votes(count: Size, ballots: List<Ballot>) -> List<Sample> {
  commands = [40, 41, 42, 43, 44, 90, 46, 47, 48, 49, 50, 51]
  List.filled(count, Sample { minute: 0, pressure: 100, twin_pressure: 100, ballots, commands })
}

test "the ranking adds up the last thirty votes, and a tie goes to the wider damper" {
  history = votes(20, [Ballot { place: :legal, requests: 3 }])
    + votes(20, [Ballot { place: :sales, requests: 2 }])
    + votes(6, [Ballot { place: :library, requests: 2 }, Ballot { place: :sales, requests: 1 }])
  expect rank(history)[..4].map(suspect => (suspect.place, suspect.asked))
    == [(:sales, 46), (:legal, 12), (:library, 12), (:studio, 0)]
}

test "the faulty room ranks first all day" {
  place = each(Place.all)
  var session = Session.with_fault(place, each(Kind.all).typical, 30, 90)
  for _ in 0..60 {
    expect rank(session.history)[0].place == place
    session.run(10)
  }
}

test "a faulty room still ranks first once it's excluded" {
  var session = Session.with_fault(:studio, :crushed(85), 30, 90)
  session.set_excluded(:studio, true)
  session.run(90)
  expect rank(session.history)[0] == Suspect { place: :studio, asked: 90, opening: 100 }
}

test "a suspect's damper is its average over the last thirty minutes" {
  var history = votes(40, [])
  for minute in 0..20 { history[minute].commands[Int(Place.studio)] = 30 }
  expect rank(history)[0] == Suspect { place: :studio, asked: 0, opening: 70 }
}

test "every room that has asked is listed, in the ranking's order" {
  var session = Session()
  for place in Place.all[..9] { session.set_fault(place, :stuck(25)) }
  session.run(120)
  rows = listed(session)
  expect rows.map(row => row.rank) == [1, 2, 3, 4, 5, 6, 7, 8, 9]
  expect rows.map(row => row.suspect) == rank(session.history)[..9]
}
