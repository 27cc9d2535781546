import ./faults { Fault }
import ./session { Session }
import ./work { DamperTest }

fn found(place: Place, fault: Fault?, tests: [DamperTest]) -> Finding {
  var session = Session()
  session.set_fault(place, fault)
  for test in tests {
    session.start_test(test, place)
    session.run(10)
  }

  judge(session.readings_of(place))
}

// Every setting that the page's sliders offer, with the finding that's true of it.
fn settings() -> List<(Fault?, Finding)> {
  var all: List<(Fault?, Finding)> = [(none, :sound)]
  for opening in 15..=100 by 5 { all.push((:stuck(opening), :stuck)) }
  for lost in 30..=85 by 5 { all.push((:crushed(lost), :crushed)) }
  for watts in 500..=4000 by 250 { all.push((:heater(watts), :sound)) }
  all
}

test "a sweep ends on the right finding, and never shows a wrong one on the way" {
  place = each(Place.all)
  for (fault, truth) in settings() {
    var session = Session()
    session.set_fault(place, fault)
    session.start_test(:sweep, place)
    while session.floor.work is not none {
      session.run(1)
      finding = judge(session.readings_of(place))
      expect finding == truth
        or finding == :normal_so_far
        or (finding == :restricted and truth != :sound)
    }

    expect judge(session.readings_of(place)) == truth
  }
}

test "opening alone can't tell a stuck damper from a crushed duct, but closing too can" {
  expect found(:sales, :stuck(25), [:open]) == :restricted
  expect found(:sales, :crushed(85), [:open]) == :restricted
  expect found(:sales, :stuck(25), [:open, :close]) == :stuck
  expect found(:sales, :crushed(85), [:close, :open]) == :crushed
}

test "a damper that's stuck where the test puts it isn't called sound" {
  expect found(:sales, :stuck(100), [:open]) == :normal_so_far
  expect found(:sales, :stuck(20), [:close]) == :normal_so_far
  expect found(:sales, :stuck(100), [:close]) == :stuck
}

test "a test reads only its own room, unless it opens them all" {
  (test, rooms_read) = each((DamperTest.open, 1), (DamperTest.open_all, 12))
  var session = Session()
  session.start_test(test, :legal)
  session.run(30)
  expect Place.all.sum(place => session.readings_of(place).size) == rooms_read
}

test "a second test doesn't interrupt the first" {
  var session = Session()
  session.start_test(:sweep, :legal)
  session.run(3)
  session.start_test(:open, :sales)
  session.run(20)
  expect session.readings_of(:legal).size == 9 and session.readings_of(:sales) == []
}

test "a repair partway through a sweep forgets the readings before it" {
  var session = Session.with_fault(:legal, :crushed(85), 0, 0)
  session.start_test(:sweep, :legal)
  session.run(5)
  session.set_fault(:legal, none)
  session.run(5)
  expect judge(session.readings_of(:legal)) == :normal_so_far
}
