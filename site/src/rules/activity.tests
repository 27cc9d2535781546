import ./jobs { stuck_boardroom }

// Free play, a mystery and a call.
fn one_of_each() -> List<Activity> {
  hidden = Mystery(0)
  [
    :free_play(Session()),
    :mystery(hidden, hidden.session()),
    :service_call(ServiceCall(stuck_boardroom())),
  ]
}

test "time, a test and the vote's settings reach the session that's on show" {
  var activity = each(one_of_each())
  var expected = copy activity.session()
  activity.act(:test(:sweep, :legal))
  activity.act(:exclude(:sales, true))
  activity.act(:ignore(3))
  activity.run(5)

  expected.start_test(:sweep, :legal)
  expected.set_excluded(:sales, true)
  expected.set_ignored(3)
  expected.run(5)
  expect activity.session() == expected
}

test "a fault can be set just where faults are on show" {
  var activity = each(one_of_each())
  activity.set_fault(:legal, :heater(500))
  is_set = activity.session().floor.room(:legal).fault == :heater(500)
  expect is_set == (activity is :free_play(_)) and is_set != activity.hides_faults()
}

test "the lowest pressure can be set just where its slider is available" {
  var activity = each(one_of_each())
  activity.set_lowest(200)
  is_set = activity.session().floor.controller.lowest == 200
  expect is_set == (activity is not :service_call(_)) and is_set == activity.can_set_lowest()
}

test "only a call has repairs that take time" {
  var activity = each(one_of_each())
  activity.act(:repair(:stuck, :legal))
  expect (activity.session().floor.work is not none) == (activity is :service_call(_))
}
