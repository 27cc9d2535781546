test "requests up to the ignored number trim, and each one more responds, up to a limit" {
  controller = Controller(200)
  expect [0, 1, 2, 3, 4, 36].map(count => Int(controller.pressure_after(count)))
    == [196, 196, 205, 210, 215, 215]
}

test "with none ignored, one request is enough" {
  var controller = Controller(200)
  controller.set_ignored(0)
  expect controller.pressure_after(0) == 196 and controller.pressure_after(1) == 205
}

test "the pressure stops at the fan's limits" {
  expect Controller(62).pressure_after(0) == 60
  expect Controller(398).pressure_after(9) == 400
}

test "an excluded room isn't counted until it's let back in" {
  ballots = [Ballot { place: :sales, requests: 3 }, Ballot { place: :legal, requests: 1 }]
  var controller = Controller(200)
  controller.set_excluded(:sales, true)
  controller.hold_vote(ballots)
  expect controller.count(ballots) == 1 and controller.pressure == 196
  controller.set_excluded(:sales, false)
  controller.hold_vote(ballots)
  expect controller.count(ballots) == 4 and controller.pressure == 211
}

fn with_lowest(pressure: Pascals, lowest: Lowest) -> Controller {
  var controller = Controller(pressure)
  controller.set_lowest(lowest)
  controller
}

test "a trim that would pass the lowest pressure stops on it" {
  expect [255, 254, 252, 250].map(pressure => Int(with_lowest(pressure, 250).pressure_after(0)))
    == [251, 250, 250, 250]
}

test "a pressure below the setting isn't trimmed, and only requests raise it, by their usual step" {
  controller = with_lowest(133, 300)
  expect controller.pressure == 133
  expect [0, 1, 2, 36].map(count => Int(controller.pressure_after(count))) == [133, 133, 138, 148]
}
