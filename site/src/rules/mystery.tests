import ./headline

test "every mystery starts with its room driving the fan" {
  place = each(Place.all)
  for fault in hidden_faults(place) {
    expect headline.situation(Mystery { place, fault }.session()) == :driven_by([place])
  }
}

test "every kind of fault turns up in every room" {
  mysteries = List.filled_by(500, seed => Mystery(seed))
  expect Set.of(mysteries.map(mystery => (mystery.place, mystery.fault.kind()))).size == 36
}

test "a guess needs both the room and the cause, and a repeated mistake counts once" {
  var mystery = Mystery { place: :legal, fault: :crushed(80) }
  expect not mystery.judge(Guess { place: :legal, kind: :stuck })
  expect not mystery.judge(Guess { place: :legal, kind: :stuck })
  expect not mystery.judge(Guess { place: :sales, kind: :crushed })
  expect mystery.judge(Guess { place: :legal, kind: :crushed })
  expect mystery.wrong_guesses.size == 2
}
