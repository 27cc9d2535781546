test "what the ducts leave at a joint is its leak" {
  draws = [Draw { from: 0, flow: 900 }, Draw { from: 1, flow: 500 }, Draw { from: 1, flow: 350 }]
  air = Airflow(1000, draws, 2)
  expect air.rooms == [500, 350] and air.leaks == [100, 50]
}

test "a duct can't draw air that isn't there" {
  air = Airflow(1000, [Draw { from: 0, flow: 501 }, Draw { from: 0, flow: 500 }], 2)
  expect air.rooms == [501, 499] and air.leaks == [0]
}

test "each total is rounded by itself" {
  air = Airflow(3000, [Draw { from: 0, flow: 2500 }], 1)
  expect air.balance() == Balance { fan: 3, rooms: 3, leaks: 1 }
}
