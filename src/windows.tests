fn stay(from: Second, until: Second) -> Stay {
  Stay { card: 0, party: :visitors, kind: :complete, window: Period { from, until } }
}

test "a car is counted from the second of its entry until that of its exit" {
  windows = Windows.of([stay(1, 3), stay(2, 4)])
  for second, cars in [0, 1, 2, 1, 0] {
    expect windows.count_at(second) == cars
    expect windows.count_during(Period.just(second)) == Bounds.exactly(cars)
  }
}
