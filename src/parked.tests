fn stay(kind: stays.Kind, from: Second, until: Second) -> Stay {
  Stay { party: :visitors, kind, window: Period { from, until } }
}

test "a car is counted from the second of its entry until that of its exit" {
  parked = Parked.of([stay(:complete, 1, 3), stay(:complete, 2, 4), stay(:missed_exit, 0, 9)])
  for second, cars in [0, 1, 2, 1, 0] {
    expect parked.cars_during(Period.just(second)) == Bounds.exactly(cars)
  }
}
