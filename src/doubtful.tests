fn doubtful(kind: Kind, windows: [(Second, Second)]) -> Doubtful {
  all_stays = windows.map(((from, until)) => Stay {
    card: 0,
    party: :visitors,
    kind,
    window: Period { from, until },
  })

  Doubtful.of(all_stays, kind)
}

fn Doubtful.figures(self, second: Second) -> (Int, Int) {
  moment = Period.just(second)
  cars = @cars_during(moment, @near(moment))
  (cars.lower, cars.upper)
}

test "a car in doubt is only in the upper figure, and only within its window" {
  cars = doubtful(each(Kind.missed_exit, Kind.missed_entry), [(10, 20)])
  expect [9, 10, 19, 20].map(second => cars.figures(second)) == [(0, 0), (0, 1), (0, 1), (0, 0)]
}

test "after missed exits, a count raises earlier lower figures and cuts later upper ones" {
  var cars = doubtful(:missed_exit, [(0, 99), (0, 99), (20, 99), (60, 99)])
  _ = cars.learn(50, Bounds.exactly(2))
  expect cars.figures(10) == (1, 2)  // One of the two that were counted may have come at 20.
  expect cars.figures(30) == (2, 3)
  expect cars.figures(50) == (2, 2)
  expect cars.figures(51) == (0, 2)
  expect cars.figures(70) == (0, 3)
}

test "after missed entries, a count cuts earlier upper figures and raises later lower ones" {
  var cars = doubtful(:missed_entry, [(0, 99), (0, 99), (0, 60)])
  _ = cars.learn(50, Bounds.exactly(2))
  expect cars.figures(10) == (0, 2)
  expect cars.figures(55) == (2, 3)
  expect cars.figures(70) == (1, 2)
}

test "an old count still rules out cars that a newer one leaves open" {
  var cars = doubtful(:missed_exit, [(0, 99), (20, 40)])
  _ = cars.learn(10, Bounds.exactly(0))
  _ = cars.learn(30, Bounds.exactly(1))
  expect cars.figures(50) == (0, 0)
}

test "only narrower bounds are news" {
  var cars = doubtful(:missed_exit, [(0, 9), (0, 9)])
  expect cars.learn(5, Bounds { lower: 0, upper: 1 })
  expect not cars.learn(5, Bounds { lower: 0, upper: 2 })
  expect cars.learn(5, Bounds { lower: 1, upper: 2 })
  expect cars.figures(5) == (1, 1)
}
