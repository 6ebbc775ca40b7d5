// A timeline with a span of ten seconds for each pair of figures.
fn timeline_of(figures: [(Int, Int)]) -> Timeline {
  Timeline {
    spans: List.filled_by(figures.size, index => Span {
      period: Period { from: index * 10, until: index * 10 + 10 },
      cars: Bounds { lower: figures[index].0, upper: figures[index].1 },
    }),
  }
}

test "a tenant at its allotment, or over it only in the upper figure, isn't over" {
  expect timeline_of([(2, 2), (2, 9), (3, 3)]).over(2).seconds() == 10
}

test "a garage is full when it reaches its capacity" {
  timeline = timeline_of([(1, 1), (1, 2), (2, 2), (3, 4)])
  expect timeline.seconds_full(2) == Bounds { lower: 20, upper: 30 }
}

test "the two ends of a peak may come from different moments" {
  expect timeline_of([(3, 3), (1, 5)]).peak() == Bounds { lower: 3, upper: 5 }
}

test "shared time is the time for which both are over" (rows: List<(Bool, Bool)>) {
  one = timeline_of(rows.map(row => (Int(row.0), 1))).over(0)
  other = timeline_of(rows.map(row => (Int(row.1), 1))).over(0)
  expect one.seconds_shared_with(other) == 10 * rows.count(row => row.0 and row.1)
}

test "spans that overlap in part share only that part" {
  long = Timeline {
    spans: [Span { period: Period { from: 5, until: 23 }, cars: Bounds.exactly(1) }],
  }

  expect timeline_of([(1, 1), (0, 0), (1, 1)]).over(0).seconds_shared_with(long) == 8
}
