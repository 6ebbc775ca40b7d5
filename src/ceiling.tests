import random

test "the ceiling is the lowest that any one cap gives" (seed: u64) {
  var rng = random.new(seed)
  windows = List.filled_by(rng.below(40), _ => {
    from = rng.below(30) - 15
    Period { from, until: from + rng.below(30) }
  })

  var ceiling = Ceiling.of(windows)
  for _ in 0..2 {
    var caps = List<(Second, Int)>(), now = -16
    while now < 45 {
      open = windows.filter(window => window.has(now))
      capped = caps.map(((at, most)) => most + open.count(window => window.from > at))
      expect ceiling.move_to(now) == (capped + [open.size]).min()

      most = rng.below(open.size + 2)
      ceiling.cap(most)
      caps.push((now, most))
      now += rng.below(4)
    }

    ceiling.restart()
  }
}
