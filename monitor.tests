import ./periods { Period }

const short_hold = Rule { option: 1, position: 0, limit: 1000, duration: 20, max_gap: 10 }

fn allowed(is_required: Bool, samples: [(Int, Int)]) -> List<(Int, Int)> {
  var monitor = Monitor.new(Probe { id: 1, offset: 0, is_required }, [short_hold])
  for (at, temperature) in samples { _ = monitor.record(Sample { at, temperature }) }
  var windows = monitor.keep_clear(short_hold, Periods.of(Period { start: 0, end: 100 }))
  if is_required {
    windows = monitor.keep_covered(short_hold, windows, Periods.new(), :so_far)
  }

  windows.items.map(period => (period.start, period.end))
}

test "a gap may be as long as the option allows, and no longer" {
  expect allowed(true, [(0, 0), (10, 0), (20, 0)]) == [(0, 20)]
  expect allowed(true, [(0, 0), (11, 0), (20, 0)]) == []
}

test "a late sample closes a gap" {
  expect allowed(true, [(0, 0), (11, 0), (20, 0), (5, 0)]) == [(0, 20)]
}

test "a sample at the limit is cold, and one over it isn't" {
  expect allowed(true, [(0, 0), (10, 1000), (20, 0)]) == [(0, 20)]
  expect allowed(true, [(0, 0), (10, 1001), (20, 0)]) == []
}

test "a warm sample spoils the time back to its neighbors" {
  expect allowed(true, [(0, 0), (10, 0), (20, 0), (30, 0), (40, 0), (50, 0), (25, 1001)])
    == [(0, 20), (30, 50)]
}

test "a probe that isn't required only rules out its warm samples" {
  expect allowed(false, []) == [(0, 100)]
  expect allowed(false, [(50, 1001), (90, 1001)]) == [(0, 49), (51, 89)]
}
