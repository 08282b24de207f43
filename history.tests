fn history_of(samples: [(Time, Int)]) -> History {
  var history = History {}
  for (at, temperature) in samples { _ = history.put(Sample { at, temperature }) }
  history
}

test "a late sample takes its place between the others" {
  history = history_of([(10, 1), (30, 3), (20, 2)])
  expect history.samples.map(sample => sample.at) == [10, 20, 30]
  expect history.before(20)?.at == 10 and history.after(20)?.at == 30
  expect history.before(10) is none and history.after(30) is none
}

test "the warmer of two samples for one second is kept" {
  var history = history_of([(10, 5)])
  expect not history.put(Sample { at: 10, temperature: 5 })
  expect not history.put(Sample { at: 10, temperature: 4 })
  expect history.put(Sample { at: 10, temperature: 6 })
  expect history.samples == [Sample { at: 10, temperature: 6 }]
}

type Second = Int where 0 <= it <= 5

test "neither order nor repeats matter" (samples: List<(Second, Int)>) {
  given: List<(Time, Int)> = samples.map(((at, temperature)) => (at, temperature))
  expect history_of(given.reversed() + given).samples == history_of(given).samples
}
