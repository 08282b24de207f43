import ./helpers { plain_probes }
import ./history { Sample }
import ./roster { Handover, Roster }

const short_hold = Rule { option: 1, position: 0, limit: 1000, duration: 10, max_gap: 10 }

// Each probe's id is its position. Probe 0 hands over to 1 at 30, and 1 to 2 at 35.
const probes = plain_probes([0, 1, 2], required: [0])

fn new_post() -> Post {
  Roster.new(0, probes)
    .after(Handover { old_probe: 0, new_probe: 1, at: 30 })
    .after(Handover { old_probe: 1, new_probe: 2, at: 35 }).posts[0]
}

// Each sample is a probe, a time and a temperature.
fn monitors_with(samples: [(Int, Int, Int)]) -> List<Monitor> {
  var monitors = probes.map(probe => Monitor.new(probe, [short_hold]))
  for (probe, at, temperature) in samples { _ = monitors[probe].record(Sample { at, temperature }) }
  monitors
}

fn covered(monitors: [Monitor], basis: Basis) -> List<(Int, Int)> {
  all = Periods.of(Period { start: 0, end: 100 })
  narrow(new_post(), monitors, short_hold, all, basis).items.map(each => (each.start, each.end))
}

fn covered_by(samples: [(Int, Int, Int)]) -> List<(Int, Int)> {
  covered(monitors_with(samples), :so_far)
}

test "the readings on each side of a handover have to be close enough together" {
  expect covered_by([(0, 12, 0), (0, 22, 0), (1, 32, 0), (2, 42, 0)]) == [(12, 42)]
  expect covered_by([(0, 12, 0), (0, 22, 0), (1, 33, 0), (2, 43, 0)]) == [(12, 22), (33, 43)]
}

test "they both have to be cold" {
  expect covered_by([(0, 12, 0), (0, 22, 0), (0, 29, 1001), (1, 30, 0), (2, 40, 0)])
    == [(12, 22), (30, 40)]
  expect covered_by([(0, 12, 0), (0, 22, 0), (1, 30, 1001), (2, 35, 0), (2, 45, 0)])
    == [(12, 22), (35, 45)]
}

test "a whole shift may pass between two readings" {
  expect covered_by([(0, 27, 0), (2, 37, 0)]) == [(27, 37)]
  expect covered_by([(0, 27, 0), (2, 38, 0)]) == []
}

test "a reading outside its probe's shift covers nothing" {
  inside = [(0, 10, 0), (0, 20, 0), (2, 40, 0), (2, 50, 0)]
  outside = [(0, 30, 0), (1, 29, 0), (1, 35, 0), (2, 34, 0)]
  expect covered_by(inside[..] + outside) == [(10, 20), (40, 50)]
}

test "a second is open if it's open for the probe that holds the post then" {
  var monitors = monitors_with([])
  monitors[2].close_gaps(43)
  expect covered(monitors, :at_best) == [(0, 100)]
  monitors[1].close_gaps(latest_time)
  expect covered(monitors, :at_best) == [(0, 29), (44, 100)]
}
