// Does what README.md tells a daemon to do.

import ./coldhold { Tracker }
import ./events { Event, Forecast }
import ./monitor { WarmReading }
import ./plan { Option, Probe }
import ./roster { Handover }
import ./shipment { Hold, Reading }

// What a daemon has saved, in the order in which it was accepted.
pub data Journal {
  batches: List<List<Reading>>,
  closings: List<(Int, Int)> = [],
  handovers: List<Handover> = [],
}

// Takes a new tracker through the steps of a restart, and returns every event on the way.
pub fn Journal.restart(self, edit tracker: Tracker) -> List<Event> {
  var events = List<Event>()
  for each in @handovers {
    events += tracker.hand_over(each.old_probe, each.new_probe, each.at)
  }

  for (probe, through) in @closings { events += tracker.close_gaps(probe, through) }
  events + tracker.add(@batches.flat_map(batch => batch)).events
}

// Takes from `waiting` the readings that a daemon sends when its own clock says `now`.
pub fn take_due(edit waiting: List<Reading>, now: Int) -> List<Reading> {
  due = waiting.filter(reading => reading.at <= now)
  waiting.retain(reading => reading.at > now)
  due
}

const hour = 3600
const usual = Option { id: 1, limit: 1110, duration: 1_209_600, max_gap: hour }

// Probes 1 and 2 are required, and 3 and 4 aren't.
const probes: List<Probe> =
  List.filled_by(4, i => Probe { id: i + 1, offset: 0, is_required: i < 2 })

fn reads(probe: Int, last_hour: Int) -> List<Reading> {
  List.filled_by(last_hour + 1, i => Reading { probe, at: i * hour, temperature: 500 })
}

pub fn hold_news(events: [Event]) -> List<Event> {
  events.filter(event => event is :completed(_) | :withdrawn(_) | :merged(_))
}

test "a restart announces no hold that a handover rules out" {
  journal = Journal {
    batches: [reads(1, 336) + reads(2, 336)],
    handovers: [Handover { old_probe: 2, new_probe: 3, at: 432_000 }],
  }

  var tracker = Tracker.new(0, probes[..3], [usual])
  expect hold_news(journal.restart(edit tracker)) == []
  expect tracker.holds(1) == some([])
  expect tracker.outlook(1) == some(:possible(1_209_600))
}

test "a restart announces no hold that a late batch rules out" {
  late = Reading { probe: 3, at: 604_800, temperature: 5000 }
  journal = Journal { batches: [reads(1, 336) + reads(2, 336), [late]] }

  var tracker = Tracker.new(0, probes[..3], [usual])
  expect hold_news(journal.restart(edit tracker)) == []
  expect tracker.holds(1) == some([])
  expect tracker.breaks(1)
    == some([WarmReading { option: 1, probe: 3, at: 604_800, temperature: 5000 }])
  expect tracker.outlook(1) == some(:possible(1_814_401))
}

test "a hold that's announced while a handover is being corrected may not outlast that" {
  var tracker = Tracker.new(0, probes, [usual])
  _ = tracker.hand_over(2, 3, 144 * hour)
  _ = tracker.hand_over(3, 4, 240 * hour)
  _ = tracker.add(reads(1, 336) + reads(2, 120) + reads(3, 336) + reads(4, 200))

  _ = tracker.cancel_handover(3, 4, 240 * hour)
  _ = tracker.cancel_handover(2, 3, 144 * hour)
  expect hold_news(tracker.hand_over(2, 3, 121 * hour)) is [:completed(_)]
  expect hold_news(tracker.hand_over(3, 4, 240 * hour)) is [:withdrawn(_)]
  expect tracker.holds(1) == some([])
}

test "a probe whose clock runs fast completes no hold before its time" {
  var tracker = Tracker.new(0, probes[..1], [usual]), waiting = reads(1, 336)
  expect tracker.add(take_due(edit waiting, 864_000)).events == []
  expect waiting == reads(1, 336)[241..]
  expect tracker.outlook(1) == some(:possible(1_209_600))

  expect tracker.add(take_due(edit waiting, 1_209_600)).events == [
    :completed(Hold { option: 1, start: 0, met_at: 1_209_600, end: 1_209_600 }),
    :forecast(Forecast { option: 1, outlook: :met(1_209_600) }),
  ]
}
