// Does what README.md tells a daemon to do.

import ./coldhold { Tracker }
import ./events { Event, Forecast }
import ./helpers { both_cold, cold, fortnight, hold_news, hour, plain_probes }
import ./monitor { WarmReading }
import ./roster { Handover }
import ./shipment { Hold, Reading }
import ./units { ProbeId }

// What a daemon has saved, in the order in which it was accepted.
pub data Journal {
  batches: List<List<Reading>>,
  closings: List<(ProbeId, Int)> = [],
  handovers: List<Handover> = [],
}

// Takes a new tracker through the steps of a restart, and returns every event on the way.
pub fn Journal.restart(self, edit tracker: Tracker) -> List<Event> {
  var events = List<Event>()
  for each in @handovers {
    events += tracker.hand_over(each.old_probe, each.new_probe, each.at)
  }

  for (probe, through) in @closings { events += tracker.close_gaps(probe, through) }
  events + tracker.add(@batches.flat_map(batch => batch)).events
}

// Takes from `waiting` the readings that a daemon sends when its own clock says `now`.
pub fn take_due(edit waiting: List<Reading>, now: Int) -> List<Reading> {
  due = waiting.filter(reading => reading.at <= now)
  waiting.retain(reading => reading.at > now)
  due
}

const probes = plain_probes([1, 2, 3, 4], required: [1, 2])

test "a restart announces no hold that a handover rules out" {
  journal = Journal {
    batches: [both_cold(0, 336 * hour, hour)],
    handovers: [Handover { old_probe: 2, new_probe: 3, at: 432_000 }],
  }

  var tracker = Tracker.new(0, probes[..3], [fortnight])
  expect hold_news(journal.restart(edit tracker)) == []
  expect tracker.holds(1) == some([])
  expect tracker.outlook(1) == some(:possible(1_209_600))
}

test "a restart announces no hold that a late batch rules out" {
  late = Reading { probe: 3, at: 604_800, temperature: 5000 }
  journal = Journal { batches: [both_cold(0, 336 * hour, hour), [late]] }

  var tracker = Tracker.new(0, probes[..3], [fortnight])
  expect hold_news(journal.restart(edit tracker)) == []
  expect tracker.holds(1) == some([])
  expect tracker.breaks(1)
    == some([WarmReading { option: 1, probe: 3, at: 604_800, temperature: 5000 }])
  expect tracker.outlook(1) == some(:possible(1_814_401))
}

test "a hold that's announced while a handover is being corrected may not outlast that" {
  var tracker = Tracker.new(0, probes, [fortnight])
  _ = tracker.hand_over(2, 3, 144 * hour)
  _ = tracker.hand_over(3, 4, 240 * hour)
  last_hours: List<(ProbeId, Int)> = [(1, 336), (2, 120), (3, 336), (4, 200)]
  _ = tracker.add(last_hours.flat_map(((probe, last)) => cold(probe, 0, last * hour, hour)))

  _ = tracker.cancel_handover(3, 4, 240 * hour)
  _ = tracker.cancel_handover(2, 3, 144 * hour)
  expect hold_news(tracker.hand_over(2, 3, 121 * hour)) is [:completed(_)]
  expect hold_news(tracker.hand_over(3, 4, 240 * hour)) is [:withdrawn(_)]
  expect tracker.holds(1) == some([])
}

test "a probe whose clock runs fast completes no hold before its time" {
  var tracker = Tracker.new(0, probes[..1], [fortnight]), waiting = cold(1, 0, 336 * hour, hour)
  expect tracker.add(take_due(edit waiting, 864_000)).events == []
  expect waiting == cold(1, 0, 336 * hour, hour)[241..]
  expect tracker.outlook(1) == some(:possible(1_209_600))

  expect tracker.add(take_due(edit waiting, 1_209_600)).events == [
    :completed(Hold { option: 1, start: 0, met_at: 1_209_600, end: 1_209_600 }),
    :forecast(Forecast { option: 1, outlook: :met(1_209_600) }),
  ]
}
