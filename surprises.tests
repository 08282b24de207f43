// Behavior that may surprise a daemon's author, and that the owner has chosen to keep.

import ./coldhold { Tracker }
import ./events { Event, Withdrawal }
import ./helpers {
  both_cold, closed_gap, cold, forecast, open_gap, plain_probes, reading, short_hold, short_option,
}
import ./monitor { WarmReading }
import ./roster { Handover }

fn new_tracker() -> Tracker {
  Tracker.new(0, plain_probes([1, 2, 3], required: [1, 2]), [short_option])
}

test "fruit that never cools gives no break" {
  var tracker = new_tracker()
  warm = List.filled_by(21, i => reading(1, i * 10, 3000))
  expect tracker.add(warm + cold(2, 0, 200)).events == [forecast(:possible(301))]
  expect tracker.holds(1) == some([]) and tracker.breaks(1) == some([])
  expect tracker.gaps(1, 200) == some([])
}

test "a hold's end can move either way with no event" {
  var tracker = new_tracker()
  _ = tracker.add(both_cold(0, 200))
  expect tracker.hand_over(2, 3, 150) == []
  expect tracker.holds(1) == some([short_hold(0, 140)])
  expect tracker.outlook(1) == some(:met(100))
  expect tracker.cancel_handover(2, 3, 150) == []
  expect tracker.holds(1) == some([short_hold(0, 200)])
}

test "a cancellation can turn a closed gap into an open one" {
  var tracker = new_tracker()
  _ = tracker.add(cold(1, 0, 120) + cold(2, 0, 40))
  _ = tracker.hand_over(2, 3, 41)
  expect tracker.close_gaps(3, 120) == [forecast(:possible(221))]
  expect tracker.cancel_handover(2, 3, 41) == [forecast(:possible(100))]
  expect tracker.gaps(1, 120) == some([open_gap(2, 41, 120)])
  expect tracker.hand_over(2, 3, 41) == [forecast(:possible(221))]
  expect tracker.gaps(1, 120) == some([closed_gap(3, 41, 120)])
}

test "a mistyped closing puts the outlook off until the hold is completed" {
  var tracker = new_tracker()
  _ = tracker.add(both_cold(0, 40))
  expect tracker.close_gaps(1, 1000) == [forecast(:possible(1101))]
  expect tracker.close_gaps(1, 40) == []
  expect tracker.add(both_cold(50, 90)).events == []
  expect tracker.add(both_cold(100, 100)).events
    == [:completed(short_hold(0, 100)), forecast(:met(100))]
}

test "a break's temperature can rise with no event, and can't be corrected downward" {
  var tracker = new_tracker()
  _ = tracker.add(both_cold(0, 40))
  told = WarmReading { option: 1, probe: 1, at: 50, temperature: 1200 }
  expect tracker.add([reading(1, 50, 1200)]).events == [:broken(told), forecast(:possible(151))]
  expect tracker.add([reading(1, 50, 15_000)]).events == []
  expect tracker.add([reading(1, 50, 500)]).events == []
  expect tracker.breaks(1) == some([WarmReading { ..told, temperature: 15_000 }])
}

test "a dead probe gives no event, and only its gap shows it" {
  var tracker = new_tracker()
  _ = tracker.add(both_cold(0, 20))
  expect tracker.add(cold(1, 30, 300)).events == []
  expect tracker.outlook(1) == some(:possible(100))
  expect tracker.gaps(1, 300) == some([open_gap(2, 21, 300)])
}

test "a second copy of a handover or a cancellation undoes the other" {
  var tracker = new_tracker()
  _ = tracker.add(cold(1, 0, 120) + cold(3, 0, 120) + cold(2, 0, 40))
  hold = short_hold(0, 120)
  handover = Handover { old_probe: 2, new_probe: 3, at: 41 }
  withdrawn = Event.withdrawn(Withdrawal { hold, cause: :cancellation(handover) })
  for _ in 0..2 {
    expect tracker.hand_over(2, 3, 41) == [:completed(hold), forecast(:met(100))]
    expect tracker.cancel_handover(2, 3, 41) == [withdrawn, forecast(:possible(100))]
  }
}
