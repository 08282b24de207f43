// Follows shipments in which a spare takes over from a required probe.

import ./coldhold { Tracker }
import ./events { Event, Withdrawal }
import ./helpers {
  closed_gap, cold, forecast, open_gap, plain_probes, reading, rows_of, short_hold, short_option,
}
import ./monitor { WarmReading }
import ./plan { Probe }
import ./roster { Handover }
import ./shipment { Hold, Reading }
import ./units { ProbeId }

const end_of_9999 = 253_402_300_799

fn new_tracker() -> Tracker {
  Tracker.new(0, plain_probes([1, 2, 3, 4], required: [1, 2]), [short_option])
}

fn warm(probe: ProbeId, at: Int) -> Reading { reading(probe, at, 3000) }

fn over_limit(probe: ProbeId, at: Int) -> WarmReading {
  WarmReading { option: 1, probe, at, temperature: 3000 }
}

test "a spare keeps the days already earned, whenever the handover is recorded" {
  var tracker = new_tracker()
  batch = cold(1, 0, 120) + cold(3, 0, 120) + cold(2, 0, 40)
  news: List<Event> = [:completed(short_hold(0, 120)), forecast(:met(100))]
  if each(true, false) {
    _ = tracker.add(batch)
    expect tracker.holds(1) == some([])
    expect tracker.hand_over(2, 3, 41) == news
  } else {
    expect tracker.hand_over(2, 3, 41) == []
    expect tracker.add(batch).events == news
  }

  expect tracker.gaps(1, 120) == some([])
  expect rows_of(tracker.shifts())
    == [(1, 1, 0, end_of_9999), (2, 2, 0, 40), (2, 3, 41, end_of_9999)]
}

test "each piece of a gap is closed or filled by its own probe" {
  var tracker = new_tracker()
  _ = tracker.add(cold(1, 0, 120) + cold(2, 0, 40) + cold(3, 51, 121))
  _ = tracker.hand_over(2, 3, 45)
  expect tracker.holds(1) == some([])
  expect tracker.gaps(1, 120) == some([open_gap(2, 41, 44), open_gap(3, 45, 50)])

  expect tracker.close_gaps(2, 120) == []
  expect tracker.gaps(1, 120) == some([closed_gap(2, 41, 44), open_gap(3, 45, 50)])
  expect tracker.outlook(1) == some(:possible(100))
  expect tracker.close_gaps(3, 120) == [forecast(:possible(151))]

  expect tracker.add(cold(2, 46, 46)).events == []
  expect tracker.holds(1) == some([]) and tracker.breaks(1) == some([])
  expect tracker.outlook(1) == some(:possible(151))
  expect tracker.gaps(1, 120) == some([closed_gap(2, 41, 44), closed_gap(3, 45, 50)])

  expect tracker.add(cold(2, 44, 44)).events
    == [:completed(short_hold(0, 120)), forecast(:met(100))]
}

test "a removed probe's warm reading spoils its second, and the new one's spoils more" {
  var tracker = new_tracker()
  _ = tracker.add(cold(1, 0, 200) + cold(3, 0, 200) + cold(2, 0, 40))
  _ = tracker.hand_over(2, 3, 41)
  (probe, restart): (ProbeId, Int) = each((2, 76), (3, 80))
  expect tracker.add([warm(probe, 75)]).events == [
    :broken(over_limit(probe, 75)),
    :withdrawn(Withdrawal { hold: short_hold(0, 200), cause: :reading(over_limit(probe, 75)) }),
    :completed(short_hold(restart, 200)),
    forecast(:met(restart + 100)),
  ]
}

fn withdrawn_by(old_probe: ProbeId, new_probe: ProbeId, at: Int, lost: Hold) -> Event {
  :withdrawn(Withdrawal { hold: lost, cause: :handover(Handover { old_probe, new_probe, at }) })
}

test "a handover to a silent spare withdraws a hold, until its readings come" {
  var tracker = new_tracker()
  expect tracker.add(cold(1, 0, 120) + cold(2, 0, 120)).events.has(:completed(short_hold(0, 120)))
  expect tracker.hand_over(2, 3, 50)
    == [withdrawn_by(2, 3, 50, short_hold(0, 120)), forecast(:possible(100))]
  expect tracker.gaps(1, 120) == some([open_gap(2, 41, 49), open_gap(3, 50, 120)])
  expect tracker.add(cold(3, 50, 120)).events
    == [:completed(short_hold(0, 120)), forecast(:met(100))]
}

test "a handover can make an impossible option possible" {
  var tracker = new_tracker()
  _ = tracker.add(cold(1, 0, 40) + cold(2, 0, 40))
  _ = tracker.close_gaps(2, end_of_9999)
  expect tracker.outlook(1) == some(:impossible)
  expect tracker.hand_over(2, 3, 41) == [forecast(:possible(100))]
}

test "a bad handover is refused, and a repeat never is" {
  var tracker = new_tracker()
  _ = tracker.hand_over(2, 3, 41)
  expect tracker.hand_over(2, 3, 41) == []
  expect tracker.hand_over(9, 4, 60) fails :unknown_probe
  expect tracker.hand_over(1, 4, -1) fails :bad_time
  expect tracker.hand_over(3, 4, 41) fails :out_of_order
  expect tracker.hand_over(1, 2, 30) fails :out_of_order
  expect tracker.hand_over(2, 4, 60) fails :no_post
  expect tracker.hand_over(1, 3, 60) fails :not_spare
  expect tracker.hand_over(1, 1, 60) fails :not_spare

  _ = tracker.hand_over(1, 2, 60)
  expect tracker.hand_over(2, 3, 41) == []
  expect rows_of(tracker.shifts())
    == [(1, 1, 0, 59), (1, 2, 60, end_of_9999), (2, 2, 0, 40), (2, 3, 41, end_of_9999)]
}

test "a handover at the start changes which probe was loaded warm" {
  var tracker = new_tracker()
  _ = tracker.add([warm(2, 0), warm(3, 0)])
  expect tracker.breaks(1) == some([over_limit(3, 0)])
  expect tracker.hand_over(2, 3, 0) == [:broken(over_limit(2, 0))]
  expect tracker.breaks(1) == some([over_limit(2, 0)])
  expect rows_of(tracker.shifts()) == [(1, 1, 0, end_of_9999), (2, 3, 0, end_of_9999)]
}

test "a handover can merge a hold into an earlier one, and cut it short as well" {
  var tracker = new_tracker()
  _ = tracker.add(cold(1, 0, 200) + cold(2, 0, 20) + cold(2, 50, 200) + cold(3, 30, 170))
  expect tracker.hand_over(2, 3, 21)
    == [:merged(short_hold(50, 170)), :completed(short_hold(0, 170)), forecast(:met(100))]
}

test "a withdrawal names the handover, even if that gave the post a warm reading" {
  var tracker = new_tracker()
  _ = tracker.add(cold(1, 0, 100) + cold(2, 0, 100) + [warm(3, 101)])
  expect tracker.hand_over(2, 3, 95)
    == [withdrawn_by(2, 3, 95, short_hold(0, 100)), forecast(:possible(100))]
}

test "a post's readings each have their own probe's offset" {
  (offset, holds): (i32, List<Hold>) = each((500, [short_hold(0, 100)]), (501, []))
  probes = [
    Probe { id: 1, offset: 0, is_required: true },
    Probe { id: 2, offset, is_required: false },
  ]
  var tracker = Tracker.new(0, probes, [short_option])
  _ = tracker.hand_over(1, 2, 41)
  _ = tracker.add(cold(1, 0, 40) + cold(2, 50, 100))
  expect tracker.holds(1) == some(holds)
}

test "a handover that was entered for too late a time is cancelled, and the right one accepted" {
  var tracker = new_tracker()
  _ = tracker.add(cold(1, 0, 200) + cold(3, 0, 200) + cold(2, 0, 40))
  expect tracker.hand_over(2, 3, 71).has(:completed(short_hold(80, 200)))
  expect tracker.hand_over(2, 3, 41) fails :out_of_order

  mistake = Handover { old_probe: 2, new_probe: 3, at: 71 }
  expect tracker.cancel_handover(2, 3, 71) == [
    :withdrawn(Withdrawal { hold: short_hold(80, 200), cause: :cancellation(mistake) }),
    forecast(:possible(100)),
  ]

  expect tracker.gaps(1, 120) == some([open_gap(2, 41, 120)])
  expect tracker.hand_over(2, 3, 41) == [:completed(short_hold(0, 200)), forecast(:met(100))]
}

test "a cancellation can merge a hold into an earlier one" {
  var tracker = new_tracker()
  _ = tracker.add(cold(1, 0, 200) + cold(2, 0, 200) + cold(3, 80, 200))
  _ = tracker.hand_over(2, 3, 50)
  expect tracker.holds(1) == some([short_hold(80, 200)])
  expect tracker.cancel_handover(2, 3, 50)
    == [:merged(short_hold(80, 200)), :completed(short_hold(0, 200)), forecast(:met(100))]
  expect tracker.gaps(1, 120) == some([])
  expect rows_of(tracker.shifts()) == [(1, 1, 0, end_of_9999), (2, 2, 0, end_of_9999)]
}

test "only a handover on record is cancelled, and it may be recorded again" {
  var tracker = new_tracker()
  _ = tracker.hand_over(2, 3, 1000)
  expect tracker.cancel_handover(2, 3, 999) fails :not_recorded
  expect tracker.cancel_handover(3, 2, 1000) fails :not_recorded
  expect tracker.cancel_handover(9, 3, 1000) fails :not_recorded
  expect tracker.cancel_handover(2, 3, 1000) == []
  expect tracker.cancel_handover(2, 3, 1000) fails :not_recorded

  _ = tracker.hand_over(2, 3, 1000)
  expect rows_of(tracker.shifts())
    == [(1, 1, 0, end_of_9999), (2, 2, 0, 999), (2, 3, 1000, end_of_9999)]
}

test "a later handover between other probes outlasts a cancellation" {
  var tracker = new_tracker()
  _ = tracker.hand_over(2, 3, 41)
  _ = tracker.hand_over(1, 4, 60)
  expect tracker.cancel_handover(2, 3, 41) == []
  expect rows_of(tracker.shifts())
    == [(1, 1, 0, 59), (1, 4, 60, end_of_9999), (2, 2, 0, end_of_9999)]
}

test "a cancellation puts the post back under the old probe's closings" {
  var tracker = new_tracker()
  _ = tracker.add(cold(1, 0, 40) + cold(2, 0, 40))
  _ = tracker.hand_over(2, 3, 41)
  _ = tracker.close_gaps(2, end_of_9999)
  expect tracker.outlook(1) == some(:possible(100))
  expect tracker.cancel_handover(2, 3, 41) == [forecast(:impossible)]
  expect tracker.gaps(1, 120) == some([open_gap(1, 41, 120), closed_gap(2, 41, 120)])
}

test "a break that a cancellation reveals is announced, and none is announced twice" {
  var tracker = new_tracker()
  _ = tracker.hand_over(2, 3, 0)
  _ = tracker.add([warm(2, 0), warm(3, 0)])
  expect tracker.breaks(1) == some([over_limit(2, 0)])
  expect tracker.cancel_handover(2, 3, 0) == [:broken(over_limit(3, 0))]
  expect tracker.breaks(1) == some([over_limit(3, 0)])
  expect tracker.hand_over(2, 3, 0) == []
  expect tracker.breaks(1) == some([over_limit(2, 0)])
}

test "a cancellation never leaves one probe to vouch for two posts" {
  var tracker = new_tracker()
  _ = tracker.add(cold(1, 0, 50) + cold(2, 0, 200))
  _ = tracker.hand_over(2, 3, 41)
  _ = tracker.hand_over(1, 2, 60)
  shifts = rows_of(tracker.shifts())
  expect tracker.cancel_handover(2, 3, 41) fails :out_of_order
  expect rows_of(tracker.shifts()) == shifts and tracker.holds(1) == some([])

  _ = tracker.cancel_handover(1, 2, 60)
  _ = tracker.cancel_handover(2, 3, 41)
  expect rows_of(tracker.shifts()) == [(1, 1, 0, end_of_9999), (2, 2, 0, end_of_9999)]
}
