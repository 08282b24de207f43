// Follows one shipment, with two options, through holds, breaks, gaps and outlooks.

import ./events { Forecast, Withdrawal }
import ./helpers { both_cold, closed_gap, cold, hold_news, open_gap, option_of, reading }
import ./units { latest_time }

// Probes 1 and 2 are required. Probe 2 reads 0.2 degrees low, and probe 3 is a spare.
const probes: [Probe; 3] = [
  Probe { id: 1, offset: 0, is_required: true },
  Probe { id: 2, offset: 200, is_required: true },
  Probe { id: 3, offset: 0, is_required: false },
]

const strict = 10
const lenient = 20

const options: [Option; 2] = [
  Option { id: strict, limit: 1000, duration: 50, max_gap: 10 },
  Option { id: lenient, limit: 2000, duration: 80, max_gap: 20 },
]

fn new_tracker() -> Tracker { Tracker.new(100, probes, options) }

fn Tracker.spans(self, option: OptionId) -> List<(Int, Int)> {
  (@holds(option) else panic("no such option")).map(hold => (hold.start, hold.end))
}

test "each option is met after its own duration" {
  var tracker = new_tracker()
  _ = tracker.add(both_cold(100, 140))
  expect tracker.spans(strict) == []
  _ = tracker.add(both_cold(150, 170))
  expect tracker.holds(strict) == some([Hold { option: strict, start: 100, met_at: 150, end: 170 }])
  expect tracker.spans(lenient) == []
  _ = tracker.add(both_cold(180, 180))
  expect tracker.spans(lenient) == [(100, 180)]
  expect tracker.holds(99) is none
}

test "a hold is the time that every required probe covers" {
  var tracker = new_tracker()
  _ = tracker.add(cold(1, 100, 200))
  expect tracker.spans(strict) == []
  _ = tracker.add(cold(2, 125, 215))
  expect tracker.spans(strict) == [(125, 200)]
}

test "the offset is added before the limit is applied" {
  var tracker = new_tracker()
  _ = tracker.add(both_cold(100, 180) + [reading(2, 141, 800)])
  expect tracker.spans(strict) == [(100, 180)]
  _ = tracker.add([reading(2, 142, 801)])
  expect tracker.spans(strict) == [] and tracker.spans(lenient) == [(100, 180)]
}

test "a spare probe can break a hold" {
  var tracker = new_tracker()
  _ = tracker.add(both_cold(100, 180) + [reading(3, 120, 1001)])
  expect tracker.spans(strict) == [(121, 180)]
}

test "bad readings are refused, and the rest of their batch is kept" {
  var tracker = new_tracker()
  bad = [
    reading(9, 120, 5000),
    reading(1, -1, 5000),
    reading(1, latest_time + 1, 5000),
    reading(1, 99, 500),
    reading(1, 160, -273_151),
  ]

  update = tracker.add(bad + both_cold(100, 150) + cold(2, 160, 160))
  expect update.refused.map(refusal => (refusal.index, refusal.reason))
    == [(0, :unknown_probe), (1, :bad_time), (2, :bad_time), (3, :before_start), (4, :too_cold)]

  expect tracker.spans(strict) == [(100, 150)]
}

test "a fault code that has another fault is refused for that one" {
  var tracker = new_tracker()
  batch = [reading(9, 100, -127_000), reading(1, -1, -127_000), reading(1, 99, -127_000)]
  expect tracker.add(batch).refused.map(refusal => refusal.reason)
    == [:unknown_probe, :bad_time, :before_start]
}

test "a reading at the very edge of what's allowed is used" {
  var tracker = new_tracker()
  expect tracker.add([reading(1, 100, -39_999), reading(1, 253_402_300_799, 500)]).refused == []
  expect tracker.add([reading(1, 253_402_300_800, 500)]).refused
    == [Refusal { index: 0, reason: :bad_time }]
}

fn strict_hold(start: Int, end: Int) -> Hold {
  Hold { option: strict, start, met_at: start + 50, end }
}

fn over_strict(probe: ProbeId, at: Int, temperature: Int) -> WarmReading {
  WarmReading { option: strict, probe, at, temperature }
}

// Adds a batch, and returns what it did to the strict option's holds.
fn Tracker.strict_news(edit self, batch: [Reading]) -> List<Event> {
  hold_news(@add(batch).events).filter(event => option_of(event) == strict)
}

test "a hold is announced once, by the reading that completes it" {
  var tracker = new_tracker()
  expect tracker.strict_news(both_cold(100, 140) + cold(1, 150, 150)) == []
  expect tracker.strict_news(cold(2, 150, 150)) == [:completed(strict_hold(100, 150))]
  expect tracker.strict_news(both_cold(100, 170)) == []
}

test "a warm reading after a hold was met doesn't take it back" {
  var tracker = new_tracker()
  _ = tracker.add(both_cold(100, 170))
  expect tracker.strict_news([reading(1, 151, 1500)]) == []
  expect tracker.spans(strict) == [(100, 150)]
}

test "a late warm reading withdraws a hold, and what's left may be a new one" {
  var tracker = new_tracker()
  _ = tracker.add(both_cold(100, 170))
  expect tracker.strict_news([reading(2, 115, 900)]) == [
    :withdrawn(Withdrawal {
      hold: strict_hold(100, 170),
      cause: :reading(over_strict(2, 115, 1100)),
    }),
    :completed(strict_hold(120, 170)),
  ]
}

test "a late warm reading just outside a hold withdraws it, if the hold relied on that time" {
  var tracker = new_tracker()
  _ = tracker.add(cold(1, 100, 160) + cold(2, 105, 155))
  at = each(102, 158)
  expect tracker.strict_news([reading(1, at, 1500)]) == [
    :withdrawn(Withdrawal {
      hold: strict_hold(105, 155),
      cause: :reading(over_strict(1, at, 1500)),
    }),
  ]
}

test "a withdrawal doesn't blame a warm reading from before the hold" {
  var tracker = Tracker.new(100, probes[..1], options)
  _ = tracker.add([reading(1, 110, 1500)] + cold(1, 120, 170))
  expect tracker.strict_news([reading(1, 145, 1500)]) == [
    :withdrawn(Withdrawal {
      hold: strict_hold(120, 170),
      cause: :reading(over_strict(1, 145, 1500)),
    }),
  ]
}

test "a withdrawal blames the first of the readings that spoil the hold" {
  var tracker = new_tracker()
  _ = tracker.add(both_cold(100, 150))
  (first, second) = (each(probes), each(probes))
  blamed = over_strict(first.id, 115, 1500 + first.offset)
  expect tracker.strict_news([reading(second.id, 135, 1900), reading(first.id, 115, 1500)])
    == [:withdrawn(Withdrawal { hold: strict_hold(100, 150), cause: :reading(blamed) })]
}

test "filling the gap before a hold merges it into an earlier one" {
  var tracker = new_tracker()
  _ = tracker.add(both_cold(100, 110) + both_cold(130, 180))
  expect tracker.strict_news(both_cold(120, 120))
    == [:merged(strict_hold(130, 180)), :completed(strict_hold(100, 180))]
}

test "a warm reading that a hold never relied on doesn't turn a merge into a withdrawal" {
  var tracker = new_tracker()
  _ = tracker.add(cold(2, 100, 180) + [reading(1, 110, 1500)] + cold(1, 130, 180))
  expect tracker.strict_news(cold(1, 120, 120))
    == [:merged(strict_hold(130, 180)), :completed(strict_hold(120, 180))]
}

test "a merged hold doesn't run on through a warm reading that came in the same batch" {
  var tracker = new_tracker()
  _ = tracker.add(both_cold(100, 110) + both_cold(130, 200))
  expect tracker.strict_news(both_cold(120, 120) + [reading(1, 195, 1500)])
    == [:merged(strict_hold(130, 190)), :completed(strict_hold(100, 190))]
}

test "a warm reading just after a hold was met doesn't turn a merge into a withdrawal" {
  var tracker = new_tracker()
  _ = tracker.add(both_cold(100, 110) + both_cold(130, 180))
  expect tracker.strict_news(both_cold(120, 120) + [reading(1, 181, 1500)])
    == [:merged(strict_hold(130, 180)), :completed(strict_hold(100, 180))]
}

test "a merged hold doesn't take on the end of the one that it's now part of" {
  var tracker = new_tracker()
  _ = tracker.add(both_cold(100, 110) + both_cold(130, 180))
  expect tracker.strict_news(both_cold(120, 200))
    == [:merged(strict_hold(130, 180)), :completed(strict_hold(100, 200))]
}

// Adds a batch, and returns the breaks that it announces.
fn Tracker.break_news(edit self, batch: [Reading]) -> List<WarmReading> {
  @add(batch).events.filter_map(event => if event is :broken(warm) { some(warm) } else { none })
}

test "the first reading of a warm spell is the one that breaks a hold" {
  var tracker = new_tracker()
  _ = tracker.add(both_cold(100, 120))
  expect tracker.break_news([reading(2, 140, 1700), reading(2, 130, 900)])
    == [over_strict(2, 130, 1100)]
  expect tracker.break_news([reading(2, 150, 1801)])
    == [WarmReading { option: lenient, probe: 2, at: 150, temperature: 2001 }]
  expect tracker.breaks(strict) == some([over_strict(2, 130, 1100)])
  expect tracker.breaks(99) is none
}

test "fruit that's loaded warm breaks nothing while it cools" {
  var tracker = new_tracker()
  expect tracker.break_news([reading(1, 100, 9000), reading(1, 110, 4000)] + cold(1, 120, 130))
    == []
}

test "a warm reading after a long silence is a break, since a hold may have been running" {
  var tracker = new_tracker()
  expect tracker.break_news([reading(1, 111, 1500), reading(1, 122, 1500)])
    == [over_strict(1, 111, 1500), over_strict(1, 122, 1500)]
}

test "a spare probe's warm reading is a break if it ends a hold, however long a gap may be" {
  var tracker = Tracker.new(100, probes, [Option { ..options[0], max_gap: 50 }])
  _ = tracker.add([reading(3, 109, 1500)] + both_cold(100, 160))
  expect tracker.spans(strict) == [(110, 160)]
  expect tracker.break_news([reading(3, 161, 1500)]) == [over_strict(3, 161, 1500)]

  // These two are within `max_gap`, so they're one spell.
  expect tracker.break_news([reading(3, 211, 1500)]) == []
  expect tracker.breaks(strict) == some([over_strict(3, 109, 1500), over_strict(3, 161, 1500)])
}

test "a late cold reading can reveal a break, but none is told twice" {
  var tracker = new_tracker()
  expect tracker.break_news([reading(1, 100, 1500), reading(1, 110, 1500)]) == []
  expect tracker.break_news([reading(1, 102, 500)]) == [over_strict(1, 110, 1500)]
  expect tracker.break_news([reading(1, 104, 1500)]) == [over_strict(1, 104, 1500)]
  expect tracker.breaks(strict) == some([over_strict(1, 104, 1500)])
  expect tracker.break_news([reading(1, 106, 500)]) == []
}

test "a batch's breaks come earliest first, even if its readings reveal them in another order" {
  var tracker = new_tracker()
  _ = tracker.add([reading(1, 100, 1500), reading(1, 110, 1500)])
  expect tracker.break_news([reading(3, 105, 1500), reading(1, 102, 500)])
    == [over_strict(3, 105, 1500), over_strict(1, 110, 1500)]
}

test "a required probe has gaps before, between and after its readings" {
  var tracker = new_tracker()
  _ = tracker.add(cold(1, 111, 131) + cold(2, 110, 120) + cold(2, 140, 140))
  expect tracker.gaps(strict, 141) == some([open_gap(1, 100, 110), open_gap(2, 121, 139)])
  expect tracker.gaps(strict, 142)
    == some([open_gap(1, 100, 110), open_gap(2, 121, 139), open_gap(1, 132, 142)])
  expect tracker.gaps(lenient, 142) == some([])
  expect tracker.gaps(99, 142) is none
}

test "a reading that's dated after now doesn't make a gap, or keep one open" {
  var tracker = new_tracker()
  _ = tracker.add(both_cold(100, 120) + [reading(1, 5000, 500), reading(1, 9000, 500)])
  expect tracker.gaps(strict, 130) == some([])

  _ = tracker.close_gaps(1, 131)
  expect tracker.gaps(strict, 131) == some([closed_gap(1, 121, 131), open_gap(2, 121, 131)])
  expect tracker.gaps(strict, 5000) == some([open_gap(1, 121, 4999), open_gap(2, 121, 5000)])
}

test "a gap stays open until it's filled or closed, and closing can't be undone" {
  var tracker = new_tracker()
  _ = tracker.add(both_cold(100, 110) + both_cold(130, 150))
  _ = tracker.close_gaps(1, 129)
  _ = tracker.close_gaps(1, 100)
  _ = tracker.close_gaps(2, 128)
  expect tracker.gaps(strict, 150) == some([closed_gap(1, 111, 129), open_gap(2, 111, 129)])

  _ = tracker.add(both_cold(120, 120))
  expect tracker.gaps(strict, 150) == some([]) and tracker.spans(strict) == [(100, 150)]
}

test "a warm reading still counts after its time was closed" {
  var tracker = new_tracker()
  _ = tracker.add(both_cold(100, 150))
  _ = tracker.close_gaps(1, 150)
  _ = tracker.add([reading(1, 125, 1500)])
  expect tracker.spans(strict) == []
}

test "closing needs a known probe and a real time" {
  var tracker = new_tracker()
  expect tracker.close_gaps(9, 100) fails :unknown_probe
  expect tracker.close_gaps(1, each(-1, latest_time + 1)) fails :bad_time
}

test "the earliest time counts from the start, and then from just after a warm reading" {
  var tracker = new_tracker()
  expect tracker.outlook(strict) == some(:possible(150))
  expect tracker.add(both_cold(100, 120) + [reading(1, 130, 1500)]).events == [
    :broken(over_strict(1, 130, 1500)),
    :forecast(Forecast { option: strict, outlook: :possible(181) }),
  ]

  expect tracker.outlook(lenient) == some(:possible(180))
  expect tracker.outlook(99) is none
}

test "an open gap doesn't put an option off, and a closed one does" {
  var tracker = new_tracker()
  _ = tracker.add(both_cold(100, 110) + both_cold(130, 160))
  expect tracker.outlook(strict) == some(:possible(150))
  expect tracker.close_gaps(1, 119) == []
  expect tracker.close_gaps(1, 120)
    == [:forecast(Forecast { option: strict, outlook: :possible(171) })]
  expect tracker.close_gaps(1, 160)
    == [:forecast(Forecast { option: strict, outlook: :possible(180) })]
  _ = tracker.add(both_cold(170, 180))
  expect tracker.outlook(strict) == some(:met(180))
}

test "a reading that's dated far in the future completes nothing and delays nothing" {
  var tracker = new_tracker()
  temperature: i32 = each(500, 9000)
  _ = tracker.add(
    both_cold(100, 110) + [reading(1, latest_time, temperature), reading(2, latest_time, 500)]
  )
  expect tracker.outlook(strict) == some(:possible(150))
}

test "an option is impossible once a required probe is given up for good" {
  var tracker = new_tracker()
  _ = tracker.add(both_cold(100, 150))
  expect tracker.close_gaps(3, latest_time) == []
  expect tracker.close_gaps(2, latest_time)
    == [:forecast(Forecast { option: lenient, outlook: :impossible })]
  expect tracker.outlook(strict) == some(:met(150))
}
