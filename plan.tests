// Which plans are refused, in the order in which their faults are looked for.

import ./coldhold { Tracker }
import ./helpers { cold, fortnight, pulp }
import ./shipment { Hold }

// Its id isn't a probe's, so a reason that names the wrong thing is noticed.
const terms = Option { ..fortnight, id: 7 }

fn refusal_of(probes: [Probe], options: [Option], starts_at: Int = 0) -> BadPlan? {
  _ = Tracker.new(starts_at, probes, options) catch reason { return reason }
  none
}

test "an option becomes a rule" {
  expect rules_of([terms])
    == [Rule { option: 7, position: 0, limit: 1110, duration: 1_209_600, max_gap: 3600 }]
}

test "a start that isn't a time is refused" {
  expect refusal_of([pulp], [terms], starts_at: each(-1, latest_time + 1)) == :bad_start
}

test "a plan needs a required probe, and each id once" {
  spare = Probe { id: 2, offset: 0, is_required: false }
  expect refusal_of([pulp, spare], [terms]) is none
  expect refusal_of([], [terms]) == :no_required_probe
  expect refusal_of([spare], [terms]) == :no_required_probe
  expect refusal_of([pulp, spare, pulp], [terms]) == :repeated_probe(1)
}

test "options that make no sense are refused" {
  expect refusal_of([pulp], []) == :no_options
  expect refusal_of([pulp], [terms, terms]) == :repeated_option(7)

  seconds = each(0, -1, Int.max_value())
  expect refusal_of([pulp], [Option { ..terms, duration: seconds }]) == :bad_duration(7)
  expect refusal_of([pulp], [Option { ..terms, max_gap: seconds }]) == :bad_max_gap(7)
}

test "a limit has to be one that an accepted reading can meet" {
  expect refusal_of([pulp], [Option { ..terms, limit: each(-40_000, -273_151) }]) == :bad_limit(7)

  coldest = Option { ..terms, limit: -39_999 }
  expect refusal_of([pulp], [coldest]) is none
  expect refusal_of([Probe { ..pulp, offset: 1 }], [coldest]) == :bad_offset(1)
}

test "a plan is refused if a gap could be longer than a day, or than the hold" {
  (duration, max_gap) =
    each((1_209_600, 3_600_000), (1_209_600, 900_000), (1_209_600, 86_401), (14, 3600), (100, 101))

  slip = Option { ..terms, duration, max_gap }
  expect refusal_of([pulp], [slip]) == :bad_max_gap(7)
  expect refusal_of([pulp], [fortnight, slip]) == :bad_max_gap(7)
}

test "a gap may be exactly a day, or exactly as long as the hold" {
  (duration, max_gap) = each((1_209_600, 86_400), (100, 100))
  var tracker = Tracker.new(0, [pulp], [Option { ..terms, duration, max_gap }])
  expect tracker.add(cold(1, 0, duration, max_gap)).events
    .has(:completed(Hold { option: 7, start: 0, met_at: duration, end: duration }))
}

test "a wrong unit isn't caught if it stays within those limits" {
  expect refusal_of([pulp], [Option { ..terms, max_gap: 60_000 }]) is none
}

test "a plan is refused if a mistyped offset would make warm fruit look cold" {
  expect refusal_of([Probe { ..pulp, offset: -400_000 }], [terms]) == :bad_offset(1)
}

test "an offset may be 5 degrees either way and no more, whether or not its probe is required" {
  (sign, is_required) = (i32(each(1, -1)), each(true, false))
  expect refusal_of([pulp, Probe { id: 2, offset: sign * 5000, is_required }], [terms]) is none

  too_far = Probe { id: 2, offset: sign * each(5001, 400_000), is_required }
  expect refusal_of([pulp, too_far], [terms]) == :bad_offset(2)
}

test "a plan is refused if a probe's offset puts every reading over an option's limit" {
  frozen = [Option { ..terms, limit: -39_000 }, fortnight]
  highest = Probe { id: 4, offset: 999, is_required: each(true, false) }
  expect refusal_of([pulp, highest], frozen) is none
  expect refusal_of([pulp, Probe { ..highest, offset: 1000 }], frozen.reversed()) == :bad_offset(4)
}

test "a plan with many faults is refused for each in turn, as they're mended" {
  spare = Probe { id: 1, offset: 5001, is_required: false }
  required = Probe { ..spare, is_required: true }
  frozen = Option { id: 7, limit: -40_000, duration: 100, max_gap: 10 }
  expect refusal_of([spare, spare], [], starts_at: -1) == :bad_start
  expect refusal_of([spare, spare], []) == :no_required_probe
  expect refusal_of([required, required], []) == :repeated_probe(1)
  expect refusal_of([required], []) == :no_options
  expect refusal_of([required], [frozen, frozen]) == :repeated_option(7)
  expect refusal_of([required], [frozen]) == :bad_limit(7)
}

test "an option's gap is named after its limit and its duration, and before a bad offset" {
  slip = Option { ..terms, duration: 14 }
  expect refusal_of([Probe { ..pulp, offset: 5001 }], [slip]) == :bad_max_gap(7)
  expect refusal_of([pulp], [Option { ..slip, duration: 0 }]) == :bad_duration(7)
  expect refusal_of([pulp], [Option { ..slip, limit: -40_000 }]) == :bad_limit(7)
}

test "a gap that's too long ranks among the reasons just as one of 0 does" {
  slip = Option { ..terms, limit: each(1110, -40_000), duration: each(0, 14, 1_209_600) }
  other = each(
    Option { ..terms, id: 8 },
    Option { ..terms, id: 8, limit: -40_000 },
    Option { ..terms, id: 8, duration: 0 },
    Option { ..terms, id: 8, max_gap: 0 },
    terms,
  )

  (too_long, zero) = (Option { ..slip, max_gap: 86_401 }, Option { ..slip, max_gap: 0 })
  expect refusal_of([pulp], [too_long, other]) == refusal_of([pulp], [zero, other])
  expect refusal_of([pulp], [other, too_long]) == refusal_of([pulp], [other, zero])
}
