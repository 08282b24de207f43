const fortnight = Option { id: 7, limit: 1110, duration: 14 * 86_400, max_gap: 3600 }

test "a plan needs a required probe, and each id once" {
  pulp = Probe { id: 1, offset: 0, is_required: true }
  spare = Probe { id: 2, offset: 0, is_required: false }
  check_probes([pulp, spare])
  expect check_probes([]) fails :no_required_probe
  expect check_probes([spare]) fails :no_required_probe
  expect check_probes([pulp, spare, pulp]) fails :repeated_probe(1)
}

test "an option becomes a rule" {
  expect rules_of([fortnight])
    == [Rule { option: 7, limit: 1110, duration: 1_209_600, max_gap: 3600 }]
}

test "options that make no sense are refused" {
  expect rules_of([]) fails :no_options
  expect rules_of([fortnight, fortnight]) fails :repeated_option(7)
  expect rules_of([Option { ..fortnight, limit: each(-40_000, -273_151) }]) fails :bad_limit(7)

  seconds = each(0, -1, Int.max_value())
  expect rules_of([Option { ..fortnight, duration: seconds }]) fails :bad_duration(7)
  expect rules_of([Option { ..fortnight, max_gap: seconds }]) fails :bad_max_gap(7)
}

fn refusal_of(options: [Option]) -> BadPlan? {
  _ = rules_of(options) catch reason { return reason }
  none
}

test "a gap that's too long ranks among the reasons just as one of 0 does" {
  slip = Option { ..fortnight, limit: each(1110, -40_000), duration: each(0, 14, 1_209_600) }
  other = each(
    Option { ..fortnight, id: 8 },
    Option { ..fortnight, id: 8, limit: -40_000 },
    Option { ..fortnight, id: 8, duration: 0 },
    Option { ..fortnight, id: 8, max_gap: 0 },
    fortnight,
  )

  (too_long, zero) = (Option { ..slip, max_gap: 86_401 }, Option { ..slip, max_gap: 0 })
  expect refusal_of([too_long, other]) == refusal_of([zero, other])
  expect refusal_of([other, too_long]) == refusal_of([other, zero])
}
