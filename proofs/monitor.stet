part of monitor

// A warm sample that a hold rests on makes the hold false.
pub proof fn spoiler_spoils(monitor: Monitor, rule: Rule, warm: WarmReading, start: Int, end: Int) {
  require start <= end, monitor.has_warm(rule, warm), monitor.rests_on(warm.at, start, end)

  claim not monitor.allows(rule, max(start, min(warm.at, end)))
}

// Nothing else does, since a cold sample only brings a second's neighbors closer.
pub proof fn only_spoilers_spoil(
  was: Monitor,
  now: Monitor,
  rule: Rule,
  start: Time,
  end: Time,
  time: Int,
) {
  require now.probe == was.probe, now.history.keeps(was.history)
  require start <= time <= end, was.allows(rule, time)
  require every sample in now.history.samples {
    if now.rests_on(sample.at, start, end) { sample.temperature <= rule.limit }
  }

  claim now.allows(rule, time)

  if now.history.before(time + 1) is some(earlier) and now.history.after(time - 1) is some(later) {
    if now.probe.is_required {
      prove now.rests_on(earlier.at, start, end) and now.rests_on(later.at, start, end)
      prove later.at - earlier.at <= rule.max_gap
    }
  }
}

// A break can only appear if its own sample is new, or the one just before it is.
pub proof fn new_break_has_new_sample(
  was: Monitor,
  now: Monitor,
  rule: Rule,
  starts_at: Int,
  warm: WarmReading,
) {
  require now.probe == was.probe, now.history.keeps(was.history)
  require now.is_break(rule, starts_at, warm), not was.is_break(rule, starts_at, warm)

  claim any sample in now.history.samples {
    not was.history.samples.has(sample) and now.leads_up_to(sample.at, warm)
  }
}
