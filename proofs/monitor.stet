part of monitor

// Readings that are still to come cover a second just as those that have come do.
pub proof fn covers_by_nearest(monitor: Monitor, rule: Rule, time: Time, basis: Basis) {
  require not rule.is_exceeded(monitor.history.samples, time)

  claim monitor.covers(rule, time, basis)
    == (monitor.last_heard(time, basis) is some(earlier)
      and monitor.next_heard(time, basis) is some(later)
      and later - earlier <= rule.max_gap
      and not rule.is_exceeded(monitor.history.samples, earlier)
      and not rule.is_exceeded(monitor.history.samples, later))
}

// A break can only appear if its own sample is new, or the one just before it is.
pub proof fn new_break_has_new_sample(
  was: Monitor,
  now: Monitor,
  rule: Rule,
  roster: Roster,
  warm: WarmReading,
) {
  require now.probe == was.probe, now.history.keeps(was.history)
  require now.is_break(rule, roster, warm), not was.is_break(rule, roster, warm)

  claim any sample in now.history.samples {
    not was.history.samples.has(sample) and now.leads_up_to(sample.at, warm)
  }
}
