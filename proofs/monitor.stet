part of monitor

// A break can only appear if its own sample is new, or the one just before it is.
pub proof fn new_break_has_new_sample(
  was: Monitor,
  now: Monitor,
  rule: Rule,
  roster: Roster,
  warm: WarmReading,
) {
  require now.probe == was.probe, now.history.keeps(was.history)
  require now.is_break(rule, roster, warm), not was.is_break(rule, roster, warm)

  claim any sample in now.history.samples {
    not was.history.samples.has(sample) and now.leads_up_to(sample.at, warm)
  }
}
