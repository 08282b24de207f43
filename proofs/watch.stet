part of watch

// A new sample settles whether the seconds beside it are covered, and changes no others.
pub proof fn cover_changes_beside(
  rule: Rule,
  was: History,
  now: History,
  before: Sample?,
  sample: Sample,
  after: Sample?,
  time: Int,
) {
  require now.is_update_of(was, sample)
  require now.is_last_before(sample.at, before), now.is_first_after(sample.at, after)

  claim if is_beside(before, sample, after, time) {
    rule.covers(now.samples, time) == spans(rule, before, sample, after, time)
  }

  claim if not is_beside(before, sample, after, time) {
    rule.covers(now.samples, time) == rule.covers(was.samples, time)
  }
}
