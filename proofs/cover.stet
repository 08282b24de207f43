part of cover

// Whether a span runs between a post's nearest readings on both sides of a second.
pub spec fn are_nearest(
  post: Post,
  monitors: [Monitor],
  span: Period,
  time: Int,
  basis: Basis,
) -> Bool {
  span.has(time)
    and is_heard(post, monitors, span.start, basis)
    and is_heard(post, monitors, span.end, basis)
    and every other in span.start..=span.end {
      if span.start < other <= time or time <= other < span.end {
        not is_heard(post, monitors, other, basis)
      }
    }
}

// A post covers a second just when its nearest readings on both sides are cold and close enough
// together.
pub proof fn covers_between(
  post: Post,
  monitors: [Monitor],
  rule: Rule,
  span: Period,
  time: Int,
  basis: Basis,
) {
  require are_nearest(post, monitors, span, time, basis)

  claim covers(post, monitors, rule, time, basis)
    == (span.length() <= rule.max_gap
      and not is_warm(post, monitors, rule, span.start)
      and not is_warm(post, monitors, rule, span.end))
}

// Whether a second of a stint has a reading between it and each handover.
spec fn is_inner(post: Post, monitor: Monitor, stint: Stint, time: Int, basis: Basis) -> Bool {
  Period { start, end } = stint.span
  stint.span.has(time)
    and (start == post.starts_at or any other in start..=time { monitor.is_heard(other, basis) })
    and (end == latest_time or any other in time..=end { monitor.is_heard(other, basis) })
}

proof fn inner_cover_is_own(
  post: Post,
  monitors: [Monitor],
  rule: Rule,
  stint: Stint,
  time: Time,
  basis: Basis,
) {
  require are_for(post, monitors), post.stints.has(stint)
  require is_inner(post, monitors[stint.holder], stint, time, basis)
  require not is_warm(post, monitors, rule, time)

  claim covers(post, monitors, rule, time, basis)
    == monitors[stint.holder].covers(rule, time, basis)

  monitor = monitors[stint.holder]
  covers_by_nearest(monitor, rule, time, basis)
  if monitor.last_heard(time, basis) is some(start)
      and monitor.next_heard(time, basis) is some(end) {
    covers_between(post, monitors, rule, Period { start, end }, time, basis)
  }
}

// A cold reading only brings a second's neighbors closer, so it takes a warm one that the hold
// rests on to uncover it.
pub proof fn only_spoilers_spoil(
  post: Post,
  was: [Monitor],
  now: [Monitor],
  rule: Rule,
  hold: Period,
  time: Time,
) {
  require are_for(post, now), was.size == now.size
  require every i, monitor in now { monitor.history.keeps(was[i].history) }
  require hold.has(time), covers(post, was, rule, time, :so_far)
  require every at: Time {
    if rests_on(post, now, at, hold.start, hold.end) { not is_warm(post, now, rule, at) }
  }

  claim covers(post, now, rule, time, :so_far)

  prove every at: Time {
    if is_heard(post, was, at, :so_far) { is_heard(post, now, at, :so_far) }
  }

  if last_heard(post, now, time, :so_far) is some(earlier)
      and next_heard(post, now, time, :so_far) is some(later) {
    covers_between(post, now, rule, Period { start: earlier.at, end: later.at }, time, :so_far)
  }
}

// Whether a post is silent between two seconds, each of which has a reading or ends the search.
spec fn bounds_silence(post: Post, monitors: [Monitor], from: Int, until: Int, now: Int) -> Bool {
  (from == post.starts_at or is_heard(post, monitors, from, :so_far))
    and (until == now or is_heard(post, monitors, until, :so_far))
    and every time in from + 1..until { not is_heard(post, monitors, time, :so_far) }
}

proof fn is_measured_between(
  post: Post,
  monitors: [Monitor],
  rule: Rule,
  now: Int,
  gap: Gap,
  from: Int,
  until: Int,
) {
  require post.starts_at <= from <= gap.start <= gap.end <= until <= now
  require bounds_silence(post, monitors, from, until, now)
  require every time in gap.start..=gap.end { not is_heard(post, monitors, time, :so_far) }

  claim is_too_long(post, monitors, rule, now, gap) == (until - from > rule.max_gap)
}
