// What a post's readings cover. They aren't stored, but found in the records of the probes that
// held the post, so it makes no difference when a handover was recorded.

import ./monitor { Basis, Gap, Monitor, Stretch }
import ./periods { Period, Periods }
import ./roster { Post, Stint }
import ./rule { Rule }
import ./units { Time, latest_time }

// Whether these are the monitors of all of a post's holders.
pub spec fn are_for(post: Post, monitors: [Monitor]) -> Bool {
  (every stint in post.stints { 0 <= stint.holder < monitors.size })
    and every monitor in monitors, sample in monitor.history.samples { sample.at >= post.starts_at }
}

// Whether the probe that holds a post at this second has a reading for it.
pub spec fn is_heard(post: Post, monitors: [Monitor], time: Int, basis: Basis) -> Bool {
  monitors.get(post.holder(time)) is some(monitor) and monitor.is_heard(time, basis)
}

// Whether it has one that's over the limit.
pub spec fn is_warm(post: Post, monitors: [Monitor], rule: Rule, time: Int) -> Bool {
  monitors.get(post.holder(time)) is some(monitor)
    and rule.is_exceeded(monitor.history.samples, time)
}

// Whether a span begins and ends with readings of a post that are close enough together, and has
// no warm one.
pub spec fn is_bridge(
  post: Post,
  monitors: [Monitor],
  rule: Rule,
  span: Period,
  basis: Basis,
) -> Bool {
  is_heard(post, monitors, span.start, basis)
    and is_heard(post, monitors, span.end, basis)
    and span.length() <= rule.max_gap
    and every time in span.start..=span.end { not is_warm(post, monitors, rule, time) }
}

// A second is in such a span just when the post's nearest readings on both sides are cold and close
// enough together.
pub spec fn covers(post: Post, monitors: [Monitor], rule: Rule, time: Int, basis: Basis) -> Bool {
  any span: Period {
    span.has(time) and is_bridge(post, monitors, rule, span, basis)
  }
}

// Whether a hold from `start` to `end` rests on a post's reading for second `at`. It rests on those
// in its time, and on the nearest one on each side.
pub spec fn rests_on(post: Post, monitors: [Monitor], at: Int, start: Int, end: Int) -> Bool {
  every other in 0..=latest_time {
    if at < other <= start or end <= other < at { not is_heard(post, monitors, other, :so_far) }
  }
}

// One of a post's readings, by its time and its probe's position in the plan.
pub data Heard { at: Time, holder: Int }

// Returns a post's last reading up to `time`.
pub fn last_heard(post: Post, monitors: [Monitor], time: Time, basis: Basis) -> Heard? {
  proved require are_for(post, monitors)

  claim if result is some(heard) {
    heard.at <= time
      and heard.holder == post.holder(heard.at)
      and is_heard(post, monitors, heard.at, basis)
  }

  claim every other in 0..=time {
    if is_heard(post, monitors, other, basis) { result is some(heard) and other <= heard.at }
  }

  for i in reverse 0..post.stints.partition_point(each => each.span.start <= time) {
    Stint { holder, span } = post.stints[i]
    if monitors[holder].last_heard(min(time, span.end), basis) is some(at) and at >= span.start {
      return Heard { at, holder }
    }
  }

  none
}

// Returns a post's first reading from `time` on.
pub fn next_heard(post: Post, monitors: [Monitor], time: Time, basis: Basis) -> Heard? {
  proved require are_for(post, monitors)

  claim if result is some(heard) {
    heard.at >= time
      and heard.holder == post.holder(heard.at)
      and is_heard(post, monitors, heard.at, basis)
  }

  claim every other in time..=latest_time {
    if is_heard(post, monitors, other, basis) { result is some(heard) and heard.at <= other }
  }

  for i in post.stints.partition_point(each => each.span.end < time)..post.stints.size {
    Stint { holder, span } = post.stints[i]
    if monitors[holder].next_heard(max(time, span.start), basis) is some(at) and at <= span.end {
      return Heard { at, holder }
    }
  }

  none
}

pub spec fn covers_all(
  post: Post,
  monitors: [Monitor],
  rule: Rule,
  span: Period,
  basis: Basis,
) -> Bool {
  every time in span.start..=span.end { covers(post, monitors, rule, time, basis) }
}

// Whether a second is one that a hold could use, if the post covered it.
pub spec fn is_usable(post: Post, monitors: [Monitor], rule: Rule, time: Int) -> Bool {
  time >= post.starts_at and not is_warm(post, monitors, rule, time)
}

// Returns the parts of `windows` that a post covers. It may drop those that are too short for a
// hold.
pub fn narrow(
  post: Post,
  monitors: [Monitor],
  option: Int,
  rule: Rule,
  take windows: Periods,
  basis: Basis,
) -> Periods {
  proved require are_for(post, monitors),
    every monitor in monitors { monitor.has_rule(option, rule) }

  claim every time: Int {
    if result.has(time) { (old windows).has(time) }
  }

  claim every time: Int {
    if result.has(time) and is_usable(post, monitors, rule, time) {
      covers(post, monitors, rule, time, basis)
    }
  }

  claim every span: Period {
    is_covered = covers_all(post, monitors, rule, span, basis)
    if span.length() >= rule.duration and (old windows).includes(span) and is_covered {
      result.includes(span)
    }
  }

  for stint in post.stints {
    // A long silence goes all at once, so most of the shifts in it needn't be looked at.
    next = windows.first_reaching(stint.span.start) else break
    if next.start > stint.span.end { continue }
    windows = narrow_during(post, monitors, option, rule, stint, windows, basis)
  }

  windows
}

// Does that for one shift's seconds.
fn narrow_during(
  post: Post,
  monitors: [Monitor],
  option: Int,
  rule: Rule,
  stint: Stint,
  take windows: Periods,
  basis: Basis,
) -> Periods {
  proved require are_for(post, monitors),
    every monitor in monitors { monitor.has_rule(option, rule) }
  proved require post.stints.has(stint)

  monitor = monitors[stint.holder]
  Period { start, end } = stint.span

  // Between a probe's first and last readings of a shift, its own cover is the post's. The rest of
  // the shift is in a silence that reaches a handover, and so depends on another probe too.
  var excused = Periods.new()
  if start > post.starts_at {
    if uncovered_at(post, monitors, rule, start, basis) is some(hole) { windows.remove(hole) }
    first = monitor.next_heard(start, basis)
    excused.add(Period { start: 0, end: if first is some(at) { at - 1 } else { latest_time } })
  }

  if end < latest_time {
    if uncovered_at(post, monitors, rule, end, basis) is some(hole) { windows.remove(hole) }
    last = monitor.last_heard(end, basis)
    excused.add(Period { start: if last is some(at) { at + 1 } else { 0 }, end: latest_time })
  }

  monitor.keep_covered(option, windows, excused, basis)
}

// Returns the whole silence that a second is in, unless the readings on each side cover it.
fn uncovered_at(post: Post, monitors: [Monitor], rule: Rule, time: Time, basis: Basis) -> Period? {
  proved require are_for(post, monitors)

  before = last_heard(post, monitors, time, basis)
  after = next_heard(post, monitors, time, basis)
  if before is some(earlier) and after is some(later) {
    if earlier.at == later.at { return none }
    is_cold = not monitors[earlier.holder].is_warm_at(rule, earlier.at)
      and not monitors[later.holder].is_warm_at(rule, later.at)
    if is_cold and later.at - earlier.at <= rule.max_gap { return none }
  }

  Period {
    start: if before is some(earlier) { earlier.at + 1 } else { 0 },
    end: if after is some(later) { later.at - 1 } else { latest_time },
  }
}

// Whether a gap is in a silence of a post that's too long for an option. That's measured between
// the readings on each side, or else from the shipment's start or until `now`.
pub spec fn is_too_long(post: Post, monitors: [Monitor], rule: Rule, now: Int, gap: Gap) -> Bool {
  any from in post.starts_at..=gap.start, until in gap.end..=now {
    until - from > rule.max_gap
      and every time in from + 1..until { not is_heard(post, monitors, time, :so_far) }
  }
}

// Whether it's all of one shift's part of such a silence. The final shift's runs up to any `now`.
pub spec fn is_gap_during(
  post: Post,
  monitors: [Monitor],
  rule: Rule,
  stint: Stint,
  now: Int,
  gap: Gap,
) -> Bool {
  last = if stint.span.end < latest_time { min(stint.span.end, now) } else { now }
  monitors.get(stint.holder) is some(monitor)
    and monitor.is_silence(stint.span.start, last, gap)
    and is_too_long(post, monitors, rule, now, gap)
}

// Returns a post's gaps in one shift, earliest first.
pub fn gaps_during(
  post: Post,
  monitors: [Monitor],
  rule: Rule,
  stint: Stint,
  now: Int,
) -> List<Gap> {
  proved require are_for(post, monitors), post.stints.has(stint)

  claim every gap: Gap {
    result.has(gap) == is_gap_during(post, monitors, rule, stint, now, gap)
  }

  claim every i in 0..result.size, j in 0..i { result[j].start < result[i].start }

  Period { start, end } = stint.span
  if now < start { return [] }

  from = last_heard(post, monitors, start, :so_far)?.at else post.starts_at
  var last = now, until = now
  if end < min(now, latest_time) {
    last = end
    if next_heard(post, monitors, end, :so_far) is some(heard) { until = min(heard.at, now) }
  }

  monitors[stint.holder].gaps(rule, Stretch { from, first: start, last, until })
}
