// What a post's readings cover. They aren't stored, but found in the records of the probes that
// held the post, so it makes no difference when a handover was recorded.

part proofs/cover

import ./monitor { Basis, Gap, Monitor, Stretch, covers_by_nearest }
import ./periods { Period, Periods }
import ./roster { Post, Stint }
import ./rule { Rule }
import ./units { Time, latest_time }

// Whether these are the monitors of all of a post's holders.
pub spec fn are_for(post: Post, monitors: [Monitor]) -> Bool {
  (every stint in post.stints { 0 <= stint.holder < monitors.size })
    and every monitor in monitors, sample in monitor.history.samples { sample.at >= post.starts_at }
}

// Whether the probe that holds a post at this second has a reading for it.
pub spec fn is_heard(post: Post, monitors: [Monitor], time: Int, basis: Basis) -> Bool {
  monitors.get(post.holder(time)) is some(monitor) and monitor.is_heard(time, basis)
}

// Whether it has one that's over the limit.
pub spec fn is_warm(post: Post, monitors: [Monitor], rule: Rule, time: Int) -> Bool {
  monitors.get(post.holder(time)) is some(monitor)
    and rule.is_exceeded(monitor.history.samples, time)
}

// Whether a span begins and ends with readings of a post that are close enough together, and has
// no warm one.
pub spec fn is_bridge(
  post: Post,
  monitors: [Monitor],
  rule: Rule,
  span: Period,
  basis: Basis,
) -> Bool {
  is_heard(post, monitors, span.start, basis)
    and is_heard(post, monitors, span.end, basis)
    and span.length() <= rule.max_gap
    and every time in span.start..=span.end { not is_warm(post, monitors, rule, time) }
}

// A second is in such a span just when the post's nearest readings on both sides are cold and close
// enough together.
pub spec fn covers(post: Post, monitors: [Monitor], rule: Rule, time: Int, basis: Basis) -> Bool {
  any span: Period {
    span.has(time) and is_bridge(post, monitors, rule, span, basis)
  }
}

// Whether a hold from `start` to `end` rests on a post's reading for second `at`. It rests on those
// in its time, and on the nearest one on each side.
pub spec fn rests_on(post: Post, monitors: [Monitor], at: Int, start: Int, end: Int) -> Bool {
  every other in 0..=latest_time {
    if at < other <= start or end <= other < at { not is_heard(post, monitors, other, :so_far) }
  }
}

// One of a post's readings, by its time and its probe's position in the plan.
pub data Heard { at: Time, holder: Int }

// Returns a post's last reading up to `time`.
pub fn last_heard(post: Post, monitors: [Monitor], time: Time, basis: Basis) -> Heard? {
  proved require are_for(post, monitors)

  claim if result is some(heard) {
    heard.at <= time
      and heard.holder == post.holder(heard.at)
      and is_heard(post, monitors, heard.at, basis)
  }

  claim every other in 0..=time {
    if is_heard(post, monitors, other, basis) { result is some(heard) and other <= heard.at }
  }

  for i in reverse 0..post.stints.partition_point(each => each.span.start <= time) {
    Stint { holder, span } = post.stints[i]
    if monitors[holder].last_heard(min(time, span.end), basis) is some(at) and at >= span.start {
      return Heard { at, holder }
    }
  }

  none
}

// Returns a post's first reading from `time` on.
pub fn next_heard(post: Post, monitors: [Monitor], time: Time, basis: Basis) -> Heard? {
  proved require are_for(post, monitors)

  claim if result is some(heard) {
    heard.at >= time
      and heard.holder == post.holder(heard.at)
      and is_heard(post, monitors, heard.at, basis)
  }

  claim every other in time..=latest_time {
    if is_heard(post, monitors, other, basis) { result is some(heard) and heard.at <= other }
  }

  for i in post.stints.partition_point(each => each.span.end < time)..post.stints.size {
    Stint { holder, span } = post.stints[i]
    if monitors[holder].next_heard(max(time, span.start), basis) is some(at) and at <= span.end {
      return Heard { at, holder }
    }
  }

  none
}

// Whether `now` still has each span of `was` that a post covers, and that's long enough for a hold.
pub spec fn keeps_covered(
  post: Post,
  monitors: [Monitor],
  rule: Rule,
  was: Periods,
  now: Periods,
  basis: Basis,
) -> Bool {
  every span: Period {
    is_covered = every time in span.start..=span.end { covers(post, monitors, rule, time, basis) }
    if span.length() >= rule.duration and was.includes(span) and is_covered { now.includes(span) }
  }
}

// Whether a second is one that a hold could use, if the post covered it.
pub spec fn is_usable(post: Post, monitors: [Monitor], rule: Rule, time: Int) -> Bool {
  time >= post.starts_at and not is_warm(post, monitors, rule, time)
}

// Returns the parts of `windows` that a post covers. It may drop those that are too short for a
// hold.
pub fn narrow(
  post: Post,
  monitors: [Monitor],
  rule: Rule,
  take windows: Periods,
  basis: Basis,
) -> Periods {
  proved require are_for(post, monitors), every monitor in monitors { monitor.has_rule(rule) }

  claim every time: Int {
    if result.has(time) { (old windows).has(time) }
  }

  claim every time: Int {
    if result.has(time) and is_usable(post, monitors, rule, time) {
      covers(post, monitors, rule, time, basis)
    }
  }

  claim keeps_covered(post, monitors, rule, old windows, result, basis)

  for done, stint in post.stints {
    invariant every i in 0..done, time: Int {
      if windows.has(time)
          and post.stints[i].span.has(time)
          and not is_warm(post, monitors, rule, time) {
        covers(post, monitors, rule, time, basis)
      }
    }

    // A long silence goes all at once, so most of the stints in it needn't be looked at.
    next = windows.first_reaching(stint.span.start) else break
    if next.start > stint.span.end { continue }
    windows = narrow_during(post, monitors, rule, stint, windows, basis)
  }

  windows
}

// Does that for one stint's seconds.
fn narrow_during(
  post: Post,
  monitors: [Monitor],
  rule: Rule,
  stint: Stint,
  take windows: Periods,
  basis: Basis,
) -> Periods {
  proved require are_for(post, monitors), every monitor in monitors { monitor.has_rule(rule) }
  proved require post.stints.has(stint)

  claim every time: Int {
    if result.has(time) { (old windows).has(time) }
  }

  claim every time in stint.span.start..=stint.span.end {
    if result.has(time) and not is_warm(post, monitors, rule, time) {
      covers(post, monitors, rule, time, basis)
    }
  }

  claim keeps_covered(post, monitors, rule, old windows, result, basis)

  monitor = monitors[stint.holder]
  Period { start, end } = stint.span

  // Between a probe's first and last readings of a stint, its own cover is the post's. The rest of
  // the stint is in a silence that reaches a handover, and so depends on another probe too.
  var excused = Periods.new()
  if start > post.starts_at {
    drop_silence(post, monitors, rule, start, edit windows, basis)
    first = monitor.next_heard(start, basis)
    excused.add(Period { start: 0, end: if first is some(at) { at - 1 } else { latest_time } })
  }

  if end < latest_time {
    drop_silence(post, monitors, rule, end, edit windows, basis)
    last = monitor.last_heard(end, basis)
    excused.add(Period { start: if last is some(at) { at + 1 } else { 0 }, end: latest_time })
  }

  // What's left of those silences is covered from both sides.
  prove every time in start..=end {
    if windows.has(time) and excused.has(time) { covers(post, monitors, rule, time, basis) }
  }

  prove every time in start..=end {
    if not excused.has(time) and not is_warm(post, monitors, rule, time) {
      covers(post, monitors, rule, time, basis) == monitor.covers(rule, time, basis)
    }
  } by {
    inner_cover_is_own(post, monitors, rule, stint, time, basis)
  }

  monitor.keep_covered(rule, windows, excused, basis)
}

// Takes the whole silence that a second is in out of `windows`, unless the post's readings on each
// side cover it.
fn drop_silence(
  post: Post,
  monitors: [Monitor],
  rule: Rule,
  time: Time,
  edit windows: Periods,
  basis: Basis,
) {
  proved require are_for(post, monitors)

  claim every other: Int {
    if windows.has(other) { (old windows).has(other) }
  }

  claim every other: Time {
    is_silent = every between in min(time, other)..=max(time, other) {
      not is_heard(post, monitors, between, basis)
    }

    if windows.has(other) and is_silent { covers(post, monitors, rule, other, basis) }
  }

  claim keeps_covered(post, monitors, rule, old windows, windows, basis)

  before = last_heard(post, monitors, time, basis)
  after = next_heard(post, monitors, time, basis)
  if before is some(earlier) and after is some(later) {
    if earlier.at == later.at { return }
    is_cold = not monitors[earlier.holder].is_warm_at(rule, earlier.at)
      and not monitors[later.holder].is_warm_at(rule, later.at)
    is_bridged = is_cold and later.at - earlier.at <= rule.max_gap
    prove every other in earlier.at + 1..later.at {
      covers(post, monitors, rule, other, basis) == is_bridged
    } by {
      covers_between(
        post,
        monitors,
        rule,
        Period { start: earlier.at, end: later.at },
        other,
        basis,
      )
    }

    if is_bridged { return }
  }

  silence = Period {
    start: if before is some(earlier) { earlier.at + 1 } else { 0 },
    end: if after is some(later) { later.at - 1 } else { latest_time },
  }

  windows.remove(silence)
}

// Whether a gap is in a silence of a post that's too long for an option. That's measured between
// the readings on each side, or else from the shipment's start or until `now`.
pub spec fn is_too_long(post: Post, monitors: [Monitor], rule: Rule, now: Int, gap: Gap) -> Bool {
  any from in post.starts_at..=gap.start, until in gap.end..=now {
    until - from > rule.max_gap
      and every time in from + 1..until { not is_heard(post, monitors, time, :so_far) }
  }
}

// Whether it's all of one stint's part of such a silence. The final stint's runs up to any `now`.
pub spec fn is_gap_during(
  post: Post,
  monitors: [Monitor],
  rule: Rule,
  stint: Stint,
  now: Int,
  gap: Gap,
) -> Bool {
  last = if stint.span.end < latest_time { min(stint.span.end, now) } else { now }
  monitors.get(stint.holder) is some(monitor)
    and monitor.is_silence(stint.span.start, last, gap)
    and is_too_long(post, monitors, rule, now, gap)
}

pub spec fn is_gap(post: Post, monitors: [Monitor], rule: Rule, now: Int, gap: Gap) -> Bool {
  any stint in post.stints { is_gap_during(post, monitors, rule, stint, now, gap) }
}

// Returns a post's gaps, earliest first, each with its probe's position in the plan.
pub fn gaps(post: Post, monitors: [Monitor], rule: Rule, now: Int) -> List<(Gap, Int)> {
  proved require are_for(post, monitors)

  claim every (gap, holder) in result {
    is_gap(post, monitors, rule, now, gap)
      and gap.start >= post.starts_at
      and holder == post.holder(min(gap.start, latest_time))
      and monitors.get(holder)?.probe.id == some(gap.probe)
  }

  claim every gap: Gap {
    if is_gap(post, monitors, rule, now, gap) {
      any (each, _) in result { each == gap }
    }
  }

  claim every i in 0..result.size, j in 0..i { result[j].0.start < result[i].0.start }

  var found = List<(Gap, Int)>()
  for done, stint in post.stints {
    invariant every (gap, holder) in found {
      any i in 0..done {
        holder == post.stints[i].holder
          and is_gap_during(post, monitors, rule, post.stints[i], now, gap)
      }
    }

    found += gaps_during(post, monitors, rule, stint, now).map(gap => (gap, stint.holder))
  }

  found
}

fn gaps_during(post: Post, monitors: [Monitor], rule: Rule, stint: Stint, now: Int) -> List<Gap> {
  proved require are_for(post, monitors), post.stints.has(stint)

  claim every gap: Gap {
    result.has(gap) == is_gap_during(post, monitors, rule, stint, now, gap)
  }

  claim every i in 0..result.size, j in 0..i { result[j].start < result[i].start }

  Period { start, end } = stint.span
  if now < start { return [] }

  from = last_heard(post, monitors, start, :so_far)?.at else post.starts_at
  var last = now, until = now
  if end < min(now, latest_time) {
    last = end
    if next_heard(post, monitors, end, :so_far) is some(heard) { until = min(heard.at, now) }
  }

  prove every gap: Gap {
    gap_from = if gap.start == start { from } else { gap.start - 1 }
    gap_until = if gap.end == last { until } else { gap.end + 1 }
    if monitors[stint.holder].is_silence(start, last, gap) {
      is_too_long(post, monitors, rule, now, gap) == (gap_until - gap_from > rule.max_gap)
    }
  } by {
    is_measured_between(
      post,
      monitors,
      rule,
      now,
      gap,
      if gap.start == start { from } else { gap.start - 1 },
      if gap.end == last { until } else { gap.end + 1 },
    )
  }

  monitors[stint.holder].gaps(rule, Stretch { from, first: start, last, until })
}
