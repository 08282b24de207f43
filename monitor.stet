// Follows one probe, for every option.

part proofs/monitor

import ./history { History, Sample }
import ./periods { Period, Periods }
import ./plan { Probe }
import ./roster { Roster }
import ./rule { Rule }
import ./units { OptionId, ProbeId, Time, latest_time }
import ./watch { Watch, cover_changes_beside, is_beside, spans }

// A reading that's over an option's limit.
pub data WarmReading {
  option: OptionId,
  probe: ProbeId,
  at: Int,
  // This includes the probe's offset.
  temperature: Int,
}

// A time for which a post was silent for longer than an option allows. One that crosses a handover
// comes in pieces, one for each shift.
pub data Gap {
  // The probe that held the post.
  probe: ProbeId,
  // The first and the last second without a reading.
  start: Int,
  end: Int,
  // Whether readings may still come for it, or for its last part.
  is_open: Bool,
}

// Which readings a question counts: just those that have come, or also a cold one for every second
// that's still open.
pub type Basis = so_far | at_best

pub type Monitor {
  pub readonly probe: Probe,
  pub readonly history: History,
  // There's one for each option, in the plan's order.
  pub readonly watches: List<Watch>,
  // The probe has sent all that it has from before this second.
  pub readonly open_from: Int = 0,
}
  claim @open_from >= 0
  claim every watch in @watches { watch.agrees_with(@history) }
  claim every watch in @watches { watch.misses_nothing_in(@history) }

pub fn Monitor.new(probe: Probe, rules: [Rule]) -> Monitor {
  Monitor { probe, history: History.new(), watches: rules.map(rule => Watch.new(rule)) }
}

pub spec fn Monitor.follows(self, rules: [Rule]) -> Bool {
  @watches.size == rules.size and every i in 0..rules.size { @watches[i].rule == rules[i] }
}

pub spec fn Monitor.has_rule(self, rule: Rule) -> Bool {
  0 <= rule.position < @watches.size and @watches[rule.position].rule == rule
}

// Records a sample, and returns whether it was news.
pub fn Monitor.record(edit self, sample: Sample) -> Bool {
  claim result == not (old @history).knows(sample)
  claim if not result { identical(self, old self) }
  claim @probe == old @probe and @open_from == old @open_from
  claim @watches.size == old @watches.size
  claim every i in 0..@watches.size { @watches[i].rule == (old @watches)[i].rule }
  claim @history.knows(sample)
  claim @history.keeps(old @history)
  claim every kept in @history.samples { kept == sample or (old @history.samples).has(kept) }

  if not @history.put(sample) { return false }

  before = @history.before(sample.at)
  after = @history.after(sample.at)
  prove every each in @watches, time: Int {
    each.rule.covers(@history.samples, time)
      == if is_beside(before, sample, after, time) {
        spans(each.rule, before, sample, after, time)
      } else {
        each.covered.has(time)
      }
  } by {
    cover_changes_beside(each.rule, old @history, @history, before, sample, after, time)
  }

  for edit watch in @watches { watch.note(before, sample, after) }
  true
}

// Whether there's a reading for this second.
pub spec fn Monitor.is_heard(self, time: Int, basis: Basis) -> Bool {
  @history.has_one_at(time) or (basis is :at_best and @open_from <= time <= latest_time)
}

// Returns the last second up to `time` that has a reading.
pub fn Monitor.last_heard(self, time: Time, basis: Basis) -> Time? {
  claim if result is some(at) { at <= time and @is_heard(at, basis) }
  claim every other in 0..=time {
    if @is_heard(other, basis) { result is some(at) and other <= at }
  }

  if basis is :at_best and time >= @open_from { return time }
  @history.before(time + 1)?.at
}

// Returns the first second from `time` on that has a reading.
pub fn Monitor.next_heard(self, time: Time, basis: Basis) -> Time? {
  claim if result is some(at) { at >= time and @is_heard(at, basis) }
  claim every other in time..=latest_time {
    if @is_heard(other, basis) { result is some(at) and at <= other }
  }

  next = @history.after(time - 1)?.at
  if basis is :at_best and Time.of(max(time, @open_from)) is some(first_open) {
    return min(first_open, next else first_open)
  }

  next
}

pub fn Monitor.is_warm_at(self, rule: Rule, time: Int) -> Bool {
  claim result == rule.is_exceeded(@history.samples, time)

  @history.at(time) is some(sample) and rule.is_warm(sample)
}

// Returns the parts of `windows` that have none of this probe's warm samples, and that are long
// enough for a hold.
pub fn Monitor.keep_clear(self, rule: Rule, windows: Periods) -> Periods {
  proved require @has_rule(rule)

  claim every item in result.items { item.length() >= rule.duration }
  claim every time: Int {
    if result.has(time) {
      windows.has(time) and not rule.is_exceeded(@history.samples, time)
    }
  }

  claim every span: Period {
    is_clear = not rule.is_exceeded_in(@history.samples, span)
    if span.length() >= rule.duration and windows.includes(span) and is_clear {
      result.includes(span)
    }
  }

  windows.overlaps(@watches[rule.position].clear, rule.duration)
}

// Whether a second is open, or is among the last closed ones, which a cold reading for the first
// open second would cover.
pub spec fn Monitor.awaits(self, rule: Rule, time: Int) -> Bool {
  time >= @open_from
    or (@open_from <= latest_time
      and not rule.is_exceeded(@history.samples, @open_from)
      and any last in @history.samples {
        last.at <= time
          and last.temperature <= rule.limit
          and @open_from - last.at <= rule.max_gap
          and every other in @history.samples { not last.at < other.at < @open_from }
      })
}

// Whether the probe's own readings cover a second, as they would a post that it always held.
pub spec fn Monitor.covers(self, rule: Rule, time: Int, basis: Basis) -> Bool {
  rule.covers(@history.samples, time) or (basis is :at_best and @awaits(rule, time))
}

// Returns the parts of `windows` that the probe covers or is `excused` from, and that are long
// enough for a hold.
pub fn Monitor.keep_covered(
  self,
  rule: Rule,
  windows: Periods,
  take excused: Periods,
  basis: Basis,
) -> Periods {
  proved require @has_rule(rule)

  claim every item in result.items { item.length() >= rule.duration }
  claim every time: Int {
    if result.has(time) {
      windows.has(time) and ((old excused).has(time) or @covers(rule, time, basis))
    }
  }

  claim every span: Period {
    is_allowed = every time in span.start..=span.end {
      (old excused).has(time) or @covers(rule, time, basis)
    }

    if span.length() >= rule.duration and windows.includes(span) and is_allowed {
      result.includes(span)
    }
  }

  if basis is :at_best and @awaited(rule) is some(open) { excused.add(open) }
  windows.overlaps_either(@watches[rule.position].covered, excused, rule.duration)
}

// Returns the time that readings which are still to come could cover.
fn Monitor.awaited(self, rule: Rule) -> Period? {
  claim every time in 0..=latest_time {
    @awaits(rule, time) == (result is some(open) and open.has(time))
  }

  first_open = try Time.of(@open_from)
  at_best = @history.at(first_open) else Sample { at: first_open, temperature: rule.limit }

  var start = first_open
  if @history.before(first_open) is some(last) and rule.bridges(last, at_best) { start = last.at }
  Period { start, end: latest_time }
}

// Whether `warm` tells of one of this probe's samples, and that sample is over the limit.
pub spec fn Monitor.has_warm(self, rule: Rule, warm: WarmReading) -> Bool {
  warm.option == rule.option
    and warm.probe == @probe.id
    and warm.temperature > rule.limit
    and any sample in @history.samples {
      sample.at == warm.at and sample.temperature == warm.temperature
    }
}

// Returns the first warm sample from `start` to `end`.
pub fn Monitor.first_warm(self, rule: Rule, start: Time, end: Time) -> WarmReading? {
  claim if result is some(warm) { @has_warm(rule, warm) and start <= warm.at <= end }
  claim every sample in @history.samples {
    if sample.temperature > rule.limit and start <= sample.at <= end {
      result is some(warm) and warm.at <= sample.at
    }
  }

  for sample in @history.samples[@history.position(start)..] {
    if sample.at > end { break }
    if rule.is_warm(sample) { return @describe(rule, sample) }
  }

  none
}

// Whether a warm sample at this second would continue a warm spell, or the warmth of loading.
pub spec fn Monitor.continues_spell(self, rule: Rule, roster: Roster, at: Int) -> Bool {
  if every sample in @history.samples { sample.at >= at } {
    return roster.has_stint_over(@probe.id, roster.starts_at, at)
      and at - roster.starts_at <= rule.max_gap
  }

  any previous in @history.samples {
    at - rule.max_gap <= previous.at < at
      and previous.temperature > rule.limit
      and every other in @history.samples { not previous.at < other.at < at }
  }
}

// A break is the first sample of a warm spell, since those that follow it find no hold left to
// break.
pub spec fn Monitor.is_break(self, rule: Rule, roster: Roster, warm: WarmReading) -> Bool {
  @has_warm(rule, warm) and not @continues_spell(rule, roster, warm.at)
}

// Returns the breaks among the samples at these positions.
pub fn Monitor.breaks(self, rule: Rule, roster: Roster, from: Int, past: Int) -> List<WarmReading> {
  require 0 <= from, past <= @history.samples.size
  proved require every sample in @history.samples { sample.at >= roster.starts_at }

  claim every warm in result { @is_break(rule, roster, warm) }
  claim every i in 0..result.size, j in 0..i { result[j].at < result[i].at }
  claim every i in from..past, warm: WarmReading {
    if @is_break(rule, roster, warm) and warm.at == @history.samples[i].at { result.has(warm) }
  }

  var found = List<WarmReading>()
  for at in from..past {
    sample = @history.samples[at]
    if not rule.is_warm(sample) { continue }
    was_already_warm = match @history.samples.get(at - 1) {
      some(previous) => rule.is_warm(previous) and sample.at - previous.at <= rule.max_gap
      // Fruit is often loaded warm, and no hold has begun until the posts read cold.
      none => sample.at - roster.starts_at <= rule.max_gap
        and roster.is_on_duty(@probe.id, roster.starts_at, sample.at)
    }

    if not was_already_warm { found.push(@describe(rule, sample)) }
  }

  found
}

// Whether `at` is the second of a warm reading, or no sample lies between them.
pub spec fn Monitor.leads_up_to(self, at: Int, warm: WarmReading) -> Bool {
  at <= warm.at and every sample in @history.samples { not at < sample.at < warm.at }
}

fn Monitor.describe(self, rule: Rule, sample: Sample) -> WarmReading {
  WarmReading {
    option: rule.option,
    probe: @probe.id,
    at: sample.at,
    temperature: sample.temperature,
  }
}

pub fn Monitor.close_gaps(edit self, through: Time) {
  claim identical(self, Monitor { ..old self, open_from: max(old @open_from, through + 1) })

  @open_from = max(@open_from, through + 1)
}

// Whether it's a whole silence of this probe, as far as it lies between `first` and `last`.
pub spec fn Monitor.is_silence(self, first: Int, last: Int, gap: Gap) -> Bool {
  gap.probe == @probe.id
    and gap.is_open == (gap.end >= @open_from)
    and first <= gap.start <= gap.end <= last
    and (gap.start == first or @history.has_one_at(gap.start - 1))
    and (gap.end == last or @history.has_one_at(gap.end + 1))
    and every sample in @history.samples { not gap.start <= sample.at <= gap.end }
}

// The seconds of a stint in which to look for gaps. A silence that reaches the first or the last of
// them is measured out to `from` or `until`.
pub data Stretch { from: Time, first: Time, last: Int, until: Int }
  where from <= first <= last <= until

pub spec fn Monitor.is_gap(self, rule: Rule, stretch: Stretch, gap: Gap) -> Bool {
  from = if gap.start == stretch.first { stretch.from } else { gap.start - 1 }
  until = if gap.end == stretch.last { stretch.until } else { gap.end + 1 }
  @is_silence(stretch.first, stretch.last, gap) and until - from > rule.max_gap
}

// Returns the gaps in a stretch, earliest first.
pub fn Monitor.gaps(self, rule: Rule, stretch: Stretch) -> List<Gap> {
  claim every gap in result { @is_gap(rule, stretch, gap) }
  claim every gap: Gap {
    if @is_gap(rule, stretch, gap) { result.has(gap) }
  }

  claim every i in 0..result.size, j in 0..i { result[j].start < result[i].start }

  var found = List<Gap>(), heard_at = stretch.from, silent_from: Int = stretch.first
  skipped = @history.position(stretch.first)
  for next in skipped..@history.samples.size {
    invariant if next == skipped {
      heard_at == stretch.from and silent_from == stretch.first
    } else {
      heard_at == @history.samples[next - 1].at and silent_from == heard_at + 1
    }

    invariant every gap: Gap {
      if @is_gap(rule, stretch, gap) and gap.start < silent_from { found.has(gap) }
    }

    at = @history.samples[next].at
    if at > stretch.last { break }
    if at > silent_from and at > heard_at + rule.max_gap { found.push(@gap(silent_from, at - 1)) }
    (heard_at, silent_from) = (at, at + 1)
  }

  if stretch.last >= silent_from and stretch.until > heard_at + rule.max_gap {
    found.push(@gap(silent_from, stretch.last))
  }

  found
}

fn Monitor.gap(self, start: Int, end: Int) -> Gap {
  Gap { probe: @probe.id, start, end, is_open: end >= @open_from }
}
