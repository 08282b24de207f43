// All that's on record for a shipment: its plan, readings, closings and handovers. This file
// changes the record, and each of its parts in shipment/ answers a question about it.

part shipment/holds, shipment/spoilers, shipment/breaks, shipment/gaps, proofs/shipment

import ./cover { Heard }
import ./history { Sample }
import ./monitor { Basis, Gap, Monitor, WarmReading, new_break_has_new_sample }
import ./periods { Period, Periods }
import ./plan { BadPlan, Option, Probe }
import ./roster { BadCancellation, BadHandover, Handover, Post, Roster }
import ./rule { Rule }
import ./units { OptionId, ProbeId, Time, coldest_reading, latest_time }

// What a probe measured, before its offset is added.
pub data Reading {
  probe: ProbeId,
  // When it was measured, in seconds since the start of 1970, in UTC.
  at: Int,
  // In thousandths of a degree Celsius.
  temperature: i32,
}

// Why a reading wasn't used.
pub type BadReading = unknown_probe | bad_time | before_start | too_cold

pub type BadClosing = unknown_probe | bad_time

pub type Shipment {
  pub readonly starts_at: Time,
  pub readonly rules: List<Rule>,
  pub readonly monitors: List<Monitor>,
  pub readonly roster: Roster,
}
  claim @roster.starts_at == @starts_at and @roster.probes.size == @monitors.size
  claim every i, monitor in @monitors { @roster.probes[i] == monitor.probe.id }
  claim @roster.posts.size > 0
  claim every i, rule in @rules { rule.position == i }
  claim every monitor in @monitors { monitor.follows(@rules) }
  claim every i in 0..@monitors.size, j in 0..i { @monitors[i].probe.id != @monitors[j].probe.id }
  claim every i in 0..@rules.size, j in 0..i { @rules[i].option != @rules[j].option }
  claim every monitor in @monitors, sample in monitor.history.samples { sample.at >= @starts_at }
  claim every monitor in @monitors, rule in @rules { plan.can_read_cold(monitor.probe, rule.limit) }

  // No answer rests on an offset or a reading that can't be true. The limits are written out, so
  // that they don't come from the code that they judge.
  claim every monitor in @monitors { -5000 <= monitor.probe.offset <= 5000 }
  claim every monitor in @monitors, sample in monitor.history.samples {
    sample.temperature - monitor.probe.offset > -40_000
  }

// Whether it has exactly this plan, and no readings, closings or handovers yet.
pub spec fn Shipment.is_new(self, starts_at: Int, probes: [Probe], options: [Option]) -> Bool {
  @starts_at == starts_at
    and @monitors.map(monitor => monitor.probe) == probes
    and plan.are_rules_of(@rules, options)
    and @roster.is_new(starts_at, probes)
    and every monitor in @monitors {
      monitor.history.samples.is_empty() and monitor.open_from == 0
    }
}

pub fn Shipment.new(starts_at: Int, probes: [Probe], options: [Option]) -> Shipment fails BadPlan {
  claim succeeds == plan.is_good_plan(starts_at, probes, options)
  claim if fails BadPlan(reason) { reason.is_true_of(starts_at, probes, options) }
  claim if succeeds { result.is_new(starts_at, probes, options) }

  start = Time.of(starts_at) else fail :bad_start
  plan.check_probes(probes)
  rules = plan.rules_of(options)
  plan.check_offsets(probes, rules)
  monitors = probes.map(probe => Monitor.new(probe, rules))
  Shipment { starts_at: start, rules, monitors, roster: Roster.new(start, probes) }
}

// Whether a reason is true of a reading.
pub spec fn Shipment.is_fault(self, reading: Reading, reason: BadReading) -> Bool {
  match reason {
    :unknown_probe => not @has_probe(reading.probe)
    :bad_time => reading.at < 0 or reading.at > latest_time
    :before_start => 0 <= reading.at < @starts_at
    :too_cold => reading.temperature <= -40_000
  }
}

pub fn Shipment.fault_in(self, reading: Reading) -> BadReading? {
  claim (result is none) == @accepts(reading)
  claim if result is some(reason) { @is_fault(reading, reason) }

  if @find_probe(reading.probe) is none { return :unknown_probe }
  if not 0 <= reading.at <= latest_time { return :bad_time }
  if reading.at < @starts_at { return :before_start }

  // That's a fault code, and would otherwise pass for a cold reading.
  if reading.temperature < coldest_reading { return :too_cold }
  none
}

pub spec fn Shipment.has_probe(self, id: ProbeId) -> Bool {
  any monitor in @monitors { monitor.probe.id == id }
}

pub spec fn Shipment.has_option(self, id: OptionId) -> Bool {
  any rule in @rules { rule.option == id }
}

pub fn Shipment.find_probe(self, id: ProbeId) -> Int? {
  @monitors.find_where(monitor => monitor.probe.id == id)
}

pub fn Shipment.find_rule(self, option: OptionId) -> Rule? {
  @rules.first_where(rule => rule.option == option)
}

pub spec fn Shipment.has_plan_of(self, other: Shipment) -> Bool {
  @starts_at == other.starts_at
    and @rules == other.rules
    and @monitors.size == other.monitors.size
    and every i in 0..@monitors.size { @monitors[i].probe == other.monitors[i].probe }
}

pub spec fn Shipment.has_closings_of(self, other: Shipment) -> Bool {
  @monitors.size == other.monitors.size
    and every i in 0..@monitors.size { @monitors[i].open_from == other.monitors[i].open_from }
}

// Whether a reading is a good one, from this probe.
pub spec fn is_from(reading: Reading, probe: Probe, starts_at: Int) -> Bool {
  reading.probe == probe.id
    and starts_at <= reading.at <= latest_time
    and reading.temperature >= coldest_reading
}

pub spec fn Shipment.accepts(self, reading: Reading) -> Bool {
  any monitor in @monitors { is_from(reading, monitor.probe, @starts_at) }
}

// Whether a reading's probe is on record as at least that warm at that time, with its offset added.
// That's also true of a bad reading, since it doesn't belong in any probe's record.
pub spec fn Shipment.has_received(self, reading: Reading) -> Bool {
  every monitor in @monitors {
    if is_from(reading, monitor.probe, @starts_at) {
      any sample in monitor.history.samples {
        sample.at == reading.at and sample.temperature >= reading.temperature + monitor.probe.offset
      }
    }
  }
}

// Whether every sample was there before, or is one of the batch's readings with its offset added.
pub spec fn Shipment.comes_from(self, before: Shipment, batch: [Reading]) -> Bool {
  @has_plan_of(before) and every i in 0..@monitors.size, sample in @monitors[i].history.samples {
    before.monitors[i].history.samples.has(sample) or any reading in batch {
      is_from(reading, @monitors[i].probe, @starts_at)
        and sample.at == reading.at
        and sample.temperature == reading.temperature + @monitors[i].probe.offset
    }
  }
}

// Whether it has the same plan as `before`, and has lost no sample since, except to a warmer one.
pub spec fn Shipment.keeps(self, before: Shipment) -> Bool {
  @has_plan_of(before)
    and every i, monitor in @monitors { monitor.history.keeps(before.monitors[i].history) }
}

// Whether its samples are exactly `before`'s and the batch's, with the warmest for each second.
pub spec fn Shipment.is_update_of(self, before: Shipment, batch: [Reading]) -> Bool {
  @keeps(before)
    and @comes_from(before, batch)
    and every reading in batch { @has_received(reading) }
}

// Records the readings that have no fault, and returns those that were news, earliest first.
pub fn Shipment.record(edit self, batch: [Reading]) -> List<Reading> {
  // No reading is lost or made up, and one that's received again changes nothing.
  claim @is_update_of(old self, batch)
  claim every earlier: Reading {
    if (old self).has_received(earlier) { @has_received(earlier) }
  }

  claim @has_closings_of(old self) and @roster == old @roster
  claim @comes_from(old self, result)
  claim every reading in result { @has_probe(reading.probe) }
  claim if every reading in batch { (old self).has_received(reading) } {
    identical(self, old self) and result.is_empty()
  }

  var fresh = List<Reading>()

  // A backlog may come newest first, and each of its samples would then move all the others.
  in_order = batch.sorted_by(each => each.at)
  for reading in in_order {
    invariant @keeps(old self) and @comes_from(old self, batch) and @has_closings_of(old self)

    if @record_one(reading) { fresh.push(reading) }
  }

  fresh
}

fn Shipment.record_one(edit self, reading: Reading) -> Bool {
  claim @has_received(reading)
  claim every earlier: Reading {
    if (old self).has_received(earlier) { @has_received(earlier) }
  }

  claim @keeps(old self) and @comes_from(old self, [reading]) and @has_closings_of(old self)
  claim @roster == old @roster
  claim if result { @has_probe(reading.probe) } else { identical(self, old self) }
  claim if (old self).has_received(reading) { identical(self, old self) and not result }

  if @fault_in(reading) is not none { return false }

  at = @find_probe(reading.probe) else panic("the reading's probe was checked")
  edit monitor = @monitors[at]
  temperature = Int(reading.temperature) + monitor.probe.offset
  monitor.record(Sample { at: reading.at, temperature })
}

// Whether the only change since `before` is that one probe's seconds are closed up to `through`.
pub spec fn Shipment.is_closing_of(self, before: Shipment, probe: ProbeId, through: Int) -> Bool {
  @has_plan_of(before) and every i, monitor in @monitors {
    was = before.monitors[i]
    identical(monitor.history, was.history)
      and monitor.open_from
        == if monitor.probe.id == probe { max(was.open_from, through + 1) } else { was.open_from }
  }
}

pub fn Shipment.close_gaps(edit self, probe: ProbeId, through: Int) fails BadClosing {
  claim (fails :unknown_probe) == not (old self).has_probe(probe)
  claim succeeds == ((old self).has_probe(probe) and 0 <= through <= latest_time)
  claim if succeeds { @is_closing_of(old self, probe, through) } else { identical(self, old self) }
  claim @has_plan_of(old self) and @roster == old @roster
  claim every i in 0..@monitors.size { identical(@monitors[i].history, (old @monitors)[i].history) }

  at = @find_probe(probe) else fail :unknown_probe
  time = Time.of(through) else fail :bad_time
  @monitors[at].close_gaps(time)
}

// Records a handover.
pub fn Shipment.hand_over(edit self, handover: Handover) fails BadHandover {
  claim succeeds == ((old @roster).refusal(handover) is none)
  claim if fails BadHandover(reason) { (old @roster).refusal(handover) == some(reason) }
  claim if succeeds {
    @roster == (old @roster).after(handover) and @roster.handovers.has(handover)
  }

  claim if fails or (old @roster).handovers.has(handover) { identical(self, old self) }
  claim @starts_at == old @starts_at
    and @rules == old @rules
    and identical(@monitors, old @monitors)

  @roster = @roster.after(handover)
}

// Takes a handover off the record.
pub fn Shipment.cancel_handover(edit self, handover: Handover) fails BadCancellation {
  claim succeeds == ((old @roster).refusal_to_cancel(handover) is none)
  claim if fails BadCancellation(reason) {
    (old @roster).refusal_to_cancel(handover) == some(reason)
  }

  claim if succeeds {
    @roster == (old @roster).without(handover) and not @roster.handovers.has(handover)
  }

  claim if fails { identical(self, old self) }
  claim @starts_at == old @starts_at
    and @rules == old @rules
    and identical(@monitors, old @monitors)

  @roster = @roster.without(handover)
}
