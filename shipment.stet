// All of a shipment's probes, and the holds that their readings add up to.

part proofs/shipment

import ./cover { Heard }
import ./history { Sample }
import ./monitor { Basis, Gap, Monitor, WarmReading, new_break_has_new_sample }
import ./periods { Period, Periods }
import ./plan { BadPlan, Option, Probe }
import ./roster { BadCancellation, BadHandover, Handover, Post, Roster }
import ./rule { Rule }
import ./units { Time, coldest_reading, latest_time }

// What a probe measured, before its offset is added.
pub data Reading {
  probe: Int,
  // When it was measured, in seconds since the start of 1970, in UTC.
  at: Int,
  // In thousandths of a degree Celsius.
  temperature: i32,
}

// Why a reading wasn't used.
pub type BadReading = unknown_probe | bad_time | before_start | too_cold

pub type BadClosing = unknown_probe | bad_time

// A period in which an option was met. It's as long as the readings so far can make it.
pub data Hold {
  option: Int,
  start: Time,
  // When it had lasted for the option's duration.
  met_at: Time,
  end: Time,
}

// How an option stands.
pub type Outlook =
  // Its first completed hold met it at this time.
  | met(Time)
  // It could be met at this time, and no sooner, if every reading that's still to come is cold.
  // That includes those for open gaps, so the time may already have passed.
  | possible(Time)
  // It can't be met by `latest_time`, as when a post's last probe had its gaps closed until then.
  | impossible

pub type Shipment {
  pub readonly starts_at: Time,
  pub readonly rules: List<Rule>,
  pub readonly monitors: List<Monitor>,
  pub readonly roster: Roster,
}
  claim @roster.starts_at == @starts_at and @roster.probes.size == @monitors.size
  claim every i, monitor in @monitors { @roster.probes[i] == monitor.probe.id }
  claim @roster.posts.size > 0
  claim every monitor in @monitors { monitor.follows(@rules) }
  claim every i in 0..@monitors.size, j in 0..i { @monitors[i].probe.id != @monitors[j].probe.id }
  claim every i in 0..@rules.size, j in 0..i { @rules[i].option != @rules[j].option }
  claim every monitor in @monitors, sample in monitor.history.samples { sample.at >= @starts_at }
  claim every monitor in @monitors, rule in @rules { plan.can_read_cold(monitor.probe, rule.limit) }

  // No answer rests on an offset or a reading that can't be true. The limits are written out, so
  // that they don't come from the code that they judge.
  claim every monitor in @monitors { -5000 <= monitor.probe.offset <= 5000 }
  claim every monitor in @monitors, sample in monitor.history.samples {
    sample.temperature - monitor.probe.offset > -40_000
  }

// Whether it has exactly this plan, and no readings, closings or handovers yet.
pub spec fn Shipment.is_new(self, starts_at: Int, probes: [Probe], options: [Option]) -> Bool {
  @starts_at == starts_at
    and @monitors.map(monitor => monitor.probe) == probes
    and plan.are_rules_of(@rules, options)
    and @roster.is_new(starts_at, probes)
    and every monitor in @monitors {
      monitor.history.samples.is_empty() and monitor.open_from == 0
    }
}

pub fn Shipment.new(starts_at: Int, probes: [Probe], options: [Option]) -> Shipment fails BadPlan {
  claim succeeds == plan.is_good_plan(starts_at, probes, options)
  claim if fails BadPlan(reason) { reason.is_true_of(starts_at, probes, options) }
  claim if succeeds { result.is_new(starts_at, probes, options) }

  start = Time.of(starts_at) else fail :bad_start
  plan.check_probes(probes)
  rules = plan.rules_of(options)
  plan.check_offsets(probes, rules)
  monitors = probes.map(probe => Monitor.new(probe, rules))
  Shipment { starts_at: start, rules, monitors, roster: Roster.new(start, probes) }
}

// Whether a reason is true of a reading.
pub spec fn Shipment.is_fault(self, reading: Reading, reason: BadReading) -> Bool {
  match reason {
    :unknown_probe => not @has_probe(reading.probe)
    :bad_time => reading.at < 0 or reading.at > latest_time
    :before_start => 0 <= reading.at < @starts_at
    :too_cold => reading.temperature <= -40_000
  }
}

pub fn Shipment.fault_in(self, reading: Reading) -> BadReading? {
  claim (result is none) == @accepts(reading)
  claim if result is some(reason) { @is_fault(reading, reason) }

  if @find_probe(reading.probe) is none { return :unknown_probe }
  if not 0 <= reading.at <= latest_time { return :bad_time }
  if reading.at < @starts_at { return :before_start }

  // That's a fault code, and would otherwise pass for a cold reading.
  if reading.temperature < coldest_reading { return :too_cold }
  none
}

pub spec fn Shipment.has_probe(self, id: Int) -> Bool {
  any monitor in @monitors { monitor.probe.id == id }
}

pub spec fn Shipment.has_option(self, id: Int) -> Bool {
  any rule in @rules { rule.option == id }
}

pub fn Shipment.find_probe(self, id: Int) -> Int? {
  @monitors.find_where(monitor => monitor.probe.id == id)
}

pub fn Shipment.find_option(self, id: Int) -> Int? { @rules.find_where(rule => rule.option == id) }

pub spec fn Shipment.has_plan_of(self, other: Shipment) -> Bool {
  @starts_at == other.starts_at
    and @rules == other.rules
    and @monitors.size == other.monitors.size
    and every i in 0..@monitors.size { @monitors[i].probe == other.monitors[i].probe }
}

pub spec fn Shipment.has_closings_of(self, other: Shipment) -> Bool {
  @monitors.size == other.monitors.size
    and every i in 0..@monitors.size { @monitors[i].open_from == other.monitors[i].open_from }
}

// Whether a reading is a good one, from this probe.
pub spec fn is_from(reading: Reading, probe: Probe, starts_at: Int) -> Bool {
  reading.probe == probe.id
    and starts_at <= reading.at <= latest_time
    and reading.temperature >= coldest_reading
}

pub spec fn Shipment.accepts(self, reading: Reading) -> Bool {
  any monitor in @monitors { is_from(reading, monitor.probe, @starts_at) }
}

// Whether a reading's probe is on record as at least that warm at that time, with its offset added.
// That's also true of a bad reading, since it doesn't belong in any probe's record.
pub spec fn Shipment.has_received(self, reading: Reading) -> Bool {
  every monitor in @monitors {
    if is_from(reading, monitor.probe, @starts_at) {
      any sample in monitor.history.samples {
        sample.at == reading.at and sample.temperature >= reading.temperature + monitor.probe.offset
      }
    }
  }
}

// Whether every sample was there before, or is one of the batch's readings with its offset added.
pub spec fn Shipment.comes_from(self, before: Shipment, batch: [Reading]) -> Bool {
  @has_plan_of(before) and every i in 0..@monitors.size, sample in @monitors[i].history.samples {
    before.monitors[i].history.samples.has(sample) or any reading in batch {
      is_from(reading, @monitors[i].probe, @starts_at)
        and sample.at == reading.at
        and sample.temperature == reading.temperature + @monitors[i].probe.offset
    }
  }
}

// Whether it has the same plan as `before`, and has lost no sample since, except to a warmer one.
pub spec fn Shipment.keeps(self, before: Shipment) -> Bool {
  @has_plan_of(before)
    and every i, monitor in @monitors { monitor.history.keeps(before.monitors[i].history) }
}

// Whether its samples are exactly `before`'s and the batch's, with the warmest for each second.
pub spec fn Shipment.is_update_of(self, before: Shipment, batch: [Reading]) -> Bool {
  @keeps(before)
    and @comes_from(before, batch)
    and every reading in batch { @has_received(reading) }
}

// Records the readings that have no fault, and returns those that were news, earliest first.
pub fn Shipment.record(edit self, batch: [Reading]) -> List<Reading> {
  // No reading is lost or made up, and one that's received again changes nothing.
  claim @is_update_of(old self, batch)
  claim every earlier: Reading {
    if (old self).has_received(earlier) { @has_received(earlier) }
  }

  claim @has_closings_of(old self) and @roster == old @roster
  claim @comes_from(old self, result)
  claim every reading in result { @has_probe(reading.probe) }
  claim if every reading in batch { (old self).has_received(reading) } {
    identical(self, old self) and result.is_empty()
  }

  var fresh = List<Reading>()

  // A backlog may come newest first, and each of its samples would then move all the others.
  in_order = batch.sorted_by(each => each.at)
  for reading in in_order {
    invariant @keeps(old self) and @comes_from(old self, batch) and @has_closings_of(old self)

    if @record_one(reading) { fresh.push(reading) }
  }

  fresh
}

fn Shipment.record_one(edit self, reading: Reading) -> Bool {
  claim @has_received(reading)
  claim every earlier: Reading {
    if (old self).has_received(earlier) { @has_received(earlier) }
  }

  claim @keeps(old self) and @comes_from(old self, [reading]) and @has_closings_of(old self)
  claim @roster == old @roster
  claim if result { @has_probe(reading.probe) } else { identical(self, old self) }
  claim if (old self).has_received(reading) { identical(self, old self) and not result }

  if @fault_in(reading) is not none { return false }

  at = @find_probe(reading.probe) else panic("the reading's probe was checked")
  edit monitor = @monitors[at]
  temperature = Int(reading.temperature) + monitor.probe.offset
  monitor.record(Sample { at: reading.at, temperature })
}

// Records a handover.
pub fn Shipment.hand_over(edit self, handover: Handover) fails BadHandover {
  claim succeeds == ((old @roster).refusal(handover) is none)
  claim if fails BadHandover(reason) { (old @roster).refusal(handover) == some(reason) }
  claim if succeeds {
    @roster == (old @roster).after(handover) and @roster.handovers.has(handover)
  }

  claim if fails or (old @roster).handovers.has(handover) { identical(self, old self) }
  claim @starts_at == old @starts_at
    and @rules == old @rules
    and identical(@monitors, old @monitors)

  @roster = @roster.after(handover)
}

// Takes a handover off the record.
pub fn Shipment.cancel_handover(edit self, handover: Handover) fails BadCancellation {
  claim succeeds == ((old @roster).refusal_to_cancel(handover) is none)
  claim if fails BadCancellation(reason) {
    (old @roster).refusal_to_cancel(handover) == some(reason)
  }

  claim if succeeds {
    @roster == (old @roster).without(handover) and not @roster.handovers.has(handover)
  }

  claim if fails { identical(self, old self) }
  claim @starts_at == old @starts_at
    and @rules == old @rules
    and identical(@monitors, old @monitors)

  @roster = @roster.without(handover)
}

// Whether a hold may include a second: no probe is warm then, and every post covers it.
pub spec fn Shipment.allows(self, rule: Rule, time: Int, basis: Basis) -> Bool {
  (every monitor in @monitors { not rule.is_exceeded(monitor.history.samples, time) })
    and every post in @roster.posts { cover.covers(post, @monitors, rule, time, basis) }
}

// Whether a hold is long enough, and every second of it is allowed.
pub spec fn Shipment.bears_out(self, rule: Rule, hold: Hold) -> Bool {
  hold.option == rule.option
    and @starts_at <= hold.start
    and hold.start + rule.duration == hold.met_at
    and hold.met_at <= hold.end
    and every time in hold.start..=hold.end { @allows(rule, time, :so_far) }
}

// Whether the fruit is shown to be cold all through a span that's long enough for a hold.
pub spec fn Shipment.qualifies(self, rule: Rule, span: Period, basis: Basis) -> Bool {
  @starts_at <= span.start
    and span.length() >= rule.duration
    and every time in span.start..=span.end { @allows(rule, time, basis) }
}

// Returns the periods that are allowed, and long enough, for the option at this position.
fn Shipment.windows(self, option: Int, basis: Basis) -> Periods {
  require 0 <= option < @rules.size

  spec rule = @rules[option]

  claim every window in result.items { window.length() >= rule.duration }
  claim every time: Int {
    if result.has(time) { time >= @starts_at and @allows(rule, time, basis) }
  }

  claim every span: Period {
    if @qualifies(rule, span, basis) { result.includes(span) }
  }

  var windows = Periods.of(Period { start: @starts_at, end: latest_time })
  for done, post in @roster.posts {
    invariant every time: Int {
      if windows.has(time) {
        time >= @starts_at and every i in 0..done {
          cover.is_warm(@roster.posts[i], @monitors, rule, time)
            or cover.covers(@roster.posts[i], @monitors, rule, time, basis)
        }
      }
    }

    windows = cover.narrow(post, @monitors, option, @rules[option], windows, basis)
  }

  // These come second, since there's often nothing left by now.
  spec covered = windows
  for done, monitor in @monitors {
    invariant done == 0 or every window in windows.items { window.length() >= rule.duration }
    invariant every time: Int {
      if windows.has(time) {
        covered.has(time)
          and every i in 0..done { not rule.is_exceeded(@monitors[i].history.samples, time) }
      }
    }

    windows = monitor.keep_clear(option, windows)
  }

  windows
}

// Whether these are exactly an option's holds: each is true, they're in order and never touch, and
// every span that qualifies is inside one.
pub spec fn Shipment.has_holds(self, rule: Rule, holds: [Hold]) -> Bool {
  (every hold in holds { @bears_out(rule, hold) })
    and (every i in 0..holds.size, j in 0..i { holds[j].end + 1 < holds[i].start })
    and every span: Period {
      if @qualifies(rule, span, :so_far) {
        any hold in holds { hold.start <= span.start and span.end <= hold.end }
      }
    }
}

// Returns the holds of the option at this position, earliest first.
pub fn Shipment.holds(self, option: Int) -> List<Hold> {
  require 0 <= option < @rules.size

  claim @has_holds(@rules[option], result)

  rule = @rules[option]
  windows = @windows(option, :so_far)
  prove every window in windows.items { windows.has(window.start) }
  windows.items.map(window => Hold {
    option: rule.option,
    start: window.start,
    met_at: window.start + rule.duration,
    end: window.end,
  })
}

// Whether an option that's said to be met was, and no known warm reading is in the way of one
// that's said to be possible.
pub spec fn Shipment.supports(self, rule: Rule, outlook: Outlook) -> Bool {
  match outlook {
    :met(end) => @starts_at <= end - rule.duration
      and every time in end - rule.duration..=end { @allows(rule, time, :so_far) }
    :possible(end) => @starts_at <= end - rule.duration
      and every time in end - rule.duration..=end, monitor in @monitors {
        not rule.is_exceeded(monitor.history.samples, time)
      }
    :impossible => true
  }
}

// Whether the readings show that the fruit was cold for an option's duration, up to `end`.
pub spec fn Shipment.is_met_at(self, rule: Rule, end: Int) -> Bool {
  @starts_at + rule.duration <= end <= latest_time
    and every time in end - rule.duration..=end { @allows(rule, time, :so_far) }
}

// Whether they would show that, if every probe sent a cold reading for every open second.
pub spec fn Shipment.could_be_met_at(self, rule: Rule, end: Int) -> Bool {
  @starts_at + rule.duration <= end <= latest_time
    and every time in end - rule.duration..=end { @allows(rule, time, :at_best) }
}

// Whether this is exactly an option's outlook.
pub spec fn Shipment.has_outlook(self, rule: Rule, outlook: Outlook) -> Bool {
  match outlook {
    :met(end) => @is_met_at(rule, end) and every sooner in 0..end { not @is_met_at(rule, sooner) }
    :possible(end) => @could_be_met_at(rule, end)
      and (every sooner in 0..end { not @could_be_met_at(rule, sooner) })
      and every time: Int { not @is_met_at(rule, time) }
    :impossible => every time: Int { not @could_be_met_at(rule, time) }
  }
}

// Whether one of an option's holds starts at this second.
pub spec fn Shipment.starts_hold(self, rule: Rule, start: Int) -> Bool {
  @is_met_at(rule, start + rule.duration) and not @is_met_at(rule, start + rule.duration - 1)
}

// Whether it's one of an option's holds, at its full length.
pub spec fn Shipment.is_hold(self, rule: Rule, hold: Hold) -> Bool {
  @bears_out(rule, hold) and @starts_hold(rule, hold.start) and not @is_met_at(rule, hold.end + 1)
}

pub fn Shipment.outlook(self, option: Int) -> Outlook {
  require 0 <= option < @rules.size

  claim @has_outlook(@rules[option], result)
  claim @supports(@rules[option], result)

  @outlook_given(option, @holds(option))
}

// An option's holds and its outlook, which are quicker to work out together.
pub data Standing { holds: List<Hold>, outlook: Outlook }

pub spec fn Shipment.has_standing(self, rule: Rule, standing: Standing) -> Bool {
  @has_holds(rule, standing.holds)
    and @has_outlook(rule, standing.outlook)
    and @supports(rule, standing.outlook)
}

pub fn Shipment.standing(self, option: Int) -> Standing {
  require 0 <= option < @rules.size

  claim @has_standing(@rules[option], result)

  holds = @holds(option)
  outlook = @outlook_given(option, holds)
  Standing { holds, outlook }
}

fn Shipment.outlook_given(self, option: Int, holds: [Hold]) -> Outlook {
  require 0 <= option < @rules.size
  proved require @has_holds(@rules[option], holds)

  claim @has_outlook(@rules[option], result)
  claim @supports(@rules[option], result)

  rule = @rules[option]
  prove every end: Int {
    @is_met_at(rule, end) == any hold in holds { hold.met_at <= end <= hold.end }
  } by {
    is_met_within_holds(self, rule, holds, end)
  }

  if holds.first() is some(hold) { return :met(hold.met_at) }

  windows = @windows(option, :at_best)
  prove every end: Int {
    if @could_be_met_at(rule, end) { windows.has(end - rule.duration) }
  } by {
    prove windows.includes(Period { start: end - rule.duration, end })
  }

  first = windows.items.first() else return :impossible
  prove windows.has(first.start)
  :possible(first.start + rule.duration)
}

// Whether a hold rests on a sample of the probe at this position, for second `at`. It rests on all
// those from its start until it was met, and on each post's nearest one on each side.
pub spec fn Shipment.rests_on(self, hold: Hold, probe: Int, at: Int) -> Bool {
  hold.start <= at <= hold.met_at or any post in @roster.posts {
    post.holder(at) == probe and cover.rests_on(post, @monitors, at, hold.start, hold.met_at)
  }
}

// Whether `warm` is the first reading over the limit among those that a hold rested on.
pub spec fn Shipment.is_first_spoiler(self, rule: Rule, hold: Hold, warm: WarmReading) -> Bool {
  (any i, monitor in @monitors { monitor.has_warm(rule, warm) and @rests_on(hold, i, warm.at) })
    and every i, monitor in @monitors, sample in monitor.history.samples {
      if sample.temperature > rule.limit and @rests_on(hold, i, sample.at) { warm.at <= sample.at }
    }
}

// Returns the earliest reading that stops a former hold from lasting until its `met_at`. Cold
// readings never take anything from a hold, so if there's none, the hold is still true.
pub fn Shipment.find_spoiler(
  self,
  was: ProofOnly<Shipment>,
  option: Int,
  hold: Hold,
) -> WarmReading? {
  require 0 <= option < @rules.size
  proved require @keeps(was), @roster == was.roster, was.bears_out(@rules[option], hold)

  claim (result is none) == @is_met_at(@rules[option], hold.met_at)
  claim if result is some(warm) { @is_first_spoiler(@rules[option], hold, warm) }

  rule = @rules[option]
  var spoilers = @spoilers_within(rule, hold)
  for done, post in @roster.posts {
    invariant every (warm, i) in spoilers { @spoils(rule, hold, warm, i) }
    invariant every monitor in @monitors, time in hold.start..=hold.met_at {
      if rule.is_exceeded(monitor.history.samples, time) {
        any (warm, _) in spoilers { warm.at <= time }
      }
    }

    invariant every i in 0..done, time: Time {
      each = @roster.posts[i]
      if cover.is_warm(each, @monitors, rule, time)
          and cover.rests_on(each, @monitors, time, hold.start, hold.met_at) {
        any (warm, _) in spoilers { warm.at <= time }
      }
    }

    spoilers += @spoilers_beside(rule, hold, post)
  }

  prove every (warm, i) in spoilers { not @is_met_at(rule, hold.met_at) } by {
    spoiler_spoils(self, rule, hold, warm, i)
  }

  prove every post in @roster.posts, time in hold.start..=hold.met_at {
    if spoilers.is_empty() { cover.covers(post, @monitors, rule, time, :so_far) }
  } by {
    needed = Period { start: hold.start, end: hold.met_at }
    cover.only_spoilers_spoil(post, was.monitors, @monitors, rule, needed, time)
  }

  prove every i, monitor in @monitors, sample in monitor.history.samples {
    if sample.temperature > rule.limit and @rests_on(hold, i, sample.at) {
      any (warm, _) in spoilers { warm.at <= sample.at }
    }
  } by {
    prove rule.is_exceeded(monitor.history.samples, sample.at)
  }

  // A probe's position in the plan settles a tie.
  (first, _) = try spoilers.min_by(((warm, i)) => (warm.at, i))
  first
}

// Whether it's a warm reading of the probe at this position, and one that a hold rests on.
spec fn Shipment.spoils(self, rule: Rule, hold: Hold, warm: WarmReading, probe: Int) -> Bool {
  0 <= probe < @monitors.size
    and @monitors[probe].has_warm(rule, warm)
    and @rests_on(hold, probe, warm.at)
}

// Returns each probe's first warm reading from a hold's start until it was met, with the probe's
// position.
fn Shipment.spoilers_within(self, rule: Rule, hold: Hold) -> List<(WarmReading, Int)> {
  claim every (warm, i) in result { @spoils(rule, hold, warm, i) }
  claim every monitor in @monitors, time in hold.start..=hold.met_at {
    if rule.is_exceeded(monitor.history.samples, time) {
      any (warm, _) in result { warm.at <= time }
    }
  }

  var found = List<(WarmReading, Int)>()
  for done, monitor in @monitors {
    if monitor.first_warm(rule, hold.start, hold.met_at) is some(warm) { found.push((warm, done)) }
  }

  found
}

// Returns a post's nearest reading on each side of that time, if it's warm.
fn Shipment.spoilers_beside(self, rule: Rule, hold: Hold, post: Post) -> List<(WarmReading, Int)> {
  proved require @roster.posts.has(post), hold.start <= hold.met_at

  claim every (warm, i) in result { @spoils(rule, hold, warm, i) }
  claim every time: Time {
    is_beside = not hold.start <= time <= hold.met_at
      and cover.rests_on(post, @monitors, time, hold.start, hold.met_at)
    if is_beside and cover.is_warm(post, @monitors, rule, time) {
      any (warm, _) in result { warm.at == time }
    }
  }

  var found = List<(WarmReading, Int)>()
  if cover.last_heard(post, @monitors, hold.start, :so_far) is some(Heard { at, holder }) {
    if @monitors[holder].first_warm(rule, at, at) is some(warm) { found.push((warm, holder)) }
  }

  if cover.next_heard(post, @monitors, hold.met_at, :so_far) is some(Heard { at, holder }) {
    if @monitors[holder].first_warm(rule, at, at) is some(warm) { found.push((warm, holder)) }
  }

  found
}

pub spec fn Shipment.is_break(self, rule: Rule, warm: WarmReading) -> Bool {
  any monitor in @monitors { monitor.is_break(rule, @roster, warm) }
}

// Whether one probe comes before another in the plan.
pub spec fn Shipment.lists_before(self, first: Int, second: Int) -> Bool {
  any i in 0..@monitors.size, j in 0..i {
    @monitors[j].probe.id == first and @monitors[i].probe.id == second
  }
}

// Whether these are exactly an option's breaks, each once, by time and then by probe.
pub spec fn Shipment.has_breaks(self, rule: Rule, breaks: [WarmReading]) -> Bool {
  (every warm: WarmReading { breaks.has(warm) == @is_break(rule, warm) })
    and every i in 0..breaks.size, j in 0..i {
      breaks[j].at < breaks[i].at
        or (breaks[j].at == breaks[i].at and @lists_before(breaks[j].probe, breaks[i].probe))
    }
}

// Returns the readings that broke holds for the option at this position, earliest first.
pub fn Shipment.breaks(self, option: Int) -> List<WarmReading> {
  require 0 <= option < @rules.size

  claim @has_breaks(@rules[option], result)

  rule = @rules[option]
  var found = List<WarmReading>()
  for done, monitor in @monitors {
    invariant every warm in found {
      any i in 0..done { @monitors[i].is_break(rule, @roster, warm) }
    }

    invariant every i in 0..done, warm: WarmReading {
      if @monitors[i].is_break(rule, @roster, warm) { found.has(warm) }
    }

    invariant every i in 0..found.size, j in 0..i {
      if found[j].at == found[i].at { @lists_before(found[j].probe, found[i].probe) }
    }

    found += monitor.breaks(rule, @roster, 0, monitor.history.samples.size)
  }

  found.sorted_by(reading => reading.at)
}

// Whether a warm reading is for the same probe as `reading`, and is that one or the next.
pub spec fn Shipment.is_near(self, reading: Reading, warm: WarmReading) -> Bool {
  reading.probe == warm.probe and any monitor in @monitors {
    monitor.probe.id == warm.probe and monitor.leads_up_to(reading.at, warm)
  }
}

// Returns the breaks that a recorded reading may have revealed. It may be one itself, or show that
// the fruit was cold just before its probe's next sample.
pub fn Shipment.breaks_near(self, option: Int, reading: Reading) -> List<WarmReading> {
  require 0 <= option < @rules.size
  proved require @has_probe(reading.probe)

  claim every warm in result { @is_break(@rules[option], warm) }
  claim every warm: WarmReading {
    if @is_break(@rules[option], warm) and @is_near(reading, warm) { result.has(warm) }
  }

  monitor = @monitors[@find_probe(reading.probe) else panic("the reading was recorded")]
  from = monitor.history.position(reading.at)
  monitor.breaks(@rules[option], @roster, from, min(from + 2, monitor.history.samples.size))
}

// Whether the only change since `before` is that one probe's seconds are closed up to `through`.
pub spec fn Shipment.is_closing_of(self, before: Shipment, probe: Int, through: Int) -> Bool {
  @has_plan_of(before) and every i, monitor in @monitors {
    was = before.monitors[i]
    identical(monitor.history, was.history)
      and monitor.open_from
        == if monitor.probe.id == probe { max(was.open_from, through + 1) } else { was.open_from }
  }
}

pub fn Shipment.close_gaps(edit self, probe: Int, through: Int) fails BadClosing {
  claim (fails :unknown_probe) == not (old self).has_probe(probe)
  claim succeeds == ((old self).has_probe(probe) and 0 <= through <= latest_time)
  claim if succeeds { @is_closing_of(old self, probe, through) } else { identical(self, old self) }
  claim @has_plan_of(old self) and @roster == old @roster
  claim every i in 0..@monitors.size { identical(@monitors[i].history, (old @monitors)[i].history) }

  at = @find_probe(probe) else fail :unknown_probe
  time = Time.of(through) else fail :bad_time
  @monitors[at].close_gaps(time)
}

pub spec fn Shipment.is_gap(self, rule: Rule, now: Int, gap: Gap) -> Bool {
  any post in @roster.posts { cover.is_gap(post, @monitors, rule, now, gap) }
}

// Whether these are exactly an option's gaps, each once, by start and then by probe.
pub spec fn Shipment.has_gaps(self, rule: Rule, now: Int, gaps: [Gap]) -> Bool {
  (every gap: Gap { gaps.has(gap) == @is_gap(rule, now, gap) })
    and every i in 0..gaps.size, j in 0..i {
      gaps[j].start < gaps[i].start
        or (gaps[j].start == gaps[i].start and @lists_before(gaps[j].probe, gaps[i].probe))
    }
}

// Returns the gaps that are too long for the option at this position, earliest first.
pub fn Shipment.gaps(self, option: Int, now: Int) -> List<Gap> {
  require 0 <= option < @rules.size

  claim @has_gaps(@rules[option], now, result)

  rule = @rules[option]
  var found = List<(Gap, Int)>()
  for done, post in @roster.posts {
    invariant every (gap, holder) in found {
      @is_gap(rule, now, gap) and @monitors.get(holder)?.probe.id == some(gap.probe)
    }

    invariant every (gap, holder) in found {
      gap.start >= @starts_at and any i in 0..done {
        @roster.posts[i].holder(min(gap.start, latest_time)) == holder
      }
    }

    invariant every i in 0..done, gap: Gap {
      if cover.is_gap(@roster.posts[i], @monitors, rule, now, gap) {
        any (each, _) in found { each == gap }
      }
    }

    invariant every i in 0..found.size, j in 0..i {
      found[j].0.start != found[i].0.start or found[j].1 != found[i].1
    }

    found += cover.gaps(post, @monitors, rule, now)
  }

  // A probe's position in the plan settles a tie.
  in_order = found.sorted_by(((gap, holder)) => (gap.start, holder))
  prove every i in 0..in_order.size, j in 0..i {
    in_order[j].0.start < in_order[i].0.start
      or (in_order[j].0.start == in_order[i].0.start and in_order[j].1 < in_order[i].1)
  }

  in_order.map(((gap, _)) => gap)
}
