// Laws about a whole voyage, which follow from the claims on single calls.

import ./coldhold
import ./cover
import ./events { Event, tell_all }
import ./history { History }
import ./monitor { Basis, Gap, Monitor, WarmReading }
import ./periods { Period }
import ./roster { Handover, Post, Roster, Shift, record_settles_roster }
import ./rule { Rule }
import ./shipment { Hold, Outlook, has_one_outlook, Reading, Shipment, is_from }
import ./units { ProbeId, Time, coldest_reading, latest_time }

// Two calls leave the samples that one would have, with both of their batches. So this holds for
// any number of calls, and a closing, a handover or a cancellation counts as an empty batch.
pub proof fn batches_add_up(
  start: Shipment,
  middle: Shipment,
  end: Shipment,
  first: [Reading],
  second: [Reading],
) {
  require middle.is_update_of(start, first), end.is_update_of(middle, second)

  claim end.is_update_of(start, first + second)
}

pub spec fn have_same_samples(a: Shipment, b: Shipment) -> Bool {
  a.has_plan_of(b) and every i in 0..a.monitors.size {
    a.monitors[i].history.samples == b.monitors[i].history.samples
  }
}

// The same readings leave the same samples, in whatever order and however often they come, and
// whatever refused ones come with them.
pub proof fn order_is_ignored(
  start: Shipment,
  a: Shipment,
  b: Shipment,
  sent_to_a: [Reading],
  sent_to_b: [Reading],
) {
  require a.is_update_of(start, sent_to_a), b.is_update_of(start, sent_to_b)
  require every reading in sent_to_a { sent_to_b.has(reading) or not start.accepts(reading) }
  require every reading in sent_to_b { sent_to_a.has(reading) or not start.accepts(reading) }

  claim have_same_samples(a, b)

  prove every i in 0..a.monitors.size {
    a.monitors[i].history.samples == b.monitors[i].history.samples
  } by {
    histories_agree(a.monitors[i].history, b.monitors[i].history)
  }
}

proof fn histories_agree(a: History, b: History) {
  require a.keeps(b), b.keeps(a)

  claim a.samples == b.samples
}

// Whether `shifts` gives the same for both, as do the four questions about an option.
pub spec fn have_same_answers(a: Shipment, b: Shipment, rule: Rule, now: Int) -> Bool {
  a.roster == b.roster
    and a.rules.has(rule)
    and b.rules.has(rule)
    and a.holds(rule) == b.holds(rule)
    and a.outlook(rule) == b.outlook(rule)
    and a.breaks(rule) == b.breaks(rule)
    and a.gaps(rule, now) == b.gaps(rule, now)
}

// The answers depend only on the samples, the closings and the roster, and not on how they came
// about.
pub proof fn same_samples_give_same_answers(a: Shipment, b: Shipment, rule: Rule, now: Int) {
  require have_same_samples(a, b), a.has_closings_of(b), a.roster == b.roster
  require a.rules.has(rule)

  claim have_same_answers(a, b, rule, now)

  prove every post in a.roster.posts, time: Int, basis: Basis {
    cover.covers(post, a.monitors, rule, time, basis)
      == cover.covers(post, b.monitors, rule, time, basis)
  } by {
    posts_agree(a, b, post, rule, now)
  }

  prove every post in a.roster.posts, gap: Gap {
    cover.is_gap(post, a.monitors, rule, now, gap) == cover.is_gap(post, b.monitors, rule, now, gap)
  } by {
    posts_agree(a, b, post, rule, now)
  }

  prove every time: Int, basis: Basis { a.allows(rule, time, basis) == b.allows(rule, time, basis) }
  prove every gap: Gap { a.is_gap(rule, now, gap) == b.is_gap(rule, now, gap) }

  prove every end: Int {
    a.is_met_at(rule, end) == b.is_met_at(rule, end)
      and a.could_be_met_at(rule, end) == b.could_be_met_at(rule, end)
  }

  // So each one's holds are right for the other too, and only one list is right.
  has_one_list_of_holds(a, rule, a.holds(rule), b.holds(rule))

  // The same goes for the other answers.
  has_one_outlook(a, rule, a.outlook(rule), b.outlook(rule))
  has_one_list_of_breaks(a, rule, a.breaks(rule), b.breaks(rule))
  has_one_list_of_gaps(a, rule, now, a.gaps(rule, now), b.gaps(rule, now))
}

proof fn posts_agree(a: Shipment, b: Shipment, post: Post, rule: Rule, now: Int) {
  require have_same_samples(a, b), a.has_closings_of(b)

  claim every time: Int, basis: Basis {
    cover.covers(post, a.monitors, rule, time, basis)
      == cover.covers(post, b.monitors, rule, time, basis)
  }

  claim every gap: Gap {
    cover.is_gap(post, a.monitors, rule, now, gap) == cover.is_gap(post, b.monitors, rule, now, gap)
  }

  prove every time: Int {
    cover.is_warm(post, a.monitors, rule, time) == cover.is_warm(post, b.monitors, rule, time)
  }

  prove every gap: Gap {
    cover.is_too_long(post, a.monitors, rule, now, gap)
      == cover.is_too_long(post, b.monitors, rule, now, gap)
  }
}

proof fn has_one_list_of_breaks(
  shipment: Shipment,
  rule: Rule,
  a: [WarmReading],
  b: [WarmReading],
) {
  require shipment.has_breaks(rule, a), shipment.has_breaks(rule, b)

  claim a == b

  same_members_sorted(
    a,
    b,
    (x, y) => x.at < y.at or (x.at == y.at and shipment.roster.lists_before(x.probe, y.probe)),
  )
}

proof fn has_one_list_of_gaps(shipment: Shipment, rule: Rule, now: Int, a: [Gap], b: [Gap]) {
  require shipment.has_gaps(rule, now, a), shipment.has_gaps(rule, now, b)

  claim a == b

  same_members_sorted(
    a,
    b,
    (x, y) => x.start < y.start
      or (x.start == y.start and shipment.roster.lists_before(x.probe, y.probe)),
  )
}

proof fn has_one_list_of_holds(shipment: Shipment, rule: Rule, a: [Hold], b: [Hold]) {
  require shipment.has_holds(rule, a), shipment.has_holds(rule, b)

  claim a == b

  prove every hold in a + b {
    shipment.qualifies(rule, Period { start: hold.start, end: hold.end }, :so_far)
  }
}

// Whether one shipment follows from another by what `Tracker.add` claims.
pub spec fn follows_batch(now: Shipment, was: Shipment, batch: [Reading]) -> Bool {
  now.is_update_of(was, batch) and now.has_closings_of(was) and now.roster == was.roster
}

// Whether one shipment follows from another by what `Tracker.hand_over` or
// `Tracker.cancel_handover` claims, given the roster that it makes.
pub spec fn follows_entry(now: Shipment, was: Shipment, roster: Roster) -> Bool {
  now.is_update_of(was, []) and now.has_closings_of(was) and now.roster == roster
}

// A handover or a cancellation gives the same answers before a batch as after it. Whether it's
// refused, and the roster that it makes, depend on the old roster alone, which a batch leaves as it
// was. A closing also leaves the roster alone, and an entry leaves the closings alone.
pub proof fn entry_may_come_first(
  start: Shipment,
  batch: [Reading],
  roster: Roster,
  filled: Shipment,
  entered_last: Shipment,
  entered: Shipment,
  filled_last: Shipment,
  rule: Rule,
  now: Int,
) {
  require follows_batch(filled, start, batch), follows_entry(entered_last, filled, roster)
  require follows_entry(entered, start, roster), follows_batch(filled_last, entered, batch)
  require start.rules.has(rule)

  claim have_same_answers(entered_last, filled_last, rule, now)

  batches_add_up(start, filled, entered_last, batch, [])
  order_is_ignored(start, entered_last, filled_last, batch + [], [] + batch)
  same_samples_give_same_answers(entered_last, filled_last, rule, now)
}

// A cancelled handover leaves no trace. The roster is that of any tracker which has only ever been
// given the others, so with the same readings and closings, the answers are that tracker's too.
pub proof fn is_as_if_never_recorded(roster: Roster, handover: Handover, spared: Roster) {
  require roster.refusal_to_cancel(handover) is none, spared.has_plan_of(roster)
  require spared.handovers == roster.handovers.filter(other => other != handover)

  claim roster.without(handover) == spared

  record_settles_roster(roster.without(handover), spared)
}

// Nobody is stuck with a slip. A handover that has just been recorded can always be cancelled.
pub proof fn new_handover_can_be_cancelled(roster: Roster, handover: Handover) {
  require roster.refusal(handover) is none, not roster.handovers.has(handover)

  claim roster.after(handover).refusal_to_cancel(handover) is none
  claim roster.after(handover).without(handover) == roster

  filter_all(roster.handovers, other => other != handover)
  is_as_if_never_recorded(roster.after(handover), handover, roster)
}

// That leaves every answer as it was before.
pub proof fn cancelling_undoes_handover(
  start: Shipment,
  handover: Handover,
  handed: Shipment,
  end: Shipment,
  rule: Rule,
  now: Int,
) {
  require start.roster.refusal(handover) is none, not start.roster.handovers.has(handover)
  require follows_entry(handed, start, start.roster.after(handover))
  require handed.roster.refusal_to_cancel(handover) is none
  require follows_entry(end, handed, handed.roster.without(handover))
  require start.rules.has(rule)

  claim have_same_answers(end, start, rule, now)

  new_handover_can_be_cancelled(start.roster, handover)
  batches_add_up(start, handed, end, [], [])
  order_is_ignored(start, end, start, [] + [], [])
  same_samples_give_same_answers(end, start, rule, now)
}

// Whether no reading of a batch is for a second that has been closed.
pub spec fn respects_closings(batch: [Reading], shipment: Shipment) -> Bool {
  every reading in batch, monitor in shipment.monitors {
    if reading.probe == monitor.probe.id { reading.at >= monitor.open_from }
  }
}

// Whatever readings come for the open seconds, an option isn't met sooner than its outlook said.
pub proof fn is_never_met_sooner(
  now: Shipment,
  later: Shipment,
  batch: [Reading],
  rule: Rule,
  outlook: Outlook,
  end: Int,
) {
  require now.has_outlook(rule, outlook)
  require later.is_update_of(now, batch), later.roster == now.roster, respects_closings(batch, now)
  require later.is_met_at(rule, end)

  claim outlook is not :impossible
  claim if outlook is :possible(earliest) { end >= earliest }

  prove now.could_be_met_at(rule, end)
}

// Whether a batch is all cold, and has a reading for every open second of each stint up to `end`. A
// stint whose first open second is beyond `end` needs one for that second.
pub spec fn is_best_case(batch: [Reading], shipment: Shipment, rule: Rule, end: Int) -> Bool {
  (every monitor in shipment.monitors, reading in batch {
    if reading.probe == monitor.probe.id {
      reading.temperature + monitor.probe.offset <= rule.limit
    }
  })
    and every post in shipment.roster.posts, stint in post.stints {
      monitor = shipment.monitors[stint.holder]
      first = max(monitor.open_from, stint.span.start)
      every time in first..=min(max(first, end), stint.span.end) {
        any reading in batch {
          is_from(reading, monitor.probe, shipment.starts_at) and reading.at == time
        }
      }
    }
}

// The coldest reading that's accepted, from each probe, for every open second.
pub spec fn coldest_batch(shipment: Shipment) -> [Reading] {
  shipment.monitors.flat_map(monitor => coldest_readings(monitor, shipment.starts_at))
}

pub spec fn coldest_readings(monitor: Monitor, starts_at: Time) -> [Reading] {
  range_list(max(monitor.open_from, starts_at), latest_time + 1)
    .map(at => Reading { probe: monitor.probe.id, at, temperature: coldest_reading })
}

// Such a batch can always be sent, so the next law says something about every plan.
pub proof fn best_case_can_come(shipment: Shipment, rule: Rule, end: Int) {
  require shipment.rules.has(rule)

  claim is_best_case(coldest_batch(shipment), shipment, rule, end)
  claim respects_closings(coldest_batch(shipment), shipment)

  prove every monitor in shipment.monitors, at in max(
    monitor.open_from, shipment.starts_at,
  )..=latest_time {
    coldest_batch(shipment)
      .has(Reading { probe: monitor.probe.id, at, temperature: coldest_reading })
  } by {
    first = max(monitor.open_from, shipment.starts_at)
    prove coldest_readings(monitor, shipment.starts_at)[at - first].at == at
  }
}

// If those readings do come, an option is met at the time that its outlook gave.
pub proof fn can_be_reached(
  now: Shipment,
  later: Shipment,
  batch: [Reading],
  rule: Rule,
  end: Int,
) {
  require 0 <= end <= latest_time, now.has_outlook(rule, :possible(end))
  require later.is_update_of(now, batch),
    later.roster == now.roster,
    is_best_case(batch, now, rule, end)

  claim later.is_met_at(rule, end)

  prove every post in now.roster.posts, time in end - rule.duration..=end {
    cover.covers(post, later.monitors, rule, time, :so_far)
  } by {
    covers_as_hoped(now, later, batch, rule, end, post, time)
  }
}

proof fn covers_as_hoped(
  now: Shipment,
  later: Shipment,
  batch: [Reading],
  rule: Rule,
  end: Int,
  post: Post,
  time: Time,
) {
  require later.is_update_of(now, batch), is_best_case(batch, now, rule, end)
  require now.roster.posts.has(post),
    time <= end,
    cover.covers(post, now.monitors, rule, time, :at_best)

  claim cover.covers(post, later.monitors, rule, time, :so_far)

  prove every at: Time {
    if cover.is_warm(post, later.monitors, rule, at) { cover.is_warm(post, now.monitors, rule, at) }
  }

  if cover.last_heard(post, now.monitors, time, :at_best) is some(earlier)
      and cover.next_heard(post, now.monitors, time, :at_best) is some(next) {
    span = Period { start: earlier.at, end: next.at }
    prove cover.is_bridge(post, now.monitors, rule, span, :at_best)
    is_heard_as_hoped(now, later, batch, rule, end, post, earlier.at)
    is_heard_as_hoped(now, later, batch, rule, end, post, next.at)
  }
}

proof fn is_heard_as_hoped(
  now: Shipment,
  later: Shipment,
  batch: [Reading],
  rule: Rule,
  end: Int,
  post: Post,
  time: Time,
) {
  require later.is_update_of(now, batch), is_best_case(batch, now, rule, end)
  require now.roster.posts.has(post), cover.is_heard(post, now.monitors, time, :at_best)
  require time <= end or not cover.is_heard(post, now.monitors, time - 1, :at_best)

  claim cover.is_heard(post, later.monitors, time, :so_far)

  if post.stints.first_where(each => each.span.has(time)) is some(stint) {
    monitor = now.monitors[stint.holder]
    if not monitor.history.has_one_at(time) {
      prove any reading in batch {
        is_from(reading, monitor.probe, now.starts_at) and reading.at == time
      }
    }
  }
}

// No hold is ended in silence. A probe's first warm reading after an option was met is a break,
// whatever counts as a warm spell.
pub proof fn end_of_hold_is_break(
  shipment: Shipment,
  rule: Rule,
  end: Int,
  monitor: Monitor,
  warm: WarmReading,
) {
  require shipment.is_met_at(rule, end), shipment.monitors.has(monitor)
  require monitor.has_warm(rule, warm), end < warm.at
  require every sample in monitor.history.samples {
    if end < sample.at < warm.at { sample.temperature <= rule.limit }
  }

  claim shipment.is_break(rule, warm)

  prove every sample in monitor.history.samples {
    if end - rule.duration <= sample.at <= end { sample.temperature <= rule.limit }
  } by {
    prove shipment.allows(rule, sample.at, :so_far)
  }
}

// Whether a reading is from the probe that held a post at its time, and its own figure, with no
// offset, is believable and at most 5 °C over the limit.
pub spec fn vouches_for(reading: Reading, shipment: Shipment, post: Post, rule: Rule) -> Bool {
  shipment.roster.probes.get(post.holder(reading.at)) == some(reading.probe)
    and -40_000 < reading.temperature <= rule.limit + 5000
}

// Whether there's no reading yet, as in a new tracker.
pub spec fn is_unread(shipment: Shipment) -> Bool {
  every monitor in shipment.monitors { monitor.history.samples.is_empty() }
}

// There's always something to show a buyer. Whatever the offsets are, each second of a hold lies
// between two such readings that were really sent for each post, and they're close enough together.
// Whatever the option says, that's within a day, and within the time that the hold had to last. The
// day is written out, so that it doesn't come from the code.
pub proof fn hold_has_true_readings(
  start: Shipment,
  now: Shipment,
  sent: [Reading],
  rule: Rule,
  hold: Hold,
  post: Post,
  time: Int,
) {
  require is_unread(start)
  require now.is_update_of(start, sent), now.bears_out(rule, hold), hold.start <= time <= hold.end
  require now.roster.posts.has(post)

  claim any earlier in sent, later in sent {
    vouches_for(earlier, now, post, rule)
      and vouches_for(later, now, post, rule)
      and earlier.at <= time <= later.at
      and later.at - earlier.at <= min(rule.max_gap, min(86_400, hold.met_at - hold.start))
  }

  prove every at: Time {
    if cover.is_heard(post, now.monitors, at, :so_far)
        and not cover.is_warm(post, now.monitors, rule, at) {
      any reading in sent { reading.at == at and vouches_for(reading, now, post, rule) }
    }
  }

  prove cover.covers(post, now.monitors, rule, time, :so_far)
}

// If the daemon sends no reading that's dated after its own clock, no hold runs past that clock.
pub proof fn hold_waits_for_clock(
  start: Shipment,
  now: Shipment,
  sent: [Reading],
  rule: Rule,
  hold: Hold,
  clock: Int,
) {
  require is_unread(start), now.is_update_of(start, sent), now.bears_out(rule, hold)
  require every reading in sent { reading.at <= clock }

  claim hold.met_at <= hold.end <= clock

  // The hold's last second has a reading at it or after it.
  hold_has_true_readings(start, now, sent, rule, hold, now.roster.posts[0], hold.end)
}

// A handover never hides a warm reading. Whatever the roster says, no hold has one that was sent.
pub proof fn hold_has_no_warm_reading(
  start: Shipment,
  now: Shipment,
  sent: [Reading],
  rule: Rule,
  hold: Hold,
) {
  require now.is_update_of(start, sent), now.bears_out(rule, hold)

  claim every reading in sent, monitor in now.monitors {
    is_inside = reading.probe == monitor.probe.id and hold.start <= reading.at <= hold.end
    if is_inside and reading.temperature > -40_000 {
      reading.temperature + monitor.probe.offset <= rule.limit
    }
  } by {
    if hold.start <= reading.at <= hold.end {
      prove now.has_received(reading) and now.allows(rule, reading.at, :so_far)
    }
  }
}

// At each second of a hold, a post's nearest readings on both sides are cold and close enough
// together.
pub proof fn hold_has_cold_neighbors(
  shipment: Shipment,
  rule: Rule,
  hold: Hold,
  post: Post,
  time: Time,
) {
  require shipment.bears_out(rule, hold), hold.start <= time <= hold.end
  require shipment.roster.posts.has(post)

  claim cover.last_heard(post, shipment.monitors, time, :so_far) is some(earlier)
    and cover.next_heard(post, shipment.monitors, time, :so_far) is some(later)
    and later.at - earlier.at <= rule.max_gap
    and not shipment.monitors[earlier.holder].is_warm_at(rule, earlier.at)
    and not shipment.monitors[later.holder].is_warm_at(rule, later.at)

  prove cover.covers(post, shipment.monitors, rule, time, :so_far)
}

// One probe never vouches for two places. An inspector sees no two shifts that overlap, of one
// probe or at one post.
pub proof fn shifts_never_overlap(shipment: Shipment, shifts: [Shift]) {
  require shipment.roster.has_shifts(shifts)

  claim every i in 0..shifts.size, j in 0..i {
    (a, b) = (shifts[i], shifts[j])
    if a.probe == b.probe or a.post == b.post { a.end < b.start or b.end < a.start }
  }

  prove every time: Time, probe: ProbeId, post: ProbeId, other: ProbeId {
    if shipment.roster.is_posted(probe, post, time)
        and shipment.roster.is_posted(probe, other, time) {
      post == other
    }
  }
}

proof fn unread_has_no_hold(shipment: Shipment) {
  require is_unread(shipment)

  claim every rule: Rule, hold: Hold { not shipment.bears_out(rule, hold) }
}

// A restart begins with the handovers, which announce no hold, and leave it with no reading. The
// same goes for the closings, whose only events are forecasts.
pub proof fn restart_begins_without_holds(was: Shipment, now: Shipment, events: [Event]) {
  require is_unread(was), now.is_update_of(was, []), tell_all(events, was, now)

  claim is_unread(now)
  claim every event in events { event is :forecast(_) }

  unread_has_no_hold(was)
  unread_has_no_hold(now)
}

// It ends with one batch, which takes back no hold, and announces only those that stand after it.
pub proof fn restart_announces_lasting_holds(was: Shipment, now: Shipment, events: [Event]) {
  require is_unread(was), tell_all(events, was, now)

  claim every event in events { event is not :withdrawn(_) | :merged(_) }
  claim every event in events {
    if event is :completed(hold) {
      any rule in now.rules { now.is_hold(rule, hold) }
    }
  }

  unread_has_no_hold(was)
}
