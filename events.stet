// What the caller is told after a batch, a closing, a handover or a cancellation. `all_news` gives
// the events of all four.

import ./monitor { WarmReading }
import ./roster { Handover }
import ./rule { Rule }
import ./shipment {
  Hold, Outlook, Reading, Shipment, Standing, has_one_outlook, holds_are_whole, is_met_within_holds,
  new_break_is_near, same_samples_keep_holds_and_breaks,
}
import ./units { OptionId, ProbeId, Time }

// What showed a hold to be false.
pub type Cause =
  | reading(WarmReading)
  // This handover was recorded.
  | handover(Handover)
  // This handover was cancelled.
  | cancellation(Handover)

// A hold that was completed, and has turned out to be false.
pub data Withdrawal { hold: Hold, cause: Cause }

pub data Forecast { option: OptionId, outlook: Outlook }

// A hold is known by its option and its start. Nothing is said when it only ends sooner or later.
pub type Event =
  // An option has been met.
  | completed(Hold)
  // A completed hold turned out to be false. What's left of it may be completed as a new hold.
  | withdrawn(Withdrawal)
  // A completed hold is still true, but it's now part of one that starts earlier. It keeps the end
  // that it had, unless the same call has brought that forward.
  | merged(Hold)
  // A probe went over the limit, which ends any hold that was running. Each is only told once.
  | broken(WarmReading)
  // An option's outlook has changed.
  | forecast(Forecast)

// Whether the readings bear out what an event says.
pub spec fn Event.is_sound(self, shipment: Shipment) -> Bool {
  match self {
    :completed(hold) | :merged(hold) => any rule in shipment.rules {
      shipment.bears_out(rule, hold)
    }
    :forecast(forecast) => any rule in shipment.rules {
      rule.option == forecast.option and shipment.has_outlook(rule, forecast.outlook)
    }
    :withdrawn(withdrawal) => any rule in shipment.rules {
      rule.option == withdrawal.hold.option
        and not shipment.is_met_at(rule, withdrawal.hold.met_at)
        and match withdrawal.cause {
          :reading(warm) => shipment.is_first_spoiler(rule, withdrawal.hold, warm)
          :handover(handover) => shipment.roster.handovers.has(handover)
          :cancellation(handover) => not shipment.roster.handovers.has(handover)
        }
    }
    :broken(warm) => any rule in shipment.rules { shipment.is_break(rule, warm) }
  }
}

// Whether an event is about this option, and tells of something that changed between `was` and
// `now`.
pub spec fn Event.is_news(self, was: Shipment, now: Shipment, rule: Rule) -> Bool {
  match self {
    :completed(hold) => now.is_hold(rule, hold) and not was.starts_hold(rule, hold.start)
    :withdrawn(withdrawal) => was.is_hold(rule, withdrawal.hold)
    :merged(hold) => hold.option == rule.option
      and was.starts_hold(rule, hold.start)
      and not now.starts_hold(rule, hold.start)
      and is_kept_part(hold, was, now, rule)
    :broken(warm) => warm.option == rule.option
    :forecast(forecast) =>
      forecast.option == rule.option and not was.has_outlook(rule, forecast.outlook)
  }
}

// Whether a merged hold ends where it did before, or else as late as is still true.
pub spec fn is_kept_part(hold: Hold, was: Shipment, now: Shipment, rule: Rule) -> Bool {
  was.bears_out(rule, hold)
    and not (was.is_met_at(rule, hold.end + 1) and now.is_met_at(rule, hold.end + 1))
}

// Whether the events tell of each of an option's holds that began, became false or was merged.
pub spec fn tell_of_holds(events: [Event], was: Shipment, now: Shipment, rule: Rule) -> Bool {
  every start: Time {
    was.starts_hold(rule, start) == now.starts_hold(rule, start)
      or any event in events { event.tells_of_hold(now, rule, start) }
  }
}

// Whether it's the kind of event that a hold from `start` calls for, now that it has changed.
pub spec fn Event.tells_of_hold(self, now: Shipment, rule: Rule, start: Int) -> Bool {
  if now.starts_hold(rule, start) {
    self is :completed(hold) and hold.option == rule.option and hold.start == start
  } else if now.is_met_at(rule, start + rule.duration) {
    self is :merged(hold) and hold.option == rule.option and hold.start == start
  } else {
    self is :withdrawn(withdrawal)
      and withdrawal.hold.option == rule.option
      and withdrawal.hold.start == start
  }
}

// Whether the events give an option's outlook, if it has changed.
pub spec fn tell_of_outlook(events: [Event], was: Shipment, now: Shipment, rule: Rule) -> Bool {
  every outlook: Outlook {
    if now.has_outlook(rule, outlook) and not was.has_outlook(rule, outlook) {
      events.has(:forecast(Forecast { option: rule.option, outlook }))
    }
  }
}

// Where an event belongs among those of its call.
pub spec data Place { option: OptionId, stage: Int, at: Int }

pub spec fn Event.place(self) -> Place {
  match self {
    :broken(warm) => Place { option: warm.option, stage: 0, at: warm.at }
    :withdrawn(Withdrawal { hold, .. }) | :merged(hold) => Place {
      option: hold.option,
      stage: 1,
      at: hold.start,
    }
    :completed(hold) => Place { option: hold.option, stage: 2, at: hold.start }
    :forecast(forecast) => Place { option: forecast.option, stage: 3, at: 0 }
  }
}

// Whether an event may come before another for the same option. Only breaks can tie, so no hold or
// forecast is told twice in a call.
pub spec fn Event.precedes(self, other: Event) -> Bool {
  (a, b) = (@place(), other.place())
  a.stage < b.stage
    or (a.stage == b.stage and (a.at < b.at or (a.at == b.at and self is :broken(_))))
}

// Whether the events are all for one option, and in order.
pub spec fn are_in_order_for(events: [Event], rule: Rule) -> Bool {
  (every event in events { event.place().option == rule.option })
    and every i in 0..events.size, j in 0..i { events[j].precedes(events[i]) }
}

// Whether the events are grouped by option, in the plan's order, and each group is in order.
pub spec fn are_in_order(events: [Event], rules: [Rule]) -> Bool {
  every i in 0..events.size, j in 0..i, a in 0..rules.size, b in 0..rules.size {
    if events[j].place().option == rules[a].option and events[i].place().option == rules[b].option {
      a < b or (a == b and events[j].precedes(events[i]))
    }
  }
}

// What a call has recorded: the readings that were news, a handover, or that one is cancelled. A
// closing counts as a batch with no readings, since no event names it.
pub type Change = readings(List<Reading>) | handover(Handover) | cancellation(Handover)

// Whether it leaves every sample and post as it was, as a closing or a repeated batch does.
fn Change.is_empty(self) -> Bool { self is :readings(fresh) and fresh.is_empty() }

// Whether it could be what led from `was` to `now`.
pub spec fn Change.leads(self, was: Shipment, now: Shipment) -> Bool {
  now.keeps(was) and match self {
    :readings(fresh) => now.roster == was.roster
      and now.comes_from(was, fresh)
      and every reading in fresh { now.has_probe(reading.probe) }
    :handover(handover) => now.roster.handovers.has(handover)
    :cancellation(handover) => not now.roster.handovers.has(handover)
  }
}

// Whether an event, if it's a withdrawal, names this change, or a reading if this is a batch.
pub spec fn Change.is_blamed_by(self, event: Event) -> Bool {
  :withdrawn(withdrawal) = event else return true
  match self {
    :readings(_) => withdrawal.cause is :reading(_)
    :handover(handover) => withdrawal.cause == :handover(handover)
    :cancellation(handover) => withdrawal.cause == :cancellation(handover)
  }
}

// Whether the events tell of every change of a hold or an outlook, and each event is true, is news
// and comes in its place.
pub spec fn tell_all(events: [Event], was: Shipment, now: Shipment) -> Bool {
  (every event in events { event.is_sound(now) })
    and (every event in events {
      any rule in now.rules { event.is_news(was, now, rule) }
    })
    and are_in_order(events, now.rules)
    and (every rule in now.rules { tell_of_holds(events, was, now, rule) })
    and every rule in now.rules { tell_of_outlook(events, was, now, rule) }
}

// Returns the events for a change, given how each option stood before it.
pub fn all_news(
  was: ProofOnly<Shipment>,
  shipment: Shipment,
  before: [Standing],
  change: Change,
  edit told: ToldBreaks,
) -> List<Event> {
  proved require change.leads(was, shipment)
  proved require before.size == shipment.rules.size
  proved require every i, standing in before { was.has_standing(shipment.rules[i], standing) }
  proved require every rule in shipment.rules { has_every_break(told, was, rule) }

  claim tell_all(result, was, shipment) and tell_of_breaks(result, old told, told)
  claim every rule in shipment.rules { has_every_break(told, shipment, rule) }
  claim every event in result { change.is_blamed_by(event) }

  claim if change.is_empty() {
    identical(told, old told) and every event in result { event is :forecast(_) }
  }

  // If nothing has changed, nothing is said.
  claim if (every i, standing in before { standing == shipment.standing(shipment.rules[i]) })
      and every rule in shipment.rules { has_every_break(old told, shipment, rule) } {
    result.is_empty() and identical(told, old told)
  }

  if change.is_empty() {
    proof same_samples_keep_holds_and_breaks(was, shipment)
  }

  var news = List<Event>()
  for done, rule in shipment.rules {
    invariant every event in news {
      any each in shipment.rules { event.is_news(was, shipment, each) }
    }

    // The options that are done have been told in full.
    invariant every i in 0..done { tell_of_holds(news, was, shipment, shipment.rules[i]) }
    invariant every i in 0..done { tell_of_outlook(news, was, shipment, shipment.rules[i]) }

    invariant every event in news {
      any i in 0..done { event.place().option == shipment.rules[i].option }
    }

    // Each option's breaks are told in its own turn, and stay told.
    invariant every i in 0..done { has_every_break(told, shipment, shipment.rules[i]) }
    invariant tell_of_breaks(news, old told, told)
    invariant are_in_order(news, shipment.rules)

    after = shipment.standing(rule)

    // An empty change can only move the outlook, and it's quicker not to look for more.
    if not change.is_empty() {
      news += new_breaks(was, shipment, rule, change, edit told)
      news += lost_holds(was, shipment, rule, change, before[done].holds, after.holds)
      news += gained_holds(was, shipment, rule, before[done].holds, after.holds)
    }

    if outlook_change(was, shipment, rule, before[done].outlook, after.outlook) is some(event) {
      news.push(event)
    }
  }

  news
}

// Returns an event for each hold that was withdrawn or merged.
fn lost_holds(
  was: ProofOnly<Shipment>,
  shipment: Shipment,
  rule: Rule,
  change: Change,
  before: [Hold],
  after: [Hold],
) -> List<Event> {
  proved require shipment.rules.has(rule)
  proved require change.leads(was, shipment)
  proved require was.has_holds(rule, before), shipment.has_holds(rule, after)

  claim every event in result {
    event is :withdrawn(_) | :merged(_) and event.is_sound(shipment) and change.is_blamed_by(event)
  }

  claim every event in result { event.is_news(was, shipment, rule) }
  claim are_in_order_for(result, rule)
  claim if before == after { result.is_empty() }
  claim every start: Time {
    if was.starts_hold(rule, start) and not shipment.starts_hold(rule, start) {
      any event in result { event.tells_of_hold(shipment, rule, start) }
    }
  }

  proof holds_are_whole(was, rule, before)
  proof holds_are_whole(shipment, rule, after)
  lost = missing_from(after, before)
  prove every start: Time {
    if was.starts_hold(rule, start) and not shipment.starts_hold(rule, start) {
      any hold in lost { hold.start == start }
    }
  }

  news = lost.map(hold => fate_of(was, shipment, rule, change, hold, after))
  prove every i, hold in lost { news[i].tells_of_hold(shipment, rule, hold.start) }
  news
}

// Returns an event for each hold that was completed.
fn gained_holds(
  was: ProofOnly<Shipment>,
  shipment: Shipment,
  rule: Rule,
  before: [Hold],
  after: [Hold],
) -> List<Event> {
  proved require shipment.rules.has(rule)
  proved require was.has_holds(rule, before), shipment.has_holds(rule, after)

  claim every event in result { event is :completed(_) and event.is_sound(shipment) }
  claim every event in result { event.is_news(was, shipment, rule) }
  claim are_in_order_for(result, rule)
  claim if before == after { result.is_empty() }
  claim every start: Time {
    if shipment.starts_hold(rule, start) and not was.starts_hold(rule, start) {
      any event in result { event.tells_of_hold(shipment, rule, start) }
    }
  }

  proof holds_are_whole(was, rule, before)
  proof holds_are_whole(shipment, rule, after)
  gained = missing_from(before, after)
  gained.map(hold => Event.completed(hold))
}

// Says what became of a hold that isn't among `after`, which are the option's holds now.
fn fate_of(
  was: ProofOnly<Shipment>,
  shipment: Shipment,
  rule: Rule,
  change: Change,
  hold: Hold,
  after: [Hold],
) -> Event {
  proved require shipment.rules.has(rule)
  proved require change.leads(was, shipment)
  proved require was.is_hold(rule, hold)
  proved require shipment.has_holds(rule, after)

  claim result.is_sound(shipment) and change.is_blamed_by(result)
  claim if result is :merged(kept) { is_kept_part(kept, was, shipment, rule) }
  claim if shipment.is_met_at(rule, hold.met_at) {
    result is :merged(kept) and kept.option == hold.option and kept.start == hold.start
  } else {
    result is :withdrawn(withdrawal) and withdrawal.hold == hold
  }

  proof is_met_within_holds(shipment, rule, after, hold.met_at)
  next = after.get(after.partition_point(each => each.end < hold.met_at))
  if next is some(whole) and whole.start <= hold.start {
    // The same call may also have made the hold's last part false.
    return :merged(Hold { ..hold, end: min(hold.end, whole.end) })
  }

  cause: Cause = match change {
    :readings(_) => :reading(shipment.find_spoiler(was, rule, hold) else panic("the hold is false"))
    :handover(handover) => :handover(handover)
    :cancellation(handover) => :cancellation(handover)
  }

  :withdrawn(Withdrawal { hold, cause })
}

// Returns the holds whose start isn't among `known`'s.
fn missing_from(known: [Hold], holds: [Hold]) -> List<Hold> {
  claim every hold in result {
    holds.has(hold) and every other in known { other.start != hold.start }
  }

  claim every hold in holds {
    result.has(hold) or any other in known { other.start == hold.start }
  }

  claim if every i in 0..holds.size, j in 0..i { holds[j].start < holds[i].start } {
    every i in 0..result.size, j in 0..i { result[j].start < result[i].start }
  }

  starts = Set.of(known.map(hold => hold.start))
  holds.filter(hold => not starts.has(hold.start))
}

// The breaks that the caller has been told of, by option, probe and time. Late readings can make a
// sample the first of its warm spell more than once.
pub type ToldBreaks = Set<BreakKey>
pub type BreakKey = (OptionId, ProbeId, Int)

pub spec fn key_of(warm: WarmReading) -> BreakKey { (warm.option, warm.probe, warm.at) }

// Whether the caller has been told of each of an option's breaks.
pub spec fn has_every_break(told: ToldBreaks, shipment: Shipment, rule: Rule) -> Bool {
  every warm: WarmReading {
    if shipment.is_break(rule, warm) { told.has(key_of(warm)) }
  }
}

pub spec fn Event.tells_of_break(self, key: BreakKey) -> Bool {
  self is :broken(warm) and key_of(warm) == key
}

// Whether the events announce just the breaks that were added to `told`, and each only once.
pub spec fn tell_of_breaks(events: [Event], was_told: ToldBreaks, told: ToldBreaks) -> Bool {
  (every key: BreakKey {
    told.has(key) == (was_told.has(key) or any event in events { event.tells_of_break(key) })
  })
    and (every event in events {
      if event is :broken(warm) { not was_told.has(key_of(warm)) }
    })
    and every i in 0..events.size, j in 0..i {
      if events[i] is :broken(warm) { not events[j].tells_of_break(key_of(warm)) }
    }
}

// Returns the breaks that a change has revealed for an option, earliest first.
fn new_breaks(
  was: ProofOnly<Shipment>,
  shipment: Shipment,
  rule: Rule,
  change: Change,
  edit told: ToldBreaks,
) -> List<Event> {
  proved require shipment.rules.has(rule)
  proved require change.leads(was, shipment)
  proved require has_every_break(told, was, rule)

  claim every event in result { event is :broken(warm) and shipment.is_break(rule, warm) }
  claim are_in_order_for(result, rule)
  claim has_every_break(told, shipment, rule)
  claim tell_of_breaks(result, old told, told)
  claim if has_every_break(old told, shipment, rule) {
    result.is_empty() and identical(told, old told)
  }

  suspects = suspected_breaks(was, shipment, rule, change)
  var found = List<WarmReading>()
  for done, warm in suspects {
    invariant are_added(found, old told, told)
    invariant every each in found { shipment.is_break(rule, each) }
    invariant every i in 0..done { told.has(key_of(suspects[i])) }

    key = (warm.option, warm.probe, warm.at)
    if told.has(key) { continue }
    told.add(key)
    found.push(warm)
  }

  in_order = found.sorted_by(warm => warm.at)
  prove are_added(in_order, old told, told)
  in_order.map(warm => Event.broken(warm))
}

// Returns some of an option's breaks, among which are all that are new.
fn suspected_breaks(
  was: ProofOnly<Shipment>,
  shipment: Shipment,
  rule: Rule,
  change: Change,
) -> List<WarmReading> {
  proved require shipment.rules.has(rule)
  proved require change.leads(was, shipment)

  claim every warm in result { shipment.is_break(rule, warm) }
  claim every warm: WarmReading {
    if shipment.is_break(rule, warm) and not was.is_break(rule, warm) { result.has(warm) }
  }

  match change {
    :handover(_) | :cancellation(_) => shipment.breaks(rule)
    :readings(fresh) => {
      prove every warm: WarmReading {
        if shipment.is_break(rule, warm) and not was.is_break(rule, warm) {
          any reading in fresh { shipment.is_near(reading, warm) }
        }
      } by {
        new_break_is_near(was, shipment, fresh, rule, warm)
      }

      var found = List<WarmReading>()
      for done, reading in fresh {
        invariant every i in 0..done, warm: WarmReading {
          if shipment.is_break(rule, warm) and shipment.is_near(fresh[i], warm) { found.has(warm) }
        }

        found += shipment.breaks_near(rule, reading)
      }

      found
    }
  }
}

// Whether `found` has just the breaks that were added to `told`, and each only once.
spec fn are_added(found: [WarmReading], was_told: ToldBreaks, told: ToldBreaks) -> Bool {
  (every key: BreakKey {
    told.has(key) == (was_told.has(key) or any warm in found { key_of(warm) == key })
  })
    and (every warm in found { not was_told.has(key_of(warm)) })
    and every i in 0..found.size, j in 0..i { key_of(found[i]) != key_of(found[j]) }
}

// Returns an event if an option no longer has the outlook that it had.
fn outlook_change(
  was: ProofOnly<Shipment>,
  shipment: Shipment,
  rule: Rule,
  before: Outlook,
  outlook: Outlook,
) -> Event? {
  proved require shipment.rules.has(rule)
  proved require was.has_outlook(rule, before)
  proved require shipment.has_outlook(rule, outlook)

  claim if result is some(event) {
    event is :forecast(_) and event.is_sound(shipment) and event.is_news(was, shipment, rule)
  }

  claim (result is none) == shipment.has_outlook(rule, before)
  claim tell_of_outlook(if result is some(event) { [event] } else { [] }, was, shipment, rule)

  prove every other: Outlook {
    if shipment.has_outlook(rule, other) { other == outlook }
  } by {
    has_one_outlook(shipment, rule, other, outlook)
  }

  prove if was.has_outlook(rule, outlook) { outlook == before } by {
    has_one_outlook(was, rule, outlook, before)
  }

  if outlook == before { return none }
  :forecast(Forecast { option: rule.option, outlook })
}
