// Finds the unbroken periods in which all of a fruit shipment's probes stayed cold enough.
//
// Times are whole seconds since the start of 1970, in UTC, and temperatures are thousandths of a
// degree Celsius. Probes and options go by the ids that the caller gave them.

// A panic would end the daemon, with every shipment that it follows.
must not panic

import ./events { Change, Event, ToldBreaks, all_news, has_every_break, tell_all, tell_of_breaks }
import ./monitor { Gap, WarmReading }
import ./plan { BadPlan, Option, Probe }
import ./roster { BadCancellation, BadHandover, Handover, Shift }
import ./shipment { BadClosing, BadReading, Hold, Outlook, Reading, Shipment, Standing }
import ./units { OptionId, ProbeId, latest_time }

// A reading that wasn't used, by its position in the batch.
pub data Refusal { index: Int, reason: BadReading }

// What came of a batch of readings.
pub data Update { events: List<Event>, refused: List<Refusal> }

// Follows one shipment.
pub type Tracker { shipment: Shipment, told: ToldBreaks = Set() }
  claim every rule in @shipment.rules { has_every_break(@told, @shipment, rule) }

// Begins to follow a shipment. No hold can start before `starts_at`.
export fn Tracker.new(starts_at: Int, probes: [Probe], options: [Option]) -> Tracker fails BadPlan {
  claim succeeds == plan.is_good_plan(starts_at, probes, options)
  claim if fails BadPlan(reason) { reason.is_true_of(starts_at, probes, options) }
  claim if succeeds {
    result.shipment.is_new(starts_at, probes, options) and result.told.is_empty()
  }

  Tracker { shipment: Shipment.new(starts_at, probes, options) }
}

// Takes in readings, which may be late, out of order or repeated. A bad one is refused by itself,
// since the rest of its batch may have the one that breaks a hold.
export fn Tracker.add(edit self, batch: [Reading]) -> Update {
  // Just the good readings are taken in, and nothing is lost.
  claim @shipment.is_update_of(old @shipment, batch) and @shipment.has_closings_of(old @shipment)
  claim @shipment.roster == old @shipment.roster
  claim are_refusals(result.refused, old @shipment, batch)
  claim every earlier: Reading {
    if (old @shipment).has_received(earlier) { @shipment.has_received(earlier) }
  }

  // Each event is true, and nothing goes untold. For the breaks, that also takes Tracker's own
  // claim.
  claim tell_all(result.events, old @shipment, @shipment)
  claim tell_of_breaks(result.events, old @told, @told)
  claim every event in result.events {
    if event is :withdrawn(withdrawal) { withdrawal.cause is :reading(_) }
  }

  // A repeat changes nothing.
  claim if every reading in batch { (old @shipment).has_received(reading) } {
    identical(self, old self) and result.events.is_empty()
  }

  refused = refusals(@shipment, batch)
  spec was = @shipment
  before = @standings()
  change = Change.readings(@shipment.record(batch))
  Update { events: all_news(proof_only(was), @shipment, before, change, edit @told), refused }
}

// Whether these name exactly the batch's bad readings, in order, and each with a true reason.
spec fn are_refusals(refused: [Refusal], shipment: Shipment, batch: [Reading]) -> Bool {
  (every i in 0..refused.size, j in 0..i { refused[j].index < refused[i].index })
    and (every refusal in refused {
      0 <= refusal.index < batch.size and shipment.is_fault(batch[refusal.index], refusal.reason)
    })
    and every index, reading in batch {
      shipment.accepts(reading) != any refusal in refused { refusal.index == index }
    }
}

fn refusals(shipment: Shipment, batch: [Reading]) -> List<Refusal> {
  claim are_refusals(result, shipment, batch)

  var refused = List<Refusal>()
  for index, reading in batch {
    if shipment.fault_in(reading) is some(reason) { refused.push(Refusal { index, reason }) }
  }

  refused
}

// Says that a probe has nothing more to send for any time up to and including `through`, so that
// its gaps until then are there to stay. A reading that comes all the same is still used.
export fn Tracker.close_gaps(edit self, probe: ProbeId, through: Int) -> List<Event>
    fails BadClosing {
  claim (fails :unknown_probe) == not (old @shipment).has_probe(probe)
  claim succeeds == ((old @shipment).has_probe(probe) and 0 <= through <= latest_time)
  claim if succeeds { @shipment.is_closing_of(old @shipment, probe, through) }
  claim if fails { identical(self, old self) }
  claim identical(@told, old @told)
  claim @shipment.is_update_of(old @shipment, []) and @shipment.roster == old @shipment.roster
  claim every reading: Reading {
    @shipment.has_received(reading) == (old @shipment).has_received(reading)
  }

  // The events are as a batch's, but only an outlook can change.
  claim if succeeds { tell_all(result, old @shipment, @shipment) }
  claim if succeeds {
    every event in result { event is :forecast(_) }
  }

  spec was = @shipment
  before = @standings()
  @shipment.close_gaps(probe, through)
  all_news(proof_only(was), @shipment, before, :readings([]), edit @told)
}

// Records that from the second `at` on, the new probe holds the old one's post. The time may be
// past or future.
export fn Tracker.hand_over(
  edit self,
  old_probe: ProbeId,
  new_probe: ProbeId,
  at: Int,
) -> List<Event> fails BadHandover {
  spec asked = Handover { old_probe, new_probe, at }
  spec was = old @shipment

  // It's refused just when it should be, and changes only the roster. The new roster depends on the
  // old one alone, and not on any reading or closing.
  claim succeeds == (was.roster.refusal(asked) is none)
  claim if fails BadHandover(reason) { was.roster.refusal(asked) == some(reason) }
  claim if fails { identical(self, old self) }
  claim @shipment.is_update_of(was, []) and @shipment.has_closings_of(was)
  claim if succeeds { @shipment.roster == was.roster.after(asked) }
  claim if succeeds and not was.roster.handovers.has(asked) {
    @shipment.roster.is_handover_of(was.roster, asked)
  }

  // The events are as a batch's, except that a withdrawal names this handover.
  claim if succeeds {
    tell_all(result, was, @shipment) and tell_of_breaks(result, old @told, @told)
  }

  claim if succeeds {
    every event in result {
      if event is :withdrawn(withdrawal) { withdrawal.cause == :handover(asked) }
    }
  }

  // A repeat changes nothing.
  claim if succeeds and was.roster.handovers.has(asked) {
    identical(self, old self) and result.is_empty()
  }

  handover = Handover { old_probe, new_probe, at }
  before = @standings()
  @shipment.hand_over(handover)
  all_news(proof_only(was), @shipment, before, :handover(handover), edit @told)
}

// Cancels a past or future handover, so that the old probe keeps its post as if it had never been
// recorded. Any later handovers of its two probes have to be cancelled first.
export fn Tracker.cancel_handover(
  edit self,
  old_probe: ProbeId,
  new_probe: ProbeId,
  at: Int,
) -> List<Event> fails BadCancellation {
  spec asked = Handover { old_probe, new_probe, at }
  spec was = old @shipment

  // It's refused just when it should be, and changes only the roster. So no reading is lost, and no
  // closed second is reopened.
  claim succeeds == (was.roster.refusal_to_cancel(asked) is none)
  claim if fails BadCancellation(reason) { was.roster.refusal_to_cancel(asked) == some(reason) }
  claim if fails { identical(self, old self) }
  claim @shipment.is_update_of(was, []) and @shipment.has_closings_of(was)
  claim if succeeds { @shipment.roster == was.roster.without(asked) }
  claim if succeeds { @shipment.roster.is_cancellation_of(was.roster, asked) }

  // The events are as a handover's, except that a withdrawal names this cancellation.
  claim if succeeds {
    tell_all(result, was, @shipment) and tell_of_breaks(result, old @told, @told)
  }

  claim if succeeds {
    every event in result {
      if event is :withdrawn(withdrawal) { withdrawal.cause == :cancellation(asked) }
    }
  }

  handover = Handover { old_probe, new_probe, at }
  before = @standings()
  @shipment.cancel_handover(handover)
  all_news(proof_only(was), @shipment, before, :cancellation(handover), edit @told)
}

fn Tracker.standings(self) -> List<Standing> {
  @shipment.rules.map(rule => @shipment.standing(rule))
}

// Returns when an option was met, or the earliest time at which it still could be. Returns none if
// there's no such option.
export fn Tracker.outlook(self, option: OptionId) -> Outlook? {
  claim (result is not none) == @shipment.has_option(option)
  claim if result is some(outlook) {
    any rule in @shipment.rules {
      rule.option == option and @shipment.has_outlook(rule, outlook)
    }
  }

  @shipment.outlook(try @shipment.find_rule(option))
}

// Returns an option's completed holds, earliest first, or none if there's no such option.
export fn Tracker.holds(self, option: OptionId) -> List<Hold>? {
  claim (result is not none) == @shipment.has_option(option)
  claim if result is some(holds) {
    any rule in @shipment.rules { rule.option == option and @shipment.has_holds(rule, holds) }
  }

  @shipment.holds(try @shipment.find_rule(option))
}

// Returns the readings that broke an option's holds, earliest first, or none if there's no such
// option. Each is the first of its probe's warm spell.
export fn Tracker.breaks(self, option: OptionId) -> List<WarmReading>? {
  claim (result is not none) == @shipment.has_option(option)
  claim if result is some(breaks) {
    any rule in @shipment.rules { rule.option == option and @shipment.has_breaks(rule, breaks) }
  }

  @shipment.breaks(try @shipment.find_rule(option))
}

// Returns the posts' gaps that are too long for an option, earliest first, or none if there's no
// such option. A post that has gone quiet has one that runs up to `now`. Readings that are dated
// after `now` are left out.
export fn Tracker.gaps(self, option: OptionId, now: Int) -> List<Gap>? {
  claim (result is not none) == @shipment.has_option(option)
  claim if result is some(gaps) {
    any rule in @shipment.rules {
      rule.option == option and @shipment.has_gaps(rule, now, gaps)
    }
  }

  // No probe is blamed for a silence that hasn't happened yet.
  claim if result is some(gaps) {
    every gap in gaps { gap.start <= gap.end <= now }
  }

  @shipment.gaps(try @shipment.find_rule(option), now)
}

// Returns the times for which each probe held each post, in the plan's order of posts and then
// earliest first. A post's final shift ends with the year 9999.
export fn Tracker.shifts(self) -> List<Shift> {
  claim @shipment.roster.has_shifts(result)

  @shipment.roster.shifts()
}
