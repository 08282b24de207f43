// Laws about a whole voyage, which follow from the claims on single calls. They're in laws/, by
// subject, and this file has the terms that they're stated in.

part laws/holds, laws/outlooks, laws/order, laws/handovers, laws/restarts

import ./coldhold
import ./cover
import ./events { Event, tell_all }
import ./history { History }
import ./monitor { Basis, Gap, Monitor, WarmReading }
import ./periods { Period }
import ./roster { Handover, Post, Roster, Shift, record_settles_roster }
import ./rule { Rule }
import ./shipment { Hold, Outlook, has_one_outlook, Reading, Shipment, is_from }
import ./units { ProbeId, Time, coldest_reading, latest_time }

// Whether one shipment follows from another by what `Tracker.add` claims.
pub spec fn follows_batch(now: Shipment, was: Shipment, batch: [Reading]) -> Bool {
  now.is_update_of(was, batch) and now.has_closings_of(was) and now.roster == was.roster
}

// Whether one shipment follows from another by what `Tracker.hand_over` or
// `Tracker.cancel_handover` claims, given the roster that it makes.
pub spec fn follows_entry(now: Shipment, was: Shipment, roster: Roster) -> Bool {
  now.is_update_of(was, []) and now.has_closings_of(was) and now.roster == roster
}

// Whether there's no reading yet, as in a new tracker.
pub spec fn is_unread(shipment: Shipment) -> Bool {
  every monitor in shipment.monitors { monitor.history.samples.is_empty() }
}

// Whether `shifts` gives the same for both, as do the four questions about an option.
pub spec fn have_same_answers(a: Shipment, b: Shipment, rule: Rule, now: Int) -> Bool {
  a.roster == b.roster
    and a.rules.has(rule)
    and b.rules.has(rule)
    and a.holds(rule) == b.holds(rule)
    and a.outlook(rule) == b.outlook(rule)
    and a.breaks(rule) == b.breaks(rule)
    and a.gaps(rule, now) == b.gaps(rule, now)
}
