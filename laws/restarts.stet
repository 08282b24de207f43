// The steps for a restart announce no hold that they then withdraw.

part of proved

// A restart begins with the handovers, which announce no hold, and leave it with no reading. The
// same goes for the closings, whose only events are forecasts.
pub proof fn restart_begins_without_holds(was: Shipment, now: Shipment, events: [Event]) {
  require is_unread(was), now.is_update_of(was, []), tell_all(events, was, now)

  claim is_unread(now)
  claim every event in events { event is :forecast(_) }

  unread_has_no_hold(was)
  unread_has_no_hold(now)
}

// It ends with one batch, which takes back no hold, and announces only those that stand after it.
pub proof fn restart_announces_lasting_holds(was: Shipment, now: Shipment, events: [Event]) {
  require is_unread(was), tell_all(events, was, now)

  claim every event in events { event is not :withdrawn(_) | :merged(_) }
  claim every event in events {
    if event is :completed(hold) {
      any rule in now.rules { now.is_hold(rule, hold) }
    }
  }

  unread_has_no_hold(was)
}

proof fn unread_has_no_hold(shipment: Shipment) {
  require is_unread(shipment)

  claim every rule: Rule, hold: Hold { not shipment.bears_out(rule, hold) }
}
