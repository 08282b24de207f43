part of shipment

// An option is met at just those times that are far enough into one of its holds.
pub proof fn is_met_within_holds(shipment: Shipment, rule: Rule, holds: [Hold], end: Int) {
  require shipment.has_holds(rule, holds)

  claim shipment.is_met_at(rule, end) == any hold in holds { hold.met_at <= end <= hold.end }

  if shipment.is_met_at(rule, end) {
    prove shipment.qualifies(rule, Period { start: end - rule.duration, end }, :so_far)
  }
}

// The list has each hold at its full length, and a hold for each start.
pub proof fn holds_are_whole(shipment: Shipment, rule: Rule, holds: [Hold]) {
  require shipment.has_holds(rule, holds)

  claim every hold in holds { shipment.is_hold(rule, hold) }
  claim every start: Time {
    if shipment.starts_hold(rule, start) {
      any hold in holds { hold.start == start }
    }
  }

  prove every end in 0..=latest_time {
    shipment.is_met_at(rule, end) == any hold in holds { hold.met_at <= end <= hold.end }
  } by {
    is_met_within_holds(shipment, rule, holds, end)
  }
}

pub proof fn has_one_outlook(shipment: Shipment, rule: Rule, a: Outlook, b: Outlook) {
  require shipment.has_outlook(rule, a), shipment.has_outlook(rule, b)

  claim a == b

  prove every end in 0..=latest_time {
    if shipment.is_met_at(rule, end) { shipment.could_be_met_at(rule, end) }
  }
}

// Holds and breaks rest on the samples and the roster alone, and not on the closings.
pub proof fn same_samples_keep_holds_and_breaks(was: Shipment, now: Shipment) {
  require now.keeps(was), now.comes_from(was, []), now.roster == was.roster

  claim every rule: Rule, start: Int {
    now.starts_hold(rule, start) == was.starts_hold(rule, start)
  }

  claim every rule: Rule, warm: WarmReading { now.is_break(rule, warm) == was.is_break(rule, warm) }

  prove every rule: Rule, time: Int {
    now.allows(rule, time, :so_far) == was.allows(rule, time, :so_far)
  }
}

// A warm sample that a hold rests on makes the hold false.
proof fn spoiler_spoils(
  shipment: Shipment,
  rule: Rule,
  hold: Hold,
  warm: WarmReading,
  position: Int,
) {
  require hold.start + rule.duration == hold.met_at, shipment.spoils(rule, hold, warm, position)

  claim not shipment.is_met_at(rule, hold.met_at)

  prove not shipment.allows(rule, max(hold.start, min(warm.at, hold.met_at)), :so_far)
}

// Looking near each fresh reading is enough to find every new break.
pub proof fn new_break_is_near(
  was: Shipment,
  now: Shipment,
  fresh: [Reading],
  rule: Rule,
  warm: WarmReading,
) {
  require now.keeps(was), now.comes_from(was, fresh), now.roster == was.roster
  require now.is_break(rule, warm), not was.is_break(rule, warm)

  claim any reading in fresh { now.is_near(reading, warm) }

  if now.monitors.find_where(each => each.is_break(rule, now.roster, warm)) is some(i) {
    new_break_has_new_sample(was.monitors[i], now.monitors[i], rule, now.roster, warm)
  }
}
