// The order in which readings come makes no difference to the answers.

part of proved

// Two calls leave the samples that one would have, with both of their batches. So this holds for
// any number of calls, and a closing, a handover or a cancellation counts as an empty batch.
pub proof fn batches_add_up(
  start: Shipment,
  middle: Shipment,
  end: Shipment,
  first: [Reading],
  second: [Reading],
) {
  require middle.is_update_of(start, first), end.is_update_of(middle, second)

  claim end.is_update_of(start, first + second)
}

pub spec fn have_same_samples(a: Shipment, b: Shipment) -> Bool {
  a.has_plan_of(b) and every i in 0..a.monitors.size {
    a.monitors[i].history.samples == b.monitors[i].history.samples
  }
}

// The same readings leave the same samples, in whatever order and however often they come, and
// whatever refused ones come with them.
pub proof fn order_is_ignored(
  start: Shipment,
  a: Shipment,
  b: Shipment,
  sent_to_a: [Reading],
  sent_to_b: [Reading],
) {
  require a.is_update_of(start, sent_to_a), b.is_update_of(start, sent_to_b)
  require every reading in sent_to_a { sent_to_b.has(reading) or not start.accepts(reading) }
  require every reading in sent_to_b { sent_to_a.has(reading) or not start.accepts(reading) }

  claim have_same_samples(a, b)

  prove every i in 0..a.monitors.size {
    a.monitors[i].history.samples == b.monitors[i].history.samples
  } by {
    histories_agree(a.monitors[i].history, b.monitors[i].history)
  }
}

// The answers depend only on the samples, the closings and the roster, and not on how they came
// about.
pub proof fn same_samples_give_same_answers(a: Shipment, b: Shipment, rule: Rule, now: Int) {
  require have_same_samples(a, b), a.has_closings_of(b), a.roster == b.roster
  require a.rules.has(rule)

  claim have_same_answers(a, b, rule, now)

  prove every post in a.roster.posts, time: Int, basis: Basis {
    cover.covers(post, a.monitors, rule, time, basis)
      == cover.covers(post, b.monitors, rule, time, basis)
  } by {
    posts_agree(a, b, post, rule, now)
  }

  prove every post in a.roster.posts, gap: Gap {
    cover.is_gap(post, a.monitors, rule, now, gap) == cover.is_gap(post, b.monitors, rule, now, gap)
  } by {
    posts_agree(a, b, post, rule, now)
  }

  prove every time: Int, basis: Basis { a.allows(rule, time, basis) == b.allows(rule, time, basis) }

  prove every end: Int {
    a.is_met_at(rule, end) == b.is_met_at(rule, end)
      and a.could_be_met_at(rule, end) == b.could_be_met_at(rule, end)
  }

  // So each one's holds are right for the other too, and only one list is right.
  has_one_list_of_holds(a, rule, a.holds(rule), b.holds(rule))

  // The same goes for the other answers.
  has_one_outlook(a, rule, a.outlook(rule), b.outlook(rule))
  has_one_list_of_breaks(a, rule, a.breaks(rule), b.breaks(rule))
  has_one_list_of_gaps(a, rule, now, a.gaps(rule, now), b.gaps(rule, now))
}

proof fn histories_agree(a: History, b: History) {
  require a.keeps(b), b.keeps(a)

  claim a.samples == b.samples
}

proof fn posts_agree(a: Shipment, b: Shipment, post: Post, rule: Rule, now: Int) {
  require have_same_samples(a, b), a.has_closings_of(b)

  claim every time: Int, basis: Basis {
    cover.covers(post, a.monitors, rule, time, basis)
      == cover.covers(post, b.monitors, rule, time, basis)
  }

  claim every gap: Gap {
    cover.is_gap(post, a.monitors, rule, now, gap) == cover.is_gap(post, b.monitors, rule, now, gap)
  }

  prove every time: Int {
    cover.is_warm(post, a.monitors, rule, time) == cover.is_warm(post, b.monitors, rule, time)
  }

  prove every gap: Gap {
    cover.is_too_long(post, a.monitors, rule, now, gap)
      == cover.is_too_long(post, b.monitors, rule, now, gap)
  }
}

proof fn has_one_list_of_holds(shipment: Shipment, rule: Rule, a: [Hold], b: [Hold]) {
  require shipment.has_holds(rule, a), shipment.has_holds(rule, b)

  claim a == b

  prove every hold in a + b {
    shipment.qualifies(rule, Period { start: hold.start, end: hold.end }, :so_far)
  }
}

proof fn has_one_list_of_breaks(
  shipment: Shipment,
  rule: Rule,
  a: [WarmReading],
  b: [WarmReading],
) {
  require shipment.has_breaks(rule, a), shipment.has_breaks(rule, b)

  claim a == b

  same_members_sorted(
    a,
    b,
    (x, y) => x.at < y.at or (x.at == y.at and shipment.roster.lists_before(x.probe, y.probe)),
  )
}

proof fn has_one_list_of_gaps(shipment: Shipment, rule: Rule, now: Int, a: [Gap], b: [Gap]) {
  require shipment.has_gaps(rule, now, a), shipment.has_gaps(rule, now, b)

  claim a == b

  same_members_sorted(
    a,
    b,
    (x, y) => x.start < y.start
      or (x.start == y.start and shipment.roster.lists_before(x.probe, y.probe)),
  )
}
