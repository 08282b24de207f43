// What handovers and cancellations do to the shifts and the answers.

part of proved

// One probe never vouches for two places. An inspector sees no two shifts that overlap, of one
// probe or at one post.
pub proof fn shifts_never_overlap(shipment: Shipment, shifts: [Shift]) {
  require shipment.roster.has_shifts(shifts)

  claim every i in 0..shifts.size, j in 0..i {
    (a, b) = (shifts[i], shifts[j])
    if a.probe == b.probe or a.post == b.post { a.end < b.start or b.end < a.start }
  }

  prove every time: Time, probe: ProbeId, post: ProbeId, other: ProbeId {
    if shipment.roster.is_posted(probe, post, time)
        and shipment.roster.is_posted(probe, other, time) {
      post == other
    }
  }
}

// A handover or a cancellation gives the same answers before a batch as after it. Whether it's
// refused, and the roster that it makes, depend on the old roster alone, which a batch leaves as it
// was. A closing also leaves the roster alone, and an entry leaves the closings alone.
pub proof fn entry_may_come_first(
  start: Shipment,
  batch: [Reading],
  roster: Roster,
  filled: Shipment,
  entered_last: Shipment,
  entered: Shipment,
  filled_last: Shipment,
  rule: Rule,
  now: Int,
) {
  require follows_batch(filled, start, batch), follows_entry(entered_last, filled, roster)
  require follows_entry(entered, start, roster), follows_batch(filled_last, entered, batch)
  require start.rules.has(rule)

  claim have_same_answers(entered_last, filled_last, rule, now)

  batches_add_up(start, filled, entered_last, batch, [])
  order_is_ignored(start, entered_last, filled_last, batch + [], [] + batch)
  same_samples_give_same_answers(entered_last, filled_last, rule, now)
}

// A cancelled handover leaves no trace. The roster is that of any tracker which has only ever been
// given the others, so with the same readings and closings, the answers are that tracker's too.
pub proof fn is_as_if_never_recorded(roster: Roster, handover: Handover, spared: Roster) {
  require roster.refusal_to_cancel(handover) is none, spared.has_plan_of(roster)
  require spared.handovers == roster.handovers.filter(other => other != handover)

  claim roster.without(handover) == spared

  record_settles_roster(roster.without(handover), spared)
}

// Nobody is stuck with a slip. A handover that has just been recorded can always be cancelled.
pub proof fn new_handover_can_be_cancelled(roster: Roster, handover: Handover) {
  require roster.refusal(handover) is none, not roster.handovers.has(handover)

  claim roster.after(handover).refusal_to_cancel(handover) is none
  claim roster.after(handover).without(handover) == roster

  filter_all(roster.handovers, other => other != handover)
  is_as_if_never_recorded(roster.after(handover), handover, roster)
}

// That leaves every answer as it was before.
pub proof fn cancelling_undoes_handover(
  start: Shipment,
  handover: Handover,
  handed: Shipment,
  end: Shipment,
  rule: Rule,
  now: Int,
) {
  require start.roster.refusal(handover) is none, not start.roster.handovers.has(handover)
  require follows_entry(handed, start, start.roster.after(handover))
  require handed.roster.refusal_to_cancel(handover) is none
  require follows_entry(end, handed, handed.roster.without(handover))
  require start.rules.has(rule)

  claim have_same_answers(end, start, rule, now)

  new_handover_can_be_cancelled(start.roster, handover)
  batches_add_up(start, handed, end, [], [])
  order_is_ignored(start, end, start, [] + [], [])
  same_samples_give_same_answers(end, start, rule, now)
}
