// What a hold rests on, and that none is ended in silence.

part of proved

// A handover never hides a warm reading. Whatever the roster says, no hold has one that was sent.
pub proof fn hold_has_no_warm_reading(
  start: Shipment,
  now: Shipment,
  sent: [Reading],
  rule: Rule,
  hold: Hold,
) {
  require now.is_update_of(start, sent), now.bears_out(rule, hold)

  claim every reading in sent, monitor in now.monitors {
    is_inside = reading.probe == monitor.probe.id and hold.start <= reading.at <= hold.end
    if is_inside and reading.temperature > -40_000 {
      reading.temperature + monitor.probe.offset <= rule.limit
    }
  } by {
    if hold.start <= reading.at <= hold.end {
      prove now.has_received(reading) and now.allows(rule, reading.at, :so_far)
    }
  }
}

// At each second of a hold, a post's nearest readings on both sides are cold and close enough
// together.
pub proof fn hold_has_cold_neighbors(
  shipment: Shipment,
  rule: Rule,
  hold: Hold,
  post: Post,
  time: Time,
) {
  require shipment.bears_out(rule, hold), hold.start <= time <= hold.end
  require shipment.roster.posts.has(post)

  claim cover.last_heard(post, shipment.monitors, time, :so_far) is some(earlier)
    and cover.next_heard(post, shipment.monitors, time, :so_far) is some(later)
    and later.at - earlier.at <= rule.max_gap
    and not shipment.monitors[earlier.holder].is_warm_at(rule, earlier.at)
    and not shipment.monitors[later.holder].is_warm_at(rule, later.at)

  prove cover.covers(post, shipment.monitors, rule, time, :so_far)
}

// Whether a reading is from the probe that held a post at its time, and its own figure, with no
// offset, is believable and at most 5 °C over the limit.
pub spec fn vouches_for(reading: Reading, shipment: Shipment, post: Post, rule: Rule) -> Bool {
  shipment.roster.probes.get(post.holder(reading.at)) == some(reading.probe)
    and -40_000 < reading.temperature <= rule.limit + 5000
}

// There's always something to show a buyer. Whatever the offsets are, each second of a hold lies
// between two such readings that were really sent for each post, and they're close enough together.
// Whatever the option says, that's within a day, and within the time that the hold had to last. The
// day is written out, so that it doesn't come from the code.
pub proof fn hold_has_true_readings(
  start: Shipment,
  now: Shipment,
  sent: [Reading],
  rule: Rule,
  hold: Hold,
  post: Post,
  time: Int,
) {
  require is_unread(start)
  require now.is_update_of(start, sent), now.bears_out(rule, hold), hold.start <= time <= hold.end
  require now.roster.posts.has(post)

  claim any earlier in sent, later in sent {
    vouches_for(earlier, now, post, rule)
      and vouches_for(later, now, post, rule)
      and earlier.at <= time <= later.at
      and later.at - earlier.at <= min(rule.max_gap, min(86_400, hold.met_at - hold.start))
  }

  prove every at: Time {
    if cover.is_heard(post, now.monitors, at, :so_far)
        and not cover.is_warm(post, now.monitors, rule, at) {
      any reading in sent { reading.at == at and vouches_for(reading, now, post, rule) }
    }
  }

  prove cover.covers(post, now.monitors, rule, time, :so_far)
}

// If the daemon sends no reading that's dated after its own clock, no hold runs past that clock.
pub proof fn hold_waits_for_clock(
  start: Shipment,
  now: Shipment,
  sent: [Reading],
  rule: Rule,
  hold: Hold,
  clock: Int,
) {
  require is_unread(start), now.is_update_of(start, sent), now.bears_out(rule, hold)
  require every reading in sent { reading.at <= clock }

  claim hold.met_at <= hold.end <= clock

  // The hold's last second has a reading at it or after it.
  hold_has_true_readings(start, now, sent, rule, hold, now.roster.posts[0], hold.end)
}

// No hold is ended in silence. A probe's first warm reading after an option was met is a break,
// whatever counts as a warm spell.
pub proof fn end_of_hold_is_break(
  shipment: Shipment,
  rule: Rule,
  end: Int,
  monitor: Monitor,
  warm: WarmReading,
) {
  require shipment.is_met_at(rule, end), shipment.monitors.has(monitor)
  require monitor.has_warm(rule, warm), end < warm.at
  require every sample in monitor.history.samples {
    if end < sample.at < warm.at { sample.temperature <= rule.limit }
  }

  claim shipment.is_break(rule, warm)

  prove every sample in monitor.history.samples {
    if end - rule.duration <= sample.at <= end { sample.temperature <= rule.limit }
  } by {
    prove shipment.allows(rule, sample.at, :so_far)
  }
}
