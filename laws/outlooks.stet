// The earliest time that's given for an option can be reached, and can't be beaten.

part of proved

// Whether no reading of a batch is for a second that has been closed.
pub spec fn respects_closings(batch: [Reading], shipment: Shipment) -> Bool {
  every reading in batch, monitor in shipment.monitors {
    if reading.probe == monitor.probe.id { reading.at >= monitor.open_from }
  }
}

// Whatever readings come for the open seconds, an option isn't met sooner than its outlook said.
pub proof fn is_never_met_sooner(
  now: Shipment,
  later: Shipment,
  batch: [Reading],
  rule: Rule,
  outlook: Outlook,
  end: Int,
) {
  require now.has_outlook(rule, outlook)
  require later.is_update_of(now, batch), later.roster == now.roster, respects_closings(batch, now)
  require later.is_met_at(rule, end)

  claim outlook is not :impossible
  claim if outlook is :possible(earliest) { end >= earliest }

  prove now.could_be_met_at(rule, end)
}

// Whether a batch is all cold, and has a reading for every open second of each stint up to `end`. A
// stint whose first open second is beyond `end` needs one for that second.
pub spec fn is_best_case(batch: [Reading], shipment: Shipment, rule: Rule, end: Int) -> Bool {
  (every monitor in shipment.monitors, reading in batch {
    if reading.probe == monitor.probe.id {
      reading.temperature + monitor.probe.offset <= rule.limit
    }
  })
    and every post in shipment.roster.posts, stint in post.stints {
      monitor = shipment.monitors[stint.holder]
      first = max(monitor.open_from, stint.span.start)
      every time in first..=min(max(first, end), stint.span.end) {
        any reading in batch {
          is_from(reading, monitor.probe, shipment.starts_at) and reading.at == time
        }
      }
    }
}

// The coldest reading that's accepted, from each probe, for every open second.
pub spec fn coldest_batch(shipment: Shipment) -> [Reading] {
  shipment.monitors.flat_map(monitor => coldest_readings(monitor, shipment.starts_at))
}

pub spec fn coldest_readings(monitor: Monitor, starts_at: Time) -> [Reading] {
  range_list(max(monitor.open_from, starts_at), latest_time + 1)
    .map(at => Reading { probe: monitor.probe.id, at, temperature: coldest_reading })
}

// Such a batch can always be sent, so the next law says something about every plan.
pub proof fn best_case_can_come(shipment: Shipment, rule: Rule, end: Int) {
  require shipment.rules.has(rule)

  claim is_best_case(coldest_batch(shipment), shipment, rule, end)
  claim respects_closings(coldest_batch(shipment), shipment)

  prove every monitor in shipment.monitors, at in max(
    monitor.open_from, shipment.starts_at,
  )..=latest_time {
    coldest_batch(shipment)
      .has(Reading { probe: monitor.probe.id, at, temperature: coldest_reading })
  } by {
    first = max(monitor.open_from, shipment.starts_at)
    prove coldest_readings(monitor, shipment.starts_at)[at - first].at == at
  }
}

// If those readings do come, an option is met at the time that its outlook gave.
pub proof fn can_be_reached(
  now: Shipment,
  later: Shipment,
  batch: [Reading],
  rule: Rule,
  end: Int,
) {
  require 0 <= end <= latest_time, now.has_outlook(rule, :possible(end))
  require later.is_update_of(now, batch),
    later.roster == now.roster,
    is_best_case(batch, now, rule, end)

  claim later.is_met_at(rule, end)

  prove every post in now.roster.posts, time in end - rule.duration..=end {
    cover.covers(post, later.monitors, rule, time, :so_far)
  } by {
    covers_as_hoped(now, later, batch, rule, end, post, time)
  }
}

proof fn covers_as_hoped(
  now: Shipment,
  later: Shipment,
  batch: [Reading],
  rule: Rule,
  end: Int,
  post: Post,
  time: Time,
) {
  require later.is_update_of(now, batch), is_best_case(batch, now, rule, end)
  require now.roster.posts.has(post),
    time <= end,
    cover.covers(post, now.monitors, rule, time, :at_best)

  claim cover.covers(post, later.monitors, rule, time, :so_far)

  prove every at: Time {
    if cover.is_warm(post, later.monitors, rule, at) { cover.is_warm(post, now.monitors, rule, at) }
  }

  if cover.last_heard(post, now.monitors, time, :at_best) is some(earlier)
      and cover.next_heard(post, now.monitors, time, :at_best) is some(next) {
    span = Period { start: earlier.at, end: next.at }
    prove cover.is_bridge(post, now.monitors, rule, span, :at_best)
    is_heard_as_hoped(now, later, batch, rule, end, post, earlier.at)
    is_heard_as_hoped(now, later, batch, rule, end, post, next.at)
  }
}

proof fn is_heard_as_hoped(
  now: Shipment,
  later: Shipment,
  batch: [Reading],
  rule: Rule,
  end: Int,
  post: Post,
  time: Time,
) {
  require later.is_update_of(now, batch), is_best_case(batch, now, rule, end)
  require now.roster.posts.has(post), cover.is_heard(post, now.monitors, time, :at_best)
  require time <= end or not cover.is_heard(post, now.monitors, time - 1, :at_best)

  claim cover.is_heard(post, later.monitors, time, :so_far)

  if post.stints.first_where(each => each.span.has(time)) is some(stint) {
    monitor = now.monitors[stint.holder]
    if not monitor.history.has_one_at(time) {
      prove any reading in batch {
        is_from(reading, monitor.probe, now.starts_at) and reading.at == time
      }
    }
  }
}
