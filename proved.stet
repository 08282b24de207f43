// Laws about a whole voyage, which follow from the claims on single calls.

import ./coldhold
import ./monitor { Monitor }
import ./rule { Rule }
import ./shipment { Outlook, Reading, Shipment, is_from }
import ./units { latest_time }

// Whether no reading of a batch is for a second that has been closed.
pub spec fn respects_closings(batch: [Reading], shipment: Shipment) -> Bool {
  every reading in batch, monitor in shipment.monitors {
    if reading.probe == monitor.probe.id { reading.at >= monitor.open_from }
  }
}

// Whatever readings come for the open seconds, an option isn't met sooner than its outlook said.
pub proof fn is_never_met_sooner(
  now: Shipment,
  later: Shipment,
  batch: [Reading],
  rule: Rule,
  outlook: Outlook,
  end: Int,
) {
  require now.has_outlook(rule, outlook)
  require later.is_update_of(now, batch), respects_closings(batch, now)
  require later.is_met_at(rule, end)

  claim outlook is not :impossible
  claim if outlook is :possible(earliest) { end >= earliest }

  prove every i in 0..now.monitors.size, time in end - rule.duration..=end {
    now.monitors[i].could_allow(rule, time)
  } by {
    allows_no_more(now.monitors[i], later.monitors[i], rule, time)
  }

  prove now.could_be_met_at(rule, end)
}

proof fn allows_no_more(now: Monitor, later: Monitor, rule: Rule, time: Int) {
  require later.probe == now.probe, later.history.keeps(now.history)
  require every sample in later.history.samples {
    now.history.samples.has(sample) or sample.at >= now.open_from
  }

  require later.allows(rule, time)

  claim now.could_allow(rule, time)
}

// Whether a batch is all cold, and has a reading from each probe for every open second up to `end`.
// A probe that was closed beyond `end` needs one for its first open second.
pub spec fn is_best_case(batch: [Reading], shipment: Shipment, rule: Rule, end: Int) -> Bool {
  every monitor in shipment.monitors {
    first = max(monitor.open_from, shipment.starts_at)
    (every reading in batch {
      if reading.probe == monitor.probe.id {
        reading.temperature + monitor.probe.offset <= rule.limit
      }
    })
      and every time in first..=min(max(first, end), latest_time) {
        any reading in batch {
          is_from(reading, monitor.probe, shipment.starts_at) and reading.at == time
        }
      }
  }
}

// If those readings do come, an option is met at the time that its outlook gave.
pub proof fn can_be_reached(
  now: Shipment,
  later: Shipment,
  batch: [Reading],
  rule: Rule,
  end: Int,
) {
  require 0 <= end <= latest_time, now.has_outlook(rule, :possible(end))
  require later.is_update_of(now, batch), is_best_case(batch, now, rule, end)

  claim later.is_met_at(rule, end)

  prove every i in 0..now.monitors.size, time in end - rule.duration..=end {
    later.monitors[i].allows(rule, time)
  } by {
    allows_as_hoped(now.monitors[i], later.monitors[i], rule, time)
  }
}

proof fn allows_as_hoped(now: Monitor, later: Monitor, rule: Rule, time: Int) {
  require later.probe == now.probe, later.history.keeps(now.history)
  require every sample in later.history.samples {
    now.history.samples.has(sample) or sample.temperature <= rule.limit
  }

  require 0 <= time <= latest_time
  require max(time, now.open_from) > latest_time
    or any sample in later.history.samples { sample.at == max(time, now.open_from) }
  require now.could_allow(rule, time)

  claim later.allows(rule, time)

  if later.history.before(time + 1) is some(earlier)
      and later.history.after(time - 1) is some(next) {
    if now.probe.is_required {
      prove earlier.temperature <= rule.limit
      prove next.temperature <= rule.limit
      prove next.at - earlier.at <= rule.max_gap
    }
  }
}
