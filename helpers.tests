// What the handwritten tests have in common.

import ./events { Event, Forecast, Withdrawal }
import ./monitor { Gap }
import ./plan { Option, Probe }
import ./roster { Shift }
import ./shipment { Hold, Outlook, Reading }
import ./units { OptionId, ProbeId }

pub const hour = 3600

// A probe and an option such as a real shipment has.
pub const pulp = Probe { id: 1, offset: 0, is_required: true }
pub const fortnight = Option { id: 1, limit: 1110, duration: 1_209_600, max_gap: hour }

// An option with numbers that are easy to follow by hand.
pub const short_option = Option { id: 1, limit: 1000, duration: 100, max_gap: 10 }

pub fn short_hold(start: Int, end: Int) -> Hold {
  Hold { option: 1, start, met_at: start + 100, end }
}

// A forecast for option 1.
pub fn forecast(outlook: Outlook) -> Event { :forecast(Forecast { option: 1, outlook }) }

// Probes that have no offset.
pub fn plain_probes(ids: [ProbeId], required: [ProbeId]) -> List<Probe> {
  ids.map(id => Probe { id, offset: 0, is_required: required.has(id) })
}

pub fn reading(probe: ProbeId, at: Int, temperature: i32) -> Reading {
  Reading { probe, at, temperature }
}

// A cold reading from one probe every `spacing` seconds, with both ends included.
pub fn cold(probe: ProbeId, from: Int, to: Int, spacing: Int = 10) -> List<Reading> {
  List.filled_by((to - from) / spacing + 1, i => reading(probe, from + i * spacing, 500))
}

// The same from probes 1 and 2.
pub fn both_cold(from: Int, to: Int, spacing: Int = 10) -> List<Reading> {
  cold(1, from, to, spacing) + cold(2, from, to, spacing)
}

pub fn open_gap(probe: ProbeId, start: Int, end: Int) -> Gap {
  Gap { probe, start, end, is_open: true }
}

pub fn closed_gap(probe: ProbeId, start: Int, end: Int) -> Gap {
  Gap { probe, start, end, is_open: false }
}

// Each shift's post, probe, start and end.
pub fn rows_of(shifts: [Shift]) -> List<(ProbeId, ProbeId, Int, Int)> {
  shifts.map(shift => (shift.post, shift.probe, shift.start, shift.end))
}

// The events that complete, withdraw or merge a hold.
pub fn hold_news(events: [Event]) -> List<Event> {
  events.filter(event => event is :completed(_) | :withdrawn(_) | :merged(_))
}

pub fn option_of(event: Event) -> OptionId {
  match event {
    :completed(hold) | :merged(hold) | :withdrawn(Withdrawal { hold, .. }) => hold.option
    :broken(warm) => warm.option
    :forecast(Forecast { option, .. }) => option
  }
}
