// What the caller is told after a batch.

import ./monitor { WarmReading }
import ./shipment { Hold, Outlook, Reading, Shipment, is_met_within_holds }

// A hold that was completed, and a late reading that shows it to be false.
pub data Withdrawal { hold: Hold, reading: WarmReading }

pub data Forecast { option: Int, outlook: Outlook }

// A hold is known by its option and its start. Nothing is said when it only ends sooner or later.
pub type Event =
  // An option has been met.
  | completed(Hold)
  // A completed hold turned out to be false. What's left of it may be completed as a new hold.
  | withdrawn(Withdrawal)
  // A completed hold is still true, but a gap was filled, so it's now part of one that starts
  // earlier. It keeps the end that it had, unless a warm reading has brought that forward.
  | merged(Hold)
  // A probe went over the limit, which ends any hold that was running. Each is only told once.
  | broken(WarmReading)
  // An option's outlook has changed.
  | forecast(Forecast)

// Whether the readings bear out the hold or the outlook that an event announces, if it has one.
pub spec fn Event.is_sound(self, shipment: Shipment) -> Bool {
  match self {
    :completed(hold) | :merged(hold) => any rule in shipment.rules {
      shipment.bears_out(rule, hold)
    }
    :forecast(forecast) => any rule in shipment.rules {
      rule.option == forecast.option
        and shipment.has_outlook(rule, forecast.outlook)
        and shipment.supports(rule, forecast.outlook)
    }
    :withdrawn(withdrawal) => any rule in shipment.rules {
      rule.option == withdrawal.hold.option
        and not shipment.is_met_at(rule, withdrawal.hold.met_at)
        and shipment.is_first_spoiler(rule, withdrawal.hold, withdrawal.reading)
    }
    :broken(_) => true
  }
}

// Returns what has happened to the holds of the option at this position, given the ones that it
// had.
pub fn hold_changes(
  was: ProofOnly<Shipment>,
  shipment: Shipment,
  option: Int,
  before: [Hold],
) -> List<Event> {
  require 0 <= option < shipment.rules.size
  proved require shipment.keeps(was), was.has_holds(shipment.rules[option], before)

  claim every event in result { event.is_sound(shipment) }
  claim if before == shipment.holds(option) { result.is_empty() }

  after = shipment.holds(option)
  gone = missing_from(after, before).map(hold => fate_of(was, shipment, option, hold, after))
  gone + missing_from(before, after).map(hold => Event.completed(hold))
}

// Says what became of a hold that isn't among `after`, which are the option's holds now.
fn fate_of(
  was: ProofOnly<Shipment>,
  shipment: Shipment,
  option: Int,
  hold: Hold,
  after: [Hold],
) -> Event {
  require 0 <= option < shipment.rules.size
  proved require shipment.keeps(was), was.bears_out(shipment.rules[option], hold)
  proved require shipment.has_holds(shipment.rules[option], after)

  claim result.is_sound(shipment)

  if shipment.find_spoiler(was, option, hold) is some(reading) {
    return :withdrawn(Withdrawal { hold, reading })
  }

  // The batch that filled the gap may also have had a warm reading for the hold's last part.
  proof is_met_within_holds(shipment, shipment.rules[option], after, hold.met_at)
  whole = after[after.partition_point(each => each.end < hold.met_at)]
  :merged(Hold { ..hold, end: min(hold.end, whole.end) })
}

// Returns the holds whose start isn't among `known`'s.
fn missing_from(known: [Hold], holds: [Hold]) -> List<Hold> {
  starts = Set.of(known.map(hold => hold.start))
  holds.filter(hold => not starts.has(hold.start))
}

// The breaks that the caller has been told of, by option, probe and time. Late readings can make a
// sample the first of its warm spell more than once.
pub type ToldBreaks = Set<(Int, Int, Int)>

// Returns the breaks that fresh readings have revealed for the option at this position.
pub fn new_breaks(
  shipment: Shipment,
  option: Int,
  fresh: [Reading],
  edit told: ToldBreaks,
) -> List<Event> {
  require 0 <= option < shipment.rules.size
  proved require every reading in fresh { shipment.has_probe(reading.probe) }

  claim every event in result { event is :broken(_) }
  claim if fresh.is_empty() { result.is_empty() and identical(told, old told) }

  var found = List<WarmReading>()
  for reading in fresh {
    for warm in shipment.breaks_near(option, reading) {
      key = (warm.option, warm.probe, warm.at)
      if told.has(key) { continue }
      told.add(key)
      found.push(warm)
    }
  }

  found.sorted_by(warm => warm.at).map(warm => Event.broken(warm))
}

// Returns an event if the option at this position no longer has the outlook that it had.
pub fn outlook_change(shipment: Shipment, option: Int, before: Outlook) -> Event? {
  require 0 <= option < shipment.rules.size

  claim if result is some(event) { event is :forecast(_) and event.is_sound(shipment) }

  outlook = shipment.outlook(option)
  if outlook == before { return none }
  :forecast(Forecast { option: shipment.rules[option].option, outlook })
}
