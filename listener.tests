// A caller that only listens to events, and checks each against the model.

import ./events { Event, Withdrawal }
import ./generators { Call }
import ./helpers { option_of }
import ./model { Model }
import ./plan { Option }
import ./shipment { Hold, Outlook }
import ./units { OptionId, ProbeId }

// What it has been told: the holds by option and start, the breaks by option, probe and time, and
// each option's outlook.
pub type Listener {
  options: List<Option>,
  starts: Set<(OptionId, Int)> = Set(),
  breaks: Set<(OptionId, ProbeId, Int)> = Set(),
  outlooks: Map<OptionId, Outlook>,
}

pub fn Listener.new(options: [Option], truth: Model) -> Listener {
  Listener { options, outlooks: Map.of(options, option => (option.id, truth.outlook(option))) }
}

fn Listener.position_of(self, event: Event) -> Int {
  @options.find_where(option => option.id == option_of(event)) else panic("no such option")
}

// Where an event belongs among those of its call: by option, then by kind, and then by time.
fn Listener.place_of(self, event: Event) -> (Int, Int, Int) {
  position = @position_of(event)
  match event {
    :broken(warm) => (position, 0, warm.at)
    :withdrawn(Withdrawal { hold, .. }) | :merged(hold) => (position, 1, hold.start)
    :completed(hold) => (position, 2, hold.start)
    :forecast(_) => (position, 3, 0)
  }
}

// Hears a call's events, once the model has had that call too.
pub fn Listener.hear_all(edit self, events: [Event], truth: Model, call: Call) {
  expect events.map(event => @place_of(event)).is_sorted()
  for event in events { @hear(event, truth, call) }
}

fn still_stands(hold: Hold, truth: Model, option: Option) -> Bool {
  truth.holds(option).any(each => each.start <= hold.start and hold.met_at <= each.end)
}

fn Listener.hear(edit self, event: Event, truth: Model, call: Call) {
  option = @options[@position_of(event)]
  match event {
    :completed(hold) => {
      expect not @starts.has((hold.option, hold.start))
      expect truth.holds(option).has(hold)
      @starts.add((hold.option, hold.start))
    }
    :withdrawn(withdrawal) => {
      expect not still_stands(withdrawal.hold, truth, option)
      match withdrawal.cause {
        :reading(warm) => {
          expect call is :add(_) and truth.spoiler(option, withdrawal.hold) == some(warm)
        }
        :handover(named) => { expect call == :record(named) }
        :cancellation(named) => { expect call == :cancel(named) }
      }

      @forget(withdrawal.hold)
    }
    :merged(hold) => {
      expect still_stands(hold, truth, option)
      expect truth.holds(option).any(whole => whole.start < hold.start and hold.end <= whole.end)
      @forget(hold)
    }
    :broken(warm) => {
      expect not @breaks.has((warm.option, warm.probe, warm.at))
      expect truth.breaks(option).has(warm)
      @breaks.add((warm.option, warm.probe, warm.at))
    }
    :forecast(forecast) => {
      expect @outlooks[forecast.option] != forecast.outlook
      @outlooks[forecast.option] = forecast.outlook
    }
  }
}

fn Listener.forget(edit self, hold: Hold) {
  expect @starts.has((hold.option, hold.start))
  _ = @starts.swap_remove((hold.option, hold.start))
}

// It knows every outlook, hold and break that the model does, and no hold that the model doesn't.
pub fn Listener.expect_up_to_date(self, truth: Model) {
  for option in @options { expect @outlooks[option.id] == truth.outlook(option) }
  holds = @options.flat_map(option => truth.holds(option))
  expect @starts == Set.of(holds.map(hold => (hold.option, Int(hold.start))))
  for warm in @options.flat_map(option => truth.breaks(option)) {
    expect @breaks.has((warm.option, warm.probe, warm.at))
  }
}
