// Sends generated voyages through the library and through the model, and compares the two.

import ./coldhold { Tracker }
import ./events { Event, Withdrawal }
import ./model { Model }
import ./plan { Option, Probe }
import ./shipment { Hold, Outlook, Reading }

const starts_at = 2
const now = 31

const probes: [Probe; 3] = [
  Probe { id: 1, offset: 0, is_required: true },
  Probe { id: 2, offset: 1, is_required: true },
  Probe { id: 3, offset: -1, is_required: false },
]

type ProbeId = Int where 1 <= it <= 3
type Second = Int where 0 <= it <= 30
type Spacing = Int where 1 <= it <= 4
type Degrees = i32 where 0 <= it <= 4
type Length = Int where 1 <= it <= 12

data Terms { duration: Length, max_gap: Spacing }

// Single readings seldom add up to a hold, so most of a voyage is made of cold stretches.
type Push =
  | one(ProbeId, Second, Degrees)
  | cold(ProbeId, Second, Second, Spacing)
  | all_cold(Second, Second, Spacing)

fn options_for(strict: Terms, lenient: Terms) -> List<Option> {
  [
    Option { id: 10, limit: 1, duration: strict.duration, max_gap: strict.max_gap },
    Option { id: 20, limit: 2, duration: lenient.duration, max_gap: lenient.max_gap },
  ]
}

fn stretch(probe: Int, a: Int, b: Int, spacing: Int) -> List<Reading> {
  List.filled_by((a - b).abs() / spacing + 1, i => Reading {
    probe,
    at: min(a, b) + i * spacing,
    temperature: 0,
  })
}

fn readings_of(push: Push) -> List<Reading> {
  match push {
    :one(probe, at, temperature) => [Reading { probe, at, temperature }]
    :cold(probe, a, b, spacing) => stretch(probe, a, b, spacing)
    :all_cold(a, b, spacing) => stretch(1, a, b, spacing) + stretch(2, a, b, spacing)
  }
}

// What follows a push: more of the same batch, the batch's end, or its end and then a closing.
type Next = more | send | close(ProbeId, Second)

data Call { batch: List<Reading>, closing: (Int, Int)? = none }

fn calls_of(pushes: [(Push, Next)]) -> List<Call> {
  var calls = List<Call>(), batch = List<Reading>()
  for (push, next) in pushes {
    batch += readings_of(push)
    match next {
      :more => {}
      :send => calls.push(Call { batch: batch.take() })
      :close(probe, through) => calls.push(Call { batch: batch.take(), closing: (probe, through) })
    }
  }

  calls.push(Call { batch })
  calls
}

fn expect_same_answers(tracker: Tracker, truth: Model, options: [Option]) {
  for option in options {
    expect tracker.holds(option.id) == some(truth.holds(option))
    expect tracker.breaks(option.id) == some(truth.breaks(option))
    expect tracker.outlook(option.id) == some(truth.outlook(option))
    expect tracker.gaps(option.id, now) == some(truth.gaps(option, now))
  }
}

test "the answers are the model's, after every batch" (
  strict: Terms,
  lenient: Terms,
  pushes: List<(Push, Next)>,
) {
  options = options_for(strict, lenient)
  var tracker = Tracker.new(starts_at, probes, options), truth = Model { starts_at, probes }
  for call in calls_of(pushes) {
    _ = tracker.add(call.batch)
    truth.add(call.batch)
    if call.closing is some((probe, through)) {
      _ = tracker.close_gaps(probe, through)
      truth.closings.push((probe, through))
    }

    expect_same_answers(tracker, truth, options)
  }
}

test "the answers are the same if it all comes backward, singly and twice" (
  strict: Terms,
  lenient: Terms,
  pushes: List<(Push, Next)>,
) {
  options = options_for(strict, lenient)
  var tracker = Tracker.new(starts_at, probes, options), truth = Model { starts_at, probes }
  for call in calls_of(pushes).reversed() {
    truth.add(call.batch)
    if call.closing is some((probe, through)) {
      _ = tracker.close_gaps(probe, through)
      truth.closings.push((probe, through))
    }

    for reading in call.batch.reversed() + call.batch { _ = tracker.add([reading]) }
  }

  expect_same_answers(tracker, truth, options)
}

// What a caller knows if it only listens to events.
type Listener {
  starts: Set<(Int, Int)> = Set(),
  breaks: Set<(Int, Int, Int)> = Set(),
  outlooks: Map<Int, Outlook>,
}

fn position_of(id: Int, options: [Option]) -> Int {
  options.find_where(option => option.id == id) else panic("no such option")
}

// Where an event belongs among those of its call: by option, then by kind, and then by time.
fn place_of(event: Event, options: [Option]) -> (Int, Int, Int) {
  match event {
    :broken(warm) => (position_of(warm.option, options), 0, warm.at)
    :withdrawn(Withdrawal { hold, .. }) | :merged(hold) =>
      (position_of(hold.option, options), 1, hold.start)
    :completed(hold) => (position_of(hold.option, options), 2, hold.start)
    :forecast(forecast) => (position_of(forecast.option, options), 3, 0)
  }
}

fn Listener.hear_all(edit self, events: [Event], truth: Model, options: [Option]) {
  expect events.map(event => place_of(event, options)).is_sorted()
  for event in events { @hear(event, truth, options) }
}

fn still_stands(hold: Hold, truth: Model, options: [Option]) -> Bool {
  option = options[position_of(hold.option, options)]
  truth.holds(option).any(each => each.start <= hold.start and hold.met_at <= each.end)
}

fn Listener.hear(edit self, event: Event, truth: Model, options: [Option]) {
  match event {
    :completed(hold) => {
      expect not @starts.has((hold.option, hold.start))
      expect options.any(option => truth.holds(option).has(hold))
      @starts.add((hold.option, hold.start))
    }
    :withdrawn(withdrawal) => {
      expect not still_stands(withdrawal.hold, truth, options)
      option = options[position_of(withdrawal.hold.option, options)]
      expect truth.spoiler(option, withdrawal.hold) == some(withdrawal.reading)
      @forget(withdrawal.hold)
    }
    :merged(hold) => {
      expect still_stands(hold, truth, options)
      @forget(hold)
    }
    :broken(warm) => {
      expect not @breaks.has((warm.option, warm.probe, warm.at))
      expect options.any(option => truth.breaks(option).has(warm))
      @breaks.add((warm.option, warm.probe, warm.at))
    }
    :forecast(forecast) => {
      expect @outlooks[forecast.option] != forecast.outlook
      @outlooks[forecast.option] = forecast.outlook
    }
  }
}

fn Listener.forget(edit self, hold: Hold) {
  expect @starts.has((hold.option, hold.start))
  _ = @starts.swap_remove((hold.option, hold.start))
}

test "the events alone keep a caller up to date" (
  strict: Terms,
  lenient: Terms,
  pushes: List<(Push, Next)>,
) {
  options = options_for(strict, lenient)
  var tracker = Tracker.new(starts_at, probes, options), truth = Model { starts_at, probes }
  var listener = Listener {
    outlooks: Map.of(options, option => (option.id, truth.outlook(option))),
  }

  for call in calls_of(pushes) {
    truth.add(call.batch)
    listener.hear_all(tracker.add(call.batch).events, truth, options)
    if call.closing is some((probe, through)) {
      truth.closings.push((probe, through))
      listener.hear_all(tracker.close_gaps(probe, through), truth, options)
    }

    for option in options { expect listener.outlooks[option.id] == truth.outlook(option) }
    holds = options.flat_map(option => truth.holds(option))
    expect listener.starts == Set.of(holds.map(hold => (hold.option, Int(hold.start))))
    for warm in options.flat_map(option => truth.breaks(option)) {
      expect listener.breaks.has((warm.option, warm.probe, warm.at))
    }

    expect tracker.add(truth.readings).events == []
  }
}
