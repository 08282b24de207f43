// Sends generated voyages through the library and through the model, and compares the two.

import ./coldhold { Tracker, Update }
import ./daemon { Journal, take_due }
import ./events { Event, Forecast }
import ./generators {
  Entry, Next, Plan, Push, Second, Voyage, every_pair, long_voyage, short_voyage,
}
import ./helpers { hold_news }
import ./listener { Listener }
import ./model { Model }
import ./roster { Handover }
import ./shipment { Reading }

fn Voyage.begin(self) -> (Tracker, Model) {
  horizon = @now + 1 + (@options.map(option => option.duration).max() else panic("no options"))
  (
    Tracker.new(@starts_at, @probes, @options),
    Model { starts_at: @starts_at, probes: @probes, horizon },
  )
}

// Gives a handover to both, and returns its events. They have to agree on whether it's refused.
fn hand_over(edit tracker: Tracker, edit truth: Model, handover: Handover) -> List<Event> {
  refusal = truth.hand_over(handover)
  events = tracker.hand_over(handover.old_probe, handover.new_probe, handover.at) catch reason {
    expect refusal == some(reason)
    return []
  }

  expect refusal is none
  events
}

// The same for a cancellation.
fn cancel(edit tracker: Tracker, edit truth: Model, handover: Handover) -> List<Event> {
  Handover { old_probe, new_probe, at } = handover
  refusal = truth.cancel(handover)
  events = tracker.cancel_handover(old_probe, new_probe, at) catch reason {
    expect refusal == some(reason)
    return []
  }

  expect refusal is none
  events
}

fn enter(edit tracker: Tracker, edit truth: Model, entry: Entry) -> List<Event> {
  match entry {
    :record(handover) => hand_over(edit tracker, edit truth, handover)
    :cancel(handover) => cancel(edit tracker, edit truth, handover)
  }
}

fn Voyage.expect_same_answers(self, tracker: Tracker, truth: Model) {
  expect tracker.shifts() == truth.shifts()
  for option in @options {
    expect tracker.holds(option.id) == some(truth.holds(option))
    expect tracker.breaks(option.id) == some(truth.breaks(option))
    expect tracker.outlook(option.id) == some(truth.outlook(option))
    expect tracker.gaps(option.id, @now) == some(truth.gaps(option, @now))
  }
}

fn Voyage.check_answers(self) {
  var (tracker, truth) = @begin()
  for call in @calls {
    _ = tracker.add(call.batch)
    truth.add(call.batch)
    if call.closing is some((probe, through)) {
      _ = tracker.close_gaps(probe, through)
      truth.closings.push((probe, through))
    }

    for entry in call.entries { _ = enter(edit tracker, edit truth, entry) }
    @expect_same_answers(tracker, truth)
  }
}

test "the answers are the model's, after every batch" (plan: Plan, pushes: List<(Push, Next)>) {
  short_voyage(plan, pushes).check_answers()
}

test "the gaps at any time are those of the readings up to then" (
  plan: Plan,
  pushes: List<(Push, Next)>,
  now: Second,
) {
  voyage = short_voyage(plan, pushes)
  var (tracker, truth) = voyage.begin()
  for call in voyage.calls {
    _ = tracker.add(call.batch)
    truth.add(call.batch.filter(reading => reading.at <= now))
    if call.closing is some((probe, through)) {
      _ = tracker.close_gaps(probe, through)
      truth.closings.push((probe, through))
    }

    for entry in call.entries { _ = enter(edit tracker, edit truth, entry) }
  }

  for option in voyage.options {
    expect tracker.gaps(option.id, now) == some(truth.gaps(option, now))
  }
}

// The entries keep their own order, so each one comes among different readings and closings.
fn Voyage.check_backward(self) {
  var (tracker, truth) = @begin()
  for i, call in @calls.reversed() {
    for entry in @calls[i].entries + @calls[i].entries {
      _ = enter(edit tracker, edit truth, entry)
    }

    truth.add(call.batch)
    if call.closing is some((probe, through)) {
      _ = tracker.close_gaps(probe, through)
      truth.closings.push((probe, through))
    }

    for reading in call.batch.reversed() + call.batch { _ = tracker.add([reading]) }
  }

  @expect_same_answers(tracker, truth)
}

test "the answers are the same if it all comes backward, singly and twice" (
  plan: Plan,
  pushes: List<(Push, Next)>,
) {
  short_voyage(plan, pushes).check_backward()
}

fn Voyage.check_events(self) {
  var (tracker, truth) = @begin()
  var listener = Listener.new(@options, truth)

  for call in @calls {
    truth.add(call.batch)
    listener.hear_all(tracker.add(call.batch).events, truth)
    if call.closing is some((probe, through)) {
      truth.closings.push((probe, through))
      listener.hear_all(tracker.close_gaps(probe, through), truth)
    }

    for entry in call.entries {
      events = enter(edit tracker, edit truth, entry)
      listener.hear_all(events, truth, entry)
    }

    listener.expect_up_to_date(truth)
    expect tracker.add(truth.readings).events == []
    for each in truth.handovers {
      expect tracker.hand_over(each.old_probe, each.new_probe, each.at) == []
    }
  }
}

test "the events alone keep a caller up to date" (plan: Plan, pushes: List<(Push, Next)>) {
  short_voyage(plan, pushes).check_events()
}

test "a long voyage has the model's answers, in either order" (plan: Plan, seed: u64) {
  voyage = long_voyage(plan, seed)
  voyage.check_answers()
  voyage.check_backward()
}

test "a long voyage's events keep a caller up to date" (plan: Plan, seed: u64) {
  long_voyage(plan, seed).check_events()
}

// Sends one tracker everything, and another just the readings that should be accepted.
fn Voyage.check_refusals(self) {
  var (tracker, truth) = @begin(), (spared, spared_truth) = @begin()
  for call in @calls {
    good = call.batch.filter(reading => reading.at >= @starts_at and reading.temperature > -40_000)
    update = tracker.add(call.batch)
    expect update.refused.size == call.batch.size - good.size
    expect spared.add(good) == Update { events: update.events, refused: [] }
    if call.closing is some((probe, through)) {
      expect tracker.close_gaps(probe, through) == spared.close_gaps(probe, through)
    }

    for entry in call.entries {
      expect enter(edit tracker, edit truth, entry) == enter(edit spared, edit spared_truth, entry)
    }
  }
}

test "refused readings change none of the events" (
  plan: Plan,
  pushes: List<(Push, Next)>,
  seed: u64,
) {
  short_voyage(plan, pushes).check_refusals()
  long_voyage(plan, seed).check_refusals()
}

// Makes every call, and doesn't look at the answers.
fn Voyage.sail(self) -> (Tracker, Model) {
  var (tracker, truth) = @begin()
  for call in @calls {
    _ = tracker.add(call.batch)
    truth.add(call.batch)
    if call.closing is some((probe, through)) {
      _ = tracker.close_gaps(probe, through)
      truth.closings.push((probe, through))
    }

    for entry in call.entries { _ = enter(edit tracker, edit truth, entry) }
  }

  (tracker, truth)
}

test "a new handover that's then cancelled leaves every answer as it was" (
  plan: Plan,
  pushes: List<(Push, Next)>,
  at: Second,
) {
  voyage = short_voyage(plan, pushes)
  var (tracker, truth) = voyage.sail()
  for handover in every_pair(voyage.probes.map(probe => probe.id), at) {
    if truth.handovers.has(handover) { continue }
    _ = tracker.hand_over(handover.old_probe, handover.new_probe, at) catch _ { continue }
    _ = tracker.cancel_handover(handover.old_probe, handover.new_probe, at)
    voyage.expect_same_answers(tracker, truth)
  }
}

// Sends a new tracker what README.md says to send after a restart.
fn Voyage.check_restart(self) {
  (_, truth) = @sail()
  var restarted = Tracker.new(@starts_at, @probes, @options)
  journal = Journal {
    batches: @calls.map(call => call.batch),
    closings: truth.closings,
    handovers: truth.handovers,
  }

  // Each hold is announced once, just as it stands at the end, and there's no other news of holds.
  holds = @options.flat_map(option => truth.holds(option))
  expect hold_news(journal.restart(edit restarted)) == holds.map(hold => Event.completed(hold))
  @expect_same_answers(restarted, truth)
}

test "a restart gives the same answers, and announces only the holds that outlast it" (
  plan: Plan,
  pushes: List<(Push, Next)>,
  seed: u64,
) {
  short_voyage(plan, pushes).check_restart()
  long_voyage(plan, seed).check_restart()
}

// The daemon's clock goes up by `tick` after each call, whatever the readings' times are.
fn Voyage.check_clock(self, tick: Int) {
  var (tracker, truth) = @begin(), waiting = List<Reading>()
  for i, call in @calls {
    clock = i * tick
    waiting += call.batch
    truth.add(call.batch)
    var events = tracker.add(take_due(edit waiting, clock)).events
    for entry in call.entries { events += enter(edit tracker, edit truth, entry) }
    for event in events {
      if event is :completed(hold) | :merged(hold) { expect hold.end <= clock }
      if event is :forecast(Forecast { outlook: :met(at), .. }) { expect at <= clock }
    }
  }

  // Waiting loses nothing.
  _ = tracker.add(take_due(edit waiting, @now))
  @expect_same_answers(tracker, truth)
}

test "no hold is announced that runs past the daemon's own clock" (
  plan: Plan,
  pushes: List<(Push, Next)>,
  seed: u64,
  tick: Second,
) {
  short_voyage(plan, pushes).check_clock(tick)
  long_voyage(plan, seed).check_clock(tick)
}
