// Sends generated voyages through the library and through the model, and compares the two.

import ./coldhold { Tracker, Update }
import ./daemon { Journal, take_due }
import ./events { Event, Forecast }
import ./generators {
  Call, Next, Plan, Push, Round, Second, Voyage, every_pair, long_voyage, short_voyage,
}
import ./helpers { hold_news }
import ./listener { Listener }
import ./model { Model }
import ./shipment { Reading }
import ./trial { Trial }

// Makes every call, and doesn't look at the answers.
fn sail(voyage: Voyage) -> Trial {
  var trial = Trial.new(voyage)
  _ = trial.play(voyage.calls())
  trial
}

fn expect_same_answers(voyage: Voyage, tracker: Tracker, truth: Model) {
  expect tracker.shifts() == truth.shifts()
  for option in voyage.options {
    expect tracker.holds(option.id) == some(truth.holds(option))
    expect tracker.breaks(option.id) == some(truth.breaks(option))
    expect tracker.outlook(option.id) == some(truth.outlook(option))
    expect tracker.gaps(option.id, voyage.now) == some(truth.gaps(option, voyage.now))
  }
}

fn check_answers(voyage: Voyage) {
  var trial = Trial.new(voyage)
  for round in voyage.rounds {
    _ = trial.play(round.calls())
    expect_same_answers(voyage, trial.tracker, trial.truth)
  }
}

test "the answers are the model's, after every batch" (plan: Plan, pushes: List<(Push, Next)>) {
  check_answers(short_voyage(plan, pushes))
}

test "the gaps at any time are those of the readings up to then" (
  plan: Plan,
  pushes: List<(Push, Next)>,
  now: Second,
) {
  voyage = short_voyage(plan, pushes)
  var trial = sail(voyage)
  trial.truth.readings.retain(reading => reading.at <= now)
  for option in voyage.options {
    expect trial.tracker.gaps(option.id, now) == some(trial.truth.gaps(option, now))
  }
}

// The entries keep their own order, since each may depend on the last. So each one comes among
// different readings and closings.
fn check_backward(voyage: Voyage) {
  var trial = Trial.new(voyage)
  for i, round in voyage.rounds.reversed() {
    entries = voyage.rounds[i].entries
    singly = (round.batch.reversed() + round.batch).map(reading => Call.add([reading]))
    _ = trial.play(entries + entries + round.closings() + singly)
  }

  expect_same_answers(voyage, trial.tracker, trial.truth)
}

test "the answers are the same if it all comes backward, singly and twice" (
  plan: Plan,
  pushes: List<(Push, Next)>,
) {
  check_backward(short_voyage(plan, pushes))
}

test "a long voyage has the model's answers, in either order" (plan: Plan, seed: u64) {
  voyage = long_voyage(plan, seed)
  check_answers(voyage)
  check_backward(voyage)
}

fn check_events(voyage: Voyage) {
  var trial = Trial.new(voyage), listener = Listener.new(voyage.options, trial.truth)
  for round in voyage.rounds {
    for call in round.calls() {
      events = trial.make(call).events
      listener.hear_all(events, trial.truth, call)
    }

    listener.expect_up_to_date(trial.truth)

    // Repeating what's on record gives no events.
    expect trial.tracker.add(trial.truth.readings).events == []
    for each in trial.truth.handovers {
      expect trial.tracker.hand_over(each.old_probe, each.new_probe, each.at) == []
    }
  }
}

test "the events alone keep a caller up to date" (plan: Plan, pushes: List<(Push, Next)>) {
  check_events(short_voyage(plan, pushes))
}

test "a long voyage's events keep a caller up to date" (plan: Plan, seed: u64) {
  check_events(long_voyage(plan, seed))
}

// Sends one tracker everything, and another just the readings that should be accepted.
fn check_refusals(voyage: Voyage) {
  var trial = Trial.new(voyage), spared = Trial.new(voyage)
  for call in voyage.calls() {
    update = trial.make(call)
    if call is :add(batch) {
      good = batch.filter(each => each.at >= voyage.starts_at and each.temperature > -40_000)
      expect update.refused.size == batch.size - good.size
      expect spared.make(:add(good)) == Update { events: update.events, refused: [] }
    } else {
      expect spared.make(call) == update
    }
  }
}

test "refused readings change none of the events" (
  plan: Plan,
  pushes: List<(Push, Next)>,
  seed: u64,
) {
  check_refusals(short_voyage(plan, pushes))
  check_refusals(long_voyage(plan, seed))
}

test "a new handover that's then cancelled leaves every answer as it was" (
  plan: Plan,
  pushes: List<(Push, Next)>,
  at: Second,
) {
  voyage = short_voyage(plan, pushes)
  var Trial { tracker, truth } = sail(voyage)
  for handover in every_pair(voyage.probes.map(probe => probe.id), at) {
    if truth.handovers.has(handover) { continue }
    _ = tracker.hand_over(handover.old_probe, handover.new_probe, at) catch _ { continue }
    _ = tracker.cancel_handover(handover.old_probe, handover.new_probe, at)
    expect_same_answers(voyage, tracker, truth)
  }
}

// Sends a new tracker what README.md says to send after a restart.
fn check_restart(voyage: Voyage) {
  truth = sail(voyage).truth
  var restarted = Tracker.new(voyage.starts_at, voyage.probes, voyage.options)
  journal = Journal {
    batches: voyage.rounds.map(round => round.batch),
    closings: truth.closings,
    handovers: truth.handovers,
  }

  // Each hold is announced once, just as it stands at the end, and there's no other news of holds.
  holds = voyage.options.flat_map(option => truth.holds(option))
  expect hold_news(journal.restart(edit restarted)) == holds.map(hold => Event.completed(hold))
  expect_same_answers(voyage, restarted, truth)
}

test "a restart gives the same answers, and announces only the holds that outlast it" (
  plan: Plan,
  pushes: List<(Push, Next)>,
  seed: u64,
) {
  check_restart(short_voyage(plan, pushes))
  check_restart(long_voyage(plan, seed))
}

// The daemon's clock goes up by `tick` after each round, whatever the readings' times are. Only the
// readings are held back, since a closing that comes too soon never changes a hold.
fn check_clock(voyage: Voyage, tick: Int) {
  var trial = Trial.new(voyage), waiting = List<Reading>()
  for i, round in voyage.rounds {
    clock = i * tick
    waiting += round.batch
    for event in trial.play(Round { ..round, batch: take_due(edit waiting, clock) }.calls()) {
      if event is :completed(hold) | :merged(hold) { expect hold.end <= clock }
      if event is :forecast(Forecast { outlook: :met(at), .. }) { expect at <= clock }
    }
  }

  // Waiting loses nothing, so the answers are those of a voyage in which nothing was held back.
  _ = trial.make(:add(take_due(edit waiting, voyage.now)))
  expect_same_answers(voyage, trial.tracker, sail(voyage).truth)
}

test "no hold is announced that runs past the daemon's own clock" (
  plan: Plan,
  pushes: List<(Push, Next)>,
  seed: u64,
  tick: Second,
) {
  check_clock(short_voyage(plan, pushes), tick)
  check_clock(long_voyage(plan, seed), tick)
}
