// Sends generated voyages through the library and through the model, and compares the two.

import random

import ./coldhold { Tracker, Update }
import ./daemon { Journal, take_due }
import ./events { Event, Forecast, Withdrawal }
import ./helpers { hold_news }
import ./model { Model }
import ./plan { Option, Probe }
import ./roster { Handover }
import ./shipment { Hold, Outlook, Reading }

// What someone types in.
type Entry = record(Handover) | cancel(Handover)

data Call { batch: List<Reading>, closing: (Int, Int)? = none, entries: List<Entry> = [] }

// A plan, and the calls that the daemon makes. No reading, closing or handover is later than `now`.
data Voyage {
  starts_at: Int,
  probes: List<Probe>,
  options: List<Option>,
  calls: List<Call>,
  now: Int,
}

fn Voyage.begin(self) -> (Tracker, Model) {
  horizon = @now + 1 + (@options.map(option => option.duration).max() else panic("no options"))
  (
    Tracker.new(@starts_at, @probes, @options),
    Model { starts_at: @starts_at, probes: @probes, horizon },
  )
}

// Gives a handover to both, and returns its events. They have to agree on whether it's refused.
fn hand_over(edit tracker: Tracker, edit truth: Model, handover: Handover) -> List<Event> {
  refusal = truth.hand_over(handover)
  events = tracker.hand_over(handover.old_probe, handover.new_probe, handover.at) catch reason {
    expect refusal == some(reason)
    return []
  }

  expect refusal is none
  events
}

// The same for a cancellation.
fn cancel(edit tracker: Tracker, edit truth: Model, handover: Handover) -> List<Event> {
  Handover { old_probe, new_probe, at } = handover
  refusal = truth.cancel(handover)
  events = tracker.cancel_handover(old_probe, new_probe, at) catch reason {
    expect refusal == some(reason)
    return []
  }

  expect refusal is none
  events
}

fn enter(edit tracker: Tracker, edit truth: Model, entry: Entry) -> List<Event> {
  match entry {
    :record(handover) => hand_over(edit tracker, edit truth, handover)
    :cancel(handover) => cancel(edit tracker, edit truth, handover)
  }
}

type Start = Int where 0 <= it <= 4
type Offset = i32 where -1 <= it <= 1
type Limit = i32 where 1 <= it <= 2
type Second = Int where 0 <= it <= 30
type Spacing = Int where 1 <= it <= 4
type Degrees = i32 where 0 <= it <= 4

// These lie on both sides of the coldest reading that's believed.
const frosts: [i32; 5] = [-39_999, -40_000, -40_001, -127_000, -273_150]

type Frost = Int where 0 <= it < frosts.size
type Length = Int where 1 <= it <= 12

// A position among a plan's probes, which wraps around.
type Slot = Int where 0 <= it <= 3

data Fitting { offset: Offset, is_required: Bool }
data Terms { limit: Limit, duration: Length, max_gap: Spacing } where max_gap <= duration

type Fittings = List<Fitting> where 1 <= it.size <= 4
type AllTerms = List<Terms> where 1 <= it.size <= 3

// The probe at `anchor` is always required, since a plan needs one that is.
data Plan { starts_at: Start, fittings: Fittings, anchor: Slot, terms: AllTerms }

// Single readings seldom add up to a hold, so most of a voyage is made of cold stretches.
type Push =
  | one(Slot, Second, Degrees)
  | frost(Slot, Second, Frost)
  | cold(Slot, Second, Second, Spacing)
  | all_cold(Second, Second, Spacing)
  | spares_cold(Second, Second, Spacing)

// What follows a push: more of the same batch, the batch's end, or its end and then a closing, a
// handover or a cancellation. Few handovers between any two probes are accepted, so `relieve` tries
// every pair. `cancel` and `redo` do so too, at one of the last few times that were tried.
type Next =
  | more
  | send
  | close(Slot, Second)
  | hand_over(Slot, Slot, Second)
  | relieve(Slot, Second)
  | cancel(Slot)
  | redo(Slot)

// The ids run downward and past zero, so that one can't stand in for a position.
fn Plan.probes(self) -> List<Probe> {
  List.filled_by(@fittings.size, i => Probe {
    id: 2 - i,
    offset: @fittings[i].offset,
    is_required: @fittings[i].is_required or i == @anchor % @fittings.size,
  })
}

fn Plan.options(self) -> List<Option> {
  List.filled_by(@terms.size, i => Option {
    id: 1 - i,
    limit: @terms[i].limit,
    duration: @terms[i].duration,
    max_gap: @terms[i].max_gap,
  })
}

fn stretch(probe: Int, a: Int, b: Int, spacing: Int) -> List<Reading> {
  List.filled_by((a - b).abs() / spacing + 1, i => Reading {
    probe,
    at: min(a, b) + i * spacing,
    temperature: 0,
  })
}

fn every_pair(ids: [Int], at: Int) -> List<Handover> {
  ids.flat_map(old_probe => ids.map(new_probe => Handover { old_probe, new_probe, at }))
}

fn record_all(ids: [Int], at: Int) -> List<Entry> {
  every_pair(ids, at).map(handover => Entry.record(handover))
}

fn cancel_all(ids: [Int], at: Int) -> List<Entry> {
  every_pair(ids, at).map(handover => Entry.cancel(handover))
}

fn short_voyage(plan: Plan, pushes: [(Push, Next)]) -> Voyage {
  probes = plan.probes()
  ids = List.filled_by(4, slot => probes[slot % probes.size].id)
  required = probes.filter(probe => probe.is_required)
  spares = probes.filter(probe => not probe.is_required)

  var calls = List<Call>(), batch = List<Reading>()
  var times: List<Int> = [plan.starts_at]  // The one that was tried last comes first.
  for (push, next) in pushes {
    batch += match push {
      :one(slot, at, temperature) => [Reading { probe: ids[slot], at, temperature }]
      :frost(slot, at, frost) => [Reading { probe: ids[slot], at, temperature: frosts[frost] }]
      :cold(slot, a, b, spacing) => stretch(ids[slot], a, b, spacing)
      :all_cold(a, b, spacing) => required.flat_map(probe => stretch(probe.id, a, b, spacing))
      :spares_cold(a, b, spacing) => spares.flat_map(probe => stretch(probe.id, a, b, spacing))
    }

    match next {
      :more => {}
      :send => calls.push(Call { batch: batch.take() })
      :close(slot, through) =>
        calls.push(Call { batch: batch.take(), closing: (ids[slot], through) })
      :hand_over(from, to, at) => {
        handover = Handover { old_probe: ids[from], new_probe: ids[to], at }
        calls.push(Call { batch: batch.take(), entries: [:record(handover)] })
        times.insert(0, at)
      }
      :relieve(first, at) => {
        entries = record_all(ids[first..] + ids[..first], at)
        calls.push(Call { batch: batch.take(), entries })
        times.insert(0, at)
      }
      :cancel(back) =>
        calls.push(Call { batch: batch.take(), entries: cancel_all(ids, times[back % times.size]) })
      :redo(back) =>
        calls.push(Call { batch: batch.take(), entries: record_all(ids, times[back % times.size]) })
    }
  }

  calls.push(Call { batch })
  Voyage { starts_at: plan.starts_at, probes, options: plan.options(), calls, now: 31 }
}

// A voyage that's long enough for many holds and gaps at once. Most readings are cold and on time,
// and the rest are warm, lost, far below freezing or sent in a later batch. In most voyages, probes
// also hand over, at times before or after those of the batch, and some of that is cancelled.
fn long_voyage(plan: Plan, seed: u64) -> Voyage {
  (now, batches) = (300, 6)
  probes = plan.probes()
  var rng = random.new(seed), calls = List.filled(batches, Call { batch: [] })
  for probe in probes {
    for at in 0..=now {
      due = at * batches / (now + 1)
      if rng.chance(0.05) {
        frost = frosts[rng.below(frosts.size)]
        calls[due].batch.push(Reading { probe: probe.id, at, temperature: frost })
      }

      if rng.chance(0.2) { continue }
      is_warm = rng.chance(0.02)
      is_late = rng.chance(if is_warm { 0.7 } else { 0.1 })
      temperature = i32(if is_warm { rng.between(1, 4) } else { 0 })
      sent = if is_late { rng.between(due, batches - 1) } else { due }
      calls[sent].batch.push(Reading { probe: probe.id, at, temperature })
    }
  }

  for edit call in calls {
    rng.shuffle(edit call.batch)
    if rng.chance(0.5) {
      call.closing = (probes[rng.below(probes.size)].id, rng.below(now))
    }
  }

  var ids = probes.map(probe => probe.id)
  times = List.filled_by(rng.below(4) * 3, _ => rng.below(now)).sorted()
  turns = List.filled_by(times.size, _ => rng.below(batches)).sorted()
  for i, at in times {
    rng.shuffle(edit ids)
    calls[turns[i]].entries += record_all(ids, at)
    if rng.chance(0.4) {
      calls[rng.between(turns[i], batches - 1)].entries += cancel_all(ids, at)
    }
  }

  Voyage { starts_at: plan.starts_at, probes, options: plan.options(), calls, now }
}

fn Voyage.expect_same_answers(self, tracker: Tracker, truth: Model) {
  expect tracker.shifts() == truth.shifts()
  for option in @options {
    expect tracker.holds(option.id) == some(truth.holds(option))
    expect tracker.breaks(option.id) == some(truth.breaks(option))
    expect tracker.outlook(option.id) == some(truth.outlook(option))
    expect tracker.gaps(option.id, @now) == some(truth.gaps(option, @now))
  }
}

fn Voyage.check_answers(self) {
  var (tracker, truth) = @begin()
  for call in @calls {
    _ = tracker.add(call.batch)
    truth.add(call.batch)
    if call.closing is some((probe, through)) {
      _ = tracker.close_gaps(probe, through)
      truth.closings.push((probe, through))
    }

    for entry in call.entries { _ = enter(edit tracker, edit truth, entry) }
    @expect_same_answers(tracker, truth)
  }
}

test "the answers are the model's, after every batch" (plan: Plan, pushes: List<(Push, Next)>) {
  short_voyage(plan, pushes).check_answers()
}

test "the gaps at any time are those of the readings up to then" (
  plan: Plan,
  pushes: List<(Push, Next)>,
  now: Second,
) {
  voyage = short_voyage(plan, pushes)
  var (tracker, truth) = voyage.begin()
  for call in voyage.calls {
    _ = tracker.add(call.batch)
    truth.add(call.batch.filter(reading => reading.at <= now))
    if call.closing is some((probe, through)) {
      _ = tracker.close_gaps(probe, through)
      truth.closings.push((probe, through))
    }

    for entry in call.entries { _ = enter(edit tracker, edit truth, entry) }
  }

  for option in voyage.options {
    expect tracker.gaps(option.id, now) == some(truth.gaps(option, now))
  }
}

// The entries keep their own order, so each one comes among different readings and closings.
fn Voyage.check_backward(self) {
  var (tracker, truth) = @begin()
  for i, call in @calls.reversed() {
    for entry in @calls[i].entries + @calls[i].entries {
      _ = enter(edit tracker, edit truth, entry)
    }

    truth.add(call.batch)
    if call.closing is some((probe, through)) {
      _ = tracker.close_gaps(probe, through)
      truth.closings.push((probe, through))
    }

    for reading in call.batch.reversed() + call.batch { _ = tracker.add([reading]) }
  }

  @expect_same_answers(tracker, truth)
}

test "the answers are the same if it all comes backward, singly and twice" (
  plan: Plan,
  pushes: List<(Push, Next)>,
) {
  short_voyage(plan, pushes).check_backward()
}

// What a caller knows if it only listens to events.
type Listener {
  starts: Set<(Int, Int)> = Set(),
  breaks: Set<(Int, Int, Int)> = Set(),
  outlooks: Map<Int, Outlook>,
}

fn position_of(id: Int, options: [Option]) -> Int {
  options.find_where(option => option.id == id) else panic("no such option")
}

// Where an event belongs among those of its call: by option, then by kind, and then by time.
fn place_of(event: Event, options: [Option]) -> (Int, Int, Int) {
  match event {
    :broken(warm) => (position_of(warm.option, options), 0, warm.at)
    :withdrawn(Withdrawal { hold, .. }) | :merged(hold) =>
      (position_of(hold.option, options), 1, hold.start)
    :completed(hold) => (position_of(hold.option, options), 2, hold.start)
    :forecast(forecast) => (position_of(forecast.option, options), 3, 0)
  }
}

// `entry` is the one that the call made, if any.
fn Listener.hear_all(
  edit self,
  events: [Event],
  truth: Model,
  options: [Option],
  entry: Entry? = none,
) {
  expect events.map(event => place_of(event, options)).is_sorted()
  for event in events { @hear(event, truth, options, entry) }
}

fn still_stands(hold: Hold, truth: Model, options: [Option]) -> Bool {
  option = options[position_of(hold.option, options)]
  truth.holds(option).any(each => each.start <= hold.start and hold.met_at <= each.end)
}

fn Listener.hear(edit self, event: Event, truth: Model, options: [Option], entry: Entry?) {
  match event {
    :completed(hold) => {
      expect not @starts.has((hold.option, hold.start))
      expect options.any(option => truth.holds(option).has(hold))
      @starts.add((hold.option, hold.start))
    }
    :withdrawn(withdrawal) => {
      expect not still_stands(withdrawal.hold, truth, options)
      option = options[position_of(withdrawal.hold.option, options)]
      match withdrawal.cause {
        :reading(warm) => {
          expect entry is none and truth.spoiler(option, withdrawal.hold) == some(warm)
        }
        :handover(named) => { expect entry == some(:record(named)) }
        :cancellation(named) => { expect entry == some(:cancel(named)) }
      }

      @forget(withdrawal.hold)
    }
    :merged(hold) => {
      expect still_stands(hold, truth, options)
      option = options[position_of(hold.option, options)]
      expect truth.holds(option).any(whole => whole.start < hold.start and hold.end <= whole.end)
      @forget(hold)
    }
    :broken(warm) => {
      expect not @breaks.has((warm.option, warm.probe, warm.at))
      expect options.any(option => truth.breaks(option).has(warm))
      @breaks.add((warm.option, warm.probe, warm.at))
    }
    :forecast(forecast) => {
      expect @outlooks[forecast.option] != forecast.outlook
      @outlooks[forecast.option] = forecast.outlook
    }
  }
}

fn Listener.forget(edit self, hold: Hold) {
  expect @starts.has((hold.option, hold.start))
  _ = @starts.swap_remove((hold.option, hold.start))
}

fn Voyage.check_events(self) {
  options = @options
  var (tracker, truth) = @begin()
  var listener = Listener {
    outlooks: Map.of(options, option => (option.id, truth.outlook(option))),
  }

  for call in @calls {
    truth.add(call.batch)
    listener.hear_all(tracker.add(call.batch).events, truth, options)
    if call.closing is some((probe, through)) {
      truth.closings.push((probe, through))
      listener.hear_all(tracker.close_gaps(probe, through), truth, options)
    }

    for entry in call.entries {
      events = enter(edit tracker, edit truth, entry)
      listener.hear_all(events, truth, options, entry)
    }

    for option in options { expect listener.outlooks[option.id] == truth.outlook(option) }
    holds = options.flat_map(option => truth.holds(option))
    expect listener.starts == Set.of(holds.map(hold => (hold.option, Int(hold.start))))
    for warm in options.flat_map(option => truth.breaks(option)) {
      expect listener.breaks.has((warm.option, warm.probe, warm.at))
    }

    expect tracker.add(truth.readings).events == []
    for each in truth.handovers {
      expect tracker.hand_over(each.old_probe, each.new_probe, each.at) == []
    }
  }
}

test "the events alone keep a caller up to date" (plan: Plan, pushes: List<(Push, Next)>) {
  short_voyage(plan, pushes).check_events()
}

test "a long voyage has the model's answers, in either order" (plan: Plan, seed: u64) {
  voyage = long_voyage(plan, seed)
  voyage.check_answers()
  voyage.check_backward()
}

test "a long voyage's events keep a caller up to date" (plan: Plan, seed: u64) {
  long_voyage(plan, seed).check_events()
}

// Sends one tracker everything, and another just the readings that should be accepted.
fn Voyage.check_refusals(self) {
  var (tracker, truth) = @begin(), (spared, spared_truth) = @begin()
  for call in @calls {
    good = call.batch.filter(reading => reading.at >= @starts_at and reading.temperature > -40_000)
    update = tracker.add(call.batch)
    expect update.refused.size == call.batch.size - good.size
    expect spared.add(good) == Update { events: update.events, refused: [] }
    if call.closing is some((probe, through)) {
      expect tracker.close_gaps(probe, through) == spared.close_gaps(probe, through)
    }

    for entry in call.entries {
      expect enter(edit tracker, edit truth, entry) == enter(edit spared, edit spared_truth, entry)
    }
  }
}

test "refused readings change none of the events" (
  plan: Plan,
  pushes: List<(Push, Next)>,
  seed: u64,
) {
  short_voyage(plan, pushes).check_refusals()
  long_voyage(plan, seed).check_refusals()
}

// Makes every call, and doesn't look at the answers.
fn Voyage.sail(self) -> (Tracker, Model) {
  var (tracker, truth) = @begin()
  for call in @calls {
    _ = tracker.add(call.batch)
    truth.add(call.batch)
    if call.closing is some((probe, through)) {
      _ = tracker.close_gaps(probe, through)
      truth.closings.push((probe, through))
    }

    for entry in call.entries { _ = enter(edit tracker, edit truth, entry) }
  }

  (tracker, truth)
}

test "a new handover that's then cancelled leaves every answer as it was" (
  plan: Plan,
  pushes: List<(Push, Next)>,
  at: Second,
) {
  voyage = short_voyage(plan, pushes)
  var (tracker, truth) = voyage.sail()
  for handover in every_pair(voyage.probes.map(probe => probe.id), at) {
    if truth.handovers.has(handover) { continue }
    _ = tracker.hand_over(handover.old_probe, handover.new_probe, at) catch _ { continue }
    _ = tracker.cancel_handover(handover.old_probe, handover.new_probe, at)
    voyage.expect_same_answers(tracker, truth)
  }
}

// Sends a new tracker what README.md says to send after a restart.
fn Voyage.check_restart(self) {
  (_, truth) = @sail()
  var restarted = Tracker.new(@starts_at, @probes, @options)
  journal = Journal {
    batches: @calls.map(call => call.batch),
    closings: truth.closings,
    handovers: truth.handovers,
  }

  // Each hold is announced once, just as it stands at the end, and there's no other news of holds.
  holds = @options.flat_map(option => truth.holds(option))
  expect hold_news(journal.restart(edit restarted)) == holds.map(hold => Event.completed(hold))
  @expect_same_answers(restarted, truth)
}

test "a restart gives the same answers, and announces only the holds that outlast it" (
  plan: Plan,
  pushes: List<(Push, Next)>,
  seed: u64,
) {
  short_voyage(plan, pushes).check_restart()
  long_voyage(plan, seed).check_restart()
}

// The daemon's clock goes up by `tick` after each call, whatever the readings' times are.
fn Voyage.check_clock(self, tick: Int) {
  var (tracker, truth) = @begin(), waiting = List<Reading>()
  for i, call in @calls {
    clock = i * tick
    waiting += call.batch
    truth.add(call.batch)
    var events = tracker.add(take_due(edit waiting, clock)).events
    for entry in call.entries { events += enter(edit tracker, edit truth, entry) }
    for event in events {
      if event is :completed(hold) | :merged(hold) { expect hold.end <= clock }
      if event is :forecast(Forecast { outlook: :met(at), .. }) { expect at <= clock }
    }
  }

  // Waiting loses nothing.
  _ = tracker.add(take_due(edit waiting, @now))
  @expect_same_answers(tracker, truth)
}

test "no hold is announced that runs past the daemon's own clock" (
  plan: Plan,
  pushes: List<(Push, Next)>,
  seed: u64,
  tick: Second,
) {
  short_voyage(plan, pushes).check_clock(tick)
  long_voyage(plan, seed).check_clock(tick)
}
