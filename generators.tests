// Makes voyages from a test's generated inputs.

import random

import ./plan { Option, Probe }
import ./roster { Handover }
import ./shipment { Reading }
import ./units { OptionId, ProbeId }

// A call that changes a tracker.
pub type Call = add(List<Reading>) | close(ProbeId, Int) | record(Handover) | cancel(Handover)

// A batch, then perhaps a probe's closing, and then the handovers and cancellations that someone
// types in.
pub data Round { batch: List<Reading>, closing: (ProbeId, Int)? = none, entries: List<Call> = [] }

pub fn Round.closings(self) -> List<Call> {
  if @closing is some((probe, through)) { [:close(probe, through)] } else { [] }
}

pub fn Round.calls(self) -> List<Call> { [Call.add(@batch)] + @closings() + @entries }

// A plan, and what the daemon sends. No reading, closing or handover is later than `now`.
pub data Voyage {
  starts_at: Int,
  probes: List<Probe>,
  options: List<Option>,
  rounds: List<Round>,
  now: Int,
}

pub fn Voyage.calls(self) -> List<Call> { @rounds.flat_map(round => round.calls()) }

type Start = Int where 0 <= it <= 4
type Offset = i32 where -1 <= it <= 1
type Limit = i32 where 1 <= it <= 2
pub type Second = Int where 0 <= it <= 30
type Spacing = Int where 1 <= it <= 4
type Degrees = i32 where 0 <= it <= 4

// These lie on both sides of the coldest reading that's believed.
const frosts: [i32; 5] = [-39_999, -40_000, -40_001, -127_000, -273_150]

type Frost = Int where 0 <= it < frosts.size
type Length = Int where 1 <= it <= 12

// A position among a plan's probes, which wraps around.
type Slot = Int where 0 <= it <= 3

data Fitting { offset: Offset, is_required: Bool }
data Terms { limit: Limit, duration: Length, max_gap: Spacing } where max_gap <= duration

type Fittings = List<Fitting> where 1 <= it.size <= 4
type AllTerms = List<Terms> where 1 <= it.size <= 3

// The probe at `anchor` is always required, since a plan needs one that is.
pub data Plan { starts_at: Start, fittings: Fittings, anchor: Slot, terms: AllTerms }

// Single readings seldom add up to a hold, so most of a voyage is made of cold stretches.
pub type Push =
  | one(Slot, Second, Degrees)
  | frost(Slot, Second, Frost)
  | cold(Slot, Second, Second, Spacing)
  | all_cold(Second, Second, Spacing)
  | spares_cold(Second, Second, Spacing)

// What follows a push: more of the same batch, the batch's end, or its end and then a closing, a
// handover or a cancellation. Few handovers between any two probes are accepted, so `relieve` tries
// every pair. `cancel` and `redo` do so too, at one of the last few times that were tried.
pub type Next =
  | more
  | send
  | close(Slot, Second)
  | hand_over(Slot, Slot, Second)
  | relieve(Slot, Second)
  | cancel(Slot)
  | redo(Slot)

// The ids run downward and past zero, so that one can't stand in for a position.
fn Plan.probes(self) -> List<Probe> {
  List.filled_by(@fittings.size, i => Probe {
    id: ProbeId(2 - i),
    offset: @fittings[i].offset,
    is_required: @fittings[i].is_required or i == @anchor % @fittings.size,
  })
}

fn Plan.options(self) -> List<Option> {
  List.filled_by(@terms.size, i => Option {
    id: OptionId(1 - i),
    limit: @terms[i].limit,
    duration: @terms[i].duration,
    max_gap: @terms[i].max_gap,
  })
}

fn stretch(probe: ProbeId, a: Int, b: Int, spacing: Int) -> List<Reading> {
  List.filled_by((a - b).abs() / spacing + 1, i => Reading {
    probe,
    at: min(a, b) + i * spacing,
    temperature: 0,
  })
}

pub fn every_pair(ids: [ProbeId], at: Int) -> List<Handover> {
  ids.flat_map(old_probe => ids.map(new_probe => Handover { old_probe, new_probe, at }))
}

fn record_all(ids: [ProbeId], at: Int) -> List<Call> {
  every_pair(ids, at).map(handover => Call.record(handover))
}

fn cancel_all(ids: [ProbeId], at: Int) -> List<Call> {
  every_pair(ids, at).map(handover => Call.cancel(handover))
}

// A voyage of 30 seconds, in which a failure shrinks to a few calls.
pub fn short_voyage(plan: Plan, pushes: [(Push, Next)]) -> Voyage {
  probes = plan.probes()
  ids = List.filled_by(4, slot => probes[slot % probes.size].id)
  required = probes.filter(probe => probe.is_required)
  spares = probes.filter(probe => not probe.is_required)

  var rounds = List<Round>(), batch = List<Reading>()
  var times: List<Int> = [plan.starts_at]  // The one that was tried last comes first.
  for (push, next) in pushes {
    batch += match push {
      :one(slot, at, temperature) => [Reading { probe: ids[slot], at, temperature }]
      :frost(slot, at, frost) => [Reading { probe: ids[slot], at, temperature: frosts[frost] }]
      :cold(slot, a, b, spacing) => stretch(ids[slot], a, b, spacing)
      :all_cold(a, b, spacing) => required.flat_map(probe => stretch(probe.id, a, b, spacing))
      :spares_cold(a, b, spacing) => spares.flat_map(probe => stretch(probe.id, a, b, spacing))
    }

    match next {
      :more => {}
      :send => rounds.push(Round { batch: batch.take() })
      :close(slot, through) =>
        rounds.push(Round { batch: batch.take(), closing: (ids[slot], through) })
      :hand_over(from, to, at) => {
        handover = Handover { old_probe: ids[from], new_probe: ids[to], at }
        rounds.push(Round { batch: batch.take(), entries: [:record(handover)] })
        times.insert(0, at)
      }
      :relieve(first, at) => {
        entries = record_all(ids[first..] + ids[..first], at)
        rounds.push(Round { batch: batch.take(), entries })
        times.insert(0, at)
      }
      :cancel(back) => rounds.push(Round {
        batch: batch.take(),
        entries: cancel_all(ids, times[back % times.size]),
      })
      :redo(back) => rounds.push(Round {
        batch: batch.take(),
        entries: record_all(ids, times[back % times.size]),
      })
    }
  }

  rounds.push(Round { batch })
  Voyage { starts_at: plan.starts_at, probes, options: plan.options(), rounds, now: 31 }
}

// A voyage that's long enough for many holds and gaps at once. Most readings are cold and on time,
// and the rest are warm, lost, far below freezing or sent in a later batch. In most voyages, probes
// also hand over, at times before or after those of the batch, and some of that is cancelled.
pub fn long_voyage(plan: Plan, seed: u64) -> Voyage {
  (now, batches) = (300, 6)
  probes = plan.probes()
  var rng = random.new(seed), rounds = List.filled(batches, Round { batch: [] })
  for probe in probes {
    for at in 0..=now {
      due = at * batches / (now + 1)
      if rng.chance(0.05) {
        frost = frosts[rng.below(frosts.size)]
        rounds[due].batch.push(Reading { probe: probe.id, at, temperature: frost })
      }

      if rng.chance(0.2) { continue }
      is_warm = rng.chance(0.02)
      is_late = rng.chance(if is_warm { 0.7 } else { 0.1 })
      temperature = i32(if is_warm { rng.between(1, 4) } else { 0 })
      sent = if is_late { rng.between(due, batches - 1) } else { due }
      rounds[sent].batch.push(Reading { probe: probe.id, at, temperature })
    }
  }

  for edit round in rounds {
    rng.shuffle(edit round.batch)
    if rng.chance(0.5) {
      round.closing = (probes[rng.below(probes.size)].id, rng.below(now))
    }
  }

  var ids = probes.map(probe => probe.id)
  times = List.filled_by(rng.below(4) * 3, _ => rng.below(now)).sorted()
  turns = List.filled_by(times.size, _ => rng.below(batches)).sorted()
  for i, at in times {
    rng.shuffle(edit ids)
    rounds[turns[i]].entries += record_all(ids, at)
    if rng.chance(0.4) {
      rounds[rng.between(turns[i], batches - 1)].entries += cancel_all(ids, at)
    }
  }

  Voyage { starts_at: plan.starts_at, probes, options: plan.options(), rounds, now }
}
