// Makes the same calls on a tracker and on the model.

import ./coldhold { Tracker, Update }
import ./events { Event }
import ./generators { Call, Voyage }
import ./model { Model }
import ./roster { Handover }

pub data Trial { tracker: Tracker, truth: Model }

// Gives both a voyage's plan, and makes none of its calls.
pub fn Trial.new(voyage: Voyage) -> Trial {
  Voyage { starts_at, probes, options, now, .. } = voyage
  longest = options.map(option => option.duration).max() else panic("no options")
  Trial {
    tracker: Tracker.new(starts_at, probes, options),
    truth: Model { starts_at, probes, horizon: now + 1 + longest },
  }
}

// Makes a call on both, and returns what the tracker said. They have to agree on whether a handover
// or a cancellation is refused, and one that is has no events.
pub fn Trial.make(edit self, call: Call) -> Update {
  events: List<Event> = match call {
    :add(batch) => {
      @truth.add(batch)
      return @tracker.add(batch)
    }
    :close(probe, through) => {
      @truth.closings.push((probe, through))
      @tracker.close_gaps(probe, through)
    }
    :record(handover) => {
      Handover { old_probe, new_probe, at } = handover
      unless_refused(@truth.hand_over(handover), () => @tracker.hand_over(old_probe, new_probe, at))
    }
    :cancel(handover) => {
      Handover { old_probe, new_probe, at } = handover
      refusal = @truth.cancel(handover)
      unless_refused(refusal, () => @tracker.cancel_handover(old_probe, new_probe, at))
    }
  }

  Update { events, refused: [] }
}

// Returns a call's events. It has to fail with `refusal` if there is one, and not otherwise.
fn unless_refused<Reason: Equal + Copy>(
  refusal: Reason?,
  call: fn() -> List<Event> fails Reason,
) -> List<Event> {
  events = call() catch reason {
    expect refusal == some(reason)
    return []
  }

  expect refusal is none
  events
}

// Makes the calls, and returns all of their events.
pub fn Trial.play(edit self, calls: [Call]) -> List<Event> {
  calls.flat_map(call => @make(call).events)
}
