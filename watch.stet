// What one probe's samples mean for one option. It's brought up to date as each sample arrives, so
// that a new reading doesn't cost a pass over the whole voyage.

part proofs/watch

import ./history { History, Sample }
import ./periods { Period, Periods }
import ./rule { Rule }
import ./units { latest_time }

pub type Watch {
  pub readonly rule: Rule,
  // The periods between the warm samples. One that's too short for a hold can never grow, so it's
  // dropped, and a probe that hovers around the limit doesn't slow every call down.
  pub readonly clear: Periods,
  // The periods that cold samples cover.
  pub readonly covered: Periods,
}

pub spec fn Watch.agrees_with(self, history: History) -> Bool {
  (every time: Int { @covered.has(time) == @rule.covers(history.samples, time) })
    and every time: Int {
      if @clear.has(time) { not @rule.is_exceeded(history.samples, time) }
    }
}

// Whether `clear` still has every span that's long enough for a hold, and has no warm sample.
pub spec fn Watch.misses_nothing_in(self, history: History) -> Bool {
  every span: Period {
    if span.length() >= @rule.duration and not @rule.is_exceeded_in(history.samples, span) {
      @clear.includes(span)
    }
  }
}

pub fn Watch.new(rule: Rule) -> Watch {
  claim result.rule == rule and result.agrees_with(History.new())
  claim result.misses_nothing_in(History.new())

  Watch { rule, clear: Periods.of(Period { start: 0, end: latest_time }), covered: Periods.new() }
}

// Whether a second is a sample's own, or lies between the sample and one of its neighbors.
pub spec fn is_beside(before: Sample?, sample: Sample, after: Sample?, time: Int) -> Bool {
  time == sample.at
    or (before is some(earlier) and earlier.at < time < sample.at)
    or (after is some(later) and sample.at < time < later.at)
}

// Whether a sample and its neighbors cover a second that's beside it.
pub spec fn spans(rule: Rule, before: Sample?, sample: Sample, after: Sample?, time: Int) -> Bool {
  if time < sample.at {
    return before is some(earlier) and rule.bridges(earlier, sample)
  }

  if time > sample.at { return after is some(later) and rule.bridges(sample, later) }
  not rule.is_warm(sample)
}

// Takes in a sample that has just been put in the history, between `before` and `after`.
pub fn Watch.note(edit self, before: Sample?, sample: Sample, after: Sample?) {
  require if before is some(earlier) { earlier.at < sample.at }
  require if after is some(later) { sample.at < later.at }

  claim every time: Int {
    @covered.has(time)
      == if is_beside(before, sample, after, time) {
        spans(@rule, before, sample, after, time)
      } else {
        (old @covered).has(time)
      }
  }

  claim every time: Int {
    if @clear.has(time) {
      (old @clear).has(time) and not (@rule.is_warm(sample) and time == sample.at)
    }
  }

  claim every span: Period {
    is_spoiled = @rule.is_warm(sample) and span.has(sample.at)
    if span.length() >= @rule.duration and (old @clear).includes(span) and not is_spoiled {
      @clear.includes(span)
    }
  }

  // The sample replaces whatever its neighbors said about the time between them.
  start = if before is some(earlier) { earlier.at + 1 } else { sample.at }
  end = if after is some(later) { later.at - 1 } else { sample.at }
  @covered.remove(Period { start, end })

  if @rule.is_warm(sample) {
    @clear.remove(Period { start: sample.at, end: sample.at })
    @clear.keep_lasting(@rule.duration)
  } else {
    @covered.add(Period {
      start: if before is some(earlier) and @rule.bridges(earlier, sample) {
        start
      } else {
        sample.at
      },
      end: if after is some(later) and @rule.bridges(sample, later) { end } else { sample.at },
    })
  }
}
