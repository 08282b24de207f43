// What one option asks of a probe's samples.

import ./history { Sample }
import ./periods { Period }
import ./units { Millidegrees, OptionId, Seconds, longest_gap }

// An option whose numbers have been checked.
pub data Rule {
  option: OptionId,
  // Its place among the plan's options, which is also that of each probe's watch for it.
  position: Int,
  limit: Millidegrees,
  duration: Seconds,
  max_gap: Seconds,
} where max_gap <= duration and max_gap <= longest_gap

pub fn Rule.is_warm(self, sample: Sample) -> Bool { sample.temperature > @limit }

// Whether two neighboring samples show that the fruit was cold all the time between them.
pub fn Rule.bridges(self, earlier: Sample, later: Sample) -> Bool {
  not @is_warm(earlier) and not @is_warm(later) and later.at - earlier.at <= @max_gap
}

// A probe covers a second if its nearest samples on both sides are cold and close enough together.
// A sample at that very second is the nearest on both sides.
pub spec fn Rule.covers(self, samples: [Sample], time: Int) -> Bool {
  any earlier in samples, later in samples {
    earlier.at <= time <= later.at
      and later.at - earlier.at <= @max_gap
      and earlier.temperature <= @limit
      and later.temperature <= @limit
      and every other in samples {
        not earlier.at < other.at <= time and not time <= other.at < later.at
      }
  }
}

pub spec fn Rule.is_exceeded(self, samples: [Sample], time: Int) -> Bool {
  any sample in samples { sample.at == time and sample.temperature > @limit }
}

pub spec fn Rule.is_exceeded_in(self, samples: [Sample], span: Period) -> Bool {
  any sample in samples { span.has(sample.at) and sample.temperature > @limit }
}
