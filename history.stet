// What one probe has measured, in order of time, whatever order it arrived in.

import ./units { Millidegrees, Time }

// A reading to which the probe's offset has been added.
pub data Sample { at: Time, temperature: Millidegrees }

pub type History { pub readonly samples: List<Sample> = [] }
  claim every i in 0..@samples.size, j in 0..i { @samples[j].at < @samples[i].at }

pub fn History.new() -> History { History {} }

// Whether the probe is on record as at least this warm at this time.
pub spec fn History.knows(self, sample: Sample) -> Bool {
  any kept in @samples {
    kept.at == sample.at and kept.temperature >= sample.temperature
  }
}

pub spec fn History.has_one_at(self, time: Int) -> Bool {
  any sample in @samples { sample.at == time }
}

// Whether it has all of `earlier`'s samples, or warmer ones for the same seconds.
pub spec fn History.keeps(self, earlier: History) -> Bool {
  every sample in earlier.samples { @knows(sample) }
}

// Returns the position of the first sample at or after `time`, or the size if there's none.
pub fn History.position(self, time: Int) -> Int {
  claim 0 <= result <= @samples.size
  claim every i in 0..@samples.size { (i < result) == (@samples[i].at < time) }

  @samples.partition_point(sample => sample.at < time)
}

pub fn History.at(self, time: Int) -> Sample? {
  sample = try @samples.get(@position(time))
  if sample.at == time { sample } else { none }
}

pub spec fn History.is_last_before(self, time: Int, neighbor: Sample?) -> Bool {
  match neighbor {
    some(found) => found.at < time
      and @samples.has(found)
      and every sample in @samples { not found.at < sample.at < time }
    none => every sample in @samples { sample.at >= time }
  }
}

// Returns the last sample that's earlier than `time`.
pub fn History.before(self, time: Int) -> Sample? {
  claim @is_last_before(time, result)

  @samples.get(@position(time) - 1)
}

pub spec fn History.is_first_after(self, time: Int, neighbor: Sample?) -> Bool {
  match neighbor {
    some(found) => time < found.at
      and @samples.has(found)
      and every sample in @samples { not time < sample.at < found.at }
    none => every sample in @samples { sample.at <= time }
  }
}

// Returns the first sample that's later than `time`.
pub fn History.after(self, time: Int) -> Sample? {
  claim @is_first_after(time, result)

  @samples.get(@samples.partition_point(sample => sample.at <= time))
}

// Whether it's `earlier` with one sample added, in place of any for the same second.
pub spec fn History.is_update_of(self, earlier: History, sample: Sample) -> Bool {
  every other: Sample {
    @samples.has(other)
      == (other == sample or (other.at != sample.at and earlier.samples.has(other)))
  }
}

// Records a sample, and returns whether it was news. Of two for the same second the warmer is kept,
// so that the order in which they arrive doesn't matter, and a resend can't hide a warm one.
pub fn History.put(edit self, sample: Sample) -> Bool {
  claim result == not (old self).knows(sample)
  claim if not result { identical(self, old self) }
  claim if result { @is_update_of(old self, sample) }

  at = @position(sample.at)
  if @samples.get(at) is some(kept) and kept.at == sample.at {
    if kept.temperature >= sample.temperature { return false }
    @samples[at] = sample
  } else {
    @samples.insert(at, sample)
  }

  true
}
