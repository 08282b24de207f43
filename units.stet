// The numbers that the library works in.

// The ids that the caller gave its probes and options. They have types of their own, so that one
// can't be mistaken for the other, or for a position in the plan.
pub type ProbeId = distinct Int
pub type OptionId = distinct Int

// The last second of the year 9999. A time in milliseconds is beyond it, and so is refused.
export const latest_time = 253_402_300_799

// Whole seconds since the start of 1970, in UTC.
pub type Time = Int where 0 <= it <= latest_time

// A length of time.
pub type Seconds = Int where 1 <= it <= latest_time

// Thousandths of a degree Celsius.
pub type Millidegrees = Int

// The coldest reading that's believed, before its offset is added. A colder one is taken for a
// probe's fault code.
export const coldest_reading = -39_999

// The most that a probe's offset may be, either way. A larger one is taken for a mistake.
export const max_offset = 5000

// The most that an option's `max_gap` may be, which is a day. A longer one is taken for a mistake.
export const longest_gap = 86_400
