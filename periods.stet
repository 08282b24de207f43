// Sets of seconds, kept as the unbroken periods that they form.

import ./units { Time }

// Every second from `start` to `end`, including both.
pub data Period { start: Time, end: Time } where start <= end

pub fn Period.length(self) -> Int { @end - @start }

pub spec fn Period.has(self, time: Int) -> Bool { @start <= time <= @end }

pub type Periods { pub readonly items: List<Period> = [] }
  // They're in order and never touch, so each one is as long as it can be.
  claim every i in 0..@items.size, j in 0..i { @items[j].end + 1 < @items[i].start }

pub spec fn Periods.has(self, time: Int) -> Bool {
  any item in @items { item.has(time) }
}

pub fn Periods.new() -> Periods { Periods {} }

pub fn Periods.of(period: Period) -> Periods {
  claim result.items == [period]

  Periods { items: [period] }
}

pub fn Periods.add(edit self, period: Period) {
  claim every time: Int { @has(time) == ((old self).has(time) or period.has(time)) }

  first = @items.partition_point(item => item.end + 1 < period.start)
  past = @items.partition_point(item => item.start <= period.end + 1)
  if first == past {
    @items.insert(first, period)
    return
  }

  start = min(period.start, @items[first].start)
  end = max(period.end, @items[past - 1].end)
  @items.replace_range(first, past, [Period { start, end }])
}

pub fn Periods.remove(edit self, period: Period) {
  claim every time: Int {
    @has(time) == ((old self).has(time) and not period.has(time))
  }

  first = @items.partition_point(item => item.end < period.start)
  past = @items.partition_point(item => item.start <= period.end)
  if first == past { return }

  start = @items[first].start
  end = @items[past - 1].end
  var kept = List<Period>()
  if start < period.start { kept.push(Period { start, end: period.start - 1 }) }
  if period.end < end { kept.push(Period { start: period.end + 1, end }) }
  @items.replace_range(first, past, kept)
}

// Drops the periods that last for less than `length`.
pub fn Periods.keep_lasting(edit self, length: Int) {
  claim every item in @items { item.length() >= length }
  claim every time: Int {
    if @has(time) { (old self).has(time) }
  }

  @items.retain(item => item.length() >= length)
}

pub fn Periods.union(take self, other: Periods) -> Periods {
  claim every time: Int {
    result.has(time) == ((old self).has(time) or other.has(time))
  }

  for done, item in other.items {
    invariant every time: Int {
      @has(time) == ((old self).has(time) or any i in 0..done { other.items[i].has(time) })
    }

    @add(item)
  }

  self
}

// Returns the seconds that are in both sets. It skips the parts of `other` that are between this
// set's periods, so call it on the smaller one.
pub fn Periods.intersection(self, other: Periods) -> Periods {
  claim every time: Int { result.has(time) == (@has(time) and other.has(time)) }

  var both = Periods {}
  for done, window in @items {
    invariant every time: Int {
      both.has(time) == (other.has(time) and any earlier in @items[..done] { earlier.has(time) })
    }

    first = other.items.partition_point(item => item.end < window.start)
    past = other.items.partition_point(item => item.start <= window.end)
    spec before = both
    for at in first..past {
      invariant every time: Int {
        both.has(time)
          == (before.has(time)
            or (window.has(time) and any i in first..at { other.items[i].has(time) }))
      }

      item = other.items[at]
      both.add(Period { start: max(item.start, window.start), end: min(item.end, window.end) })
    }
  }

  both
}
