// Sets of seconds, kept as the unbroken periods that they form.

import ./units { Seconds, Time }

// Every second from `start` to `end`, including both.
pub data Period { start: Time, end: Time } where start <= end

pub fn Period.length(self) -> Int { @end - @start }

pub spec fn Period.has(self, time: Int) -> Bool { @start <= time <= @end }

pub spec fn Period.includes(self, span: Period) -> Bool {
  @start <= span.start and span.end <= @end
}

pub type Periods { pub readonly items: List<Period> = [] }
  // They're in order and never touch, so each one is as long as it can be.
  claim every i in 0..@items.size, j in 0..i { @items[j].end + 1 < @items[i].start }

pub spec fn Periods.has(self, time: Int) -> Bool {
  any item in @items { item.has(time) }
}

// Whether all of a span is inside one of the periods.
pub spec fn Periods.includes(self, span: Period) -> Bool {
  any item in @items { item.includes(span) }
}

// Periods never touch, so a span that's in the set at every second is inside just one of them.
pub proof fn is_unbroken(periods: Periods, span: Period) {
  require every time in span.start..=span.end { periods.has(time) }

  claim periods.includes(span)

  prove every item in periods.items { not periods.has(item.end + 1) }
}

pub fn Periods.new() -> Periods { Periods {} }

pub fn Periods.of(period: Period) -> Periods {
  claim result.items == [period]

  Periods { items: [period] }
}

pub fn Periods.add(edit self, period: Period) {
  claim every time: Int { @has(time) == ((old self).has(time) or period.has(time)) }
  claim every span: Period {
    if (old self).includes(span) or period.includes(span) { @includes(span) }
  }

  first = @items.partition_point(item => item.end + 1 < period.start)
  past = @items.partition_point(item => item.start <= period.end + 1)
  if first == past {
    @items.insert(first, period)
    return
  }

  start = min(period.start, @items[first].start)
  end = max(period.end, @items[past - 1].end)
  @items.replace_range(first, past, [Period { start, end }])
}

pub fn Periods.remove(edit self, period: Period) {
  claim every time: Int {
    @has(time) == ((old self).has(time) and not period.has(time))
  }

  claim every span: Period {
    if (old self).includes(span) and (span.end < period.start or period.end < span.start) {
      @includes(span)
    }
  }

  first = @items.partition_point(item => item.end < period.start)
  past = @items.partition_point(item => item.start <= period.end)
  if first == past { return }

  start = @items[first].start
  end = @items[past - 1].end
  var kept = List<Period>()
  if start < period.start { kept.push(Period { start, end: period.start - 1 }) }
  if period.end < end { kept.push(Period { start: period.end + 1, end }) }
  @items.replace_range(first, past, kept)
}

// Drops the periods that last for less than `length`.
pub fn Periods.keep_lasting(edit self, length: Int) {
  claim every item in @items { item.length() >= length }
  claim every time: Int {
    if @has(time) { (old self).has(time) }
  }

  claim every span: Period {
    if span.length() >= length and (old self).includes(span) { @includes(span) }
  }

  @items.retain(item => item.length() >= length)
}

pub fn Periods.union(take self, other: Periods) -> Periods {
  claim every time: Int {
    result.has(time) == ((old self).has(time) or other.has(time))
  }

  claim every span: Period {
    if (old self).includes(span) or other.includes(span) { result.includes(span) }
  }

  for item in other.items { @add(item) }

  self
}

// Returns the periods that both sets share, and that last for at least `length`. It jumps over most
// of `other`'s shorter periods, so it stays quick when there are very many of them.
pub fn Periods.overlaps(self, other: Periods, length: Seconds) -> Periods {
  claim every item in result.items { item.length() >= length }
  claim every time: Int {
    if result.has(time) { @has(time) and other.has(time) }
  }

  claim every span: Period {
    if span.length() >= length and @includes(span) and other.includes(span) {
      result.includes(span)
    }
  }

  var both = Periods {}
  for window in @items {
    var from: Int = window.start
    while from + length <= window.end {
      invariant from >= window.start

      invariant every span: Period {
        if span.length() >= length and window.includes(span) and other.includes(span) {
          from <= span.start or both.includes(span)
        }
      }

      decreases window.end - from

      // Any period that ends sooner than this one is too short.
      item = other.first_reaching(from + length) else break
      if item.start > window.end { break }
      both.add(Period { start: max(item.start, from), end: min(item.end, window.end) })
      from = item.end + 1
    }
  }

  both.keep_lasting(length)
  both
}

spec fn Period.touches(self, other: Period) -> Bool { @has(other.start - 1) or @has(other.end + 1) }

proof fn is_in_one_part(many: Periods, few: Periods, joined: Periods, span: Period) {
  require every time in span.start..=span.end { many.has(time) or few.has(time) }
  require every time: Int {
    if few.has(time) { joined.has(time) }
  }

  require every item in few.items, other in many.items {
    if other.touches(item) { joined.includes(other) }
  }

  claim many.includes(span) or joined.includes(span)

  if not many.includes(span) {
    prove every item in many.items { not many.has(item.end + 1) and not many.has(item.start - 1) }

    is_unbroken(joined, span)
  }
}

// Like `overlaps`, with the union of `many` and `few`. It stays quick however long `many` is.
pub fn Periods.overlaps_either(self, many: Periods, few: Periods, length: Seconds) -> Periods {
  claim every item in result.items { item.length() >= length }
  claim every time: Int {
    if result.has(time) { @has(time) and (many.has(time) or few.has(time)) }
  }

  claim every span: Period {
    is_inside = every time in span.start..=span.end { many.has(time) or few.has(time) }
    if span.length() >= length and @includes(span) and is_inside { result.includes(span) }
  }

  if few.items.is_empty() {
    prove every span: Period {
      if every time in span.start..=span.end { many.has(time) } { many.includes(span) }
    } by {
      is_unbroken(many, span)
    }

    return @overlaps(many, length)
  }

  // A period of the union is one of `many`, or else is made of `few` and those that touch them.
  var joined = copy few
  for item in few.items {
    invariant every time: Int {
      if joined.has(time) { many.has(time) or few.has(time) }
    }

    if many.first_reaching(item.start - 1) is some(before) { joined.add(before) }
    if many.first_reaching(item.end + 1) is some(after) { joined.add(after) }
  }

  prove every span: Period {
    if every time in span.start..=span.end { many.has(time) or few.has(time) } {
      many.includes(span) or joined.includes(span)
    }
  } by {
    is_in_one_part(many, few, joined, span)
  }

  var both = @overlaps(many, length).union(@overlaps(joined, length))
  both.keep_lasting(length)
  both
}

// Returns the first period that ends at `time` or later.
pub fn Periods.first_reaching(self, time: Int) -> Period? {
  claim if result is some(item) { @items.has(item) and item.end >= time }
  claim every item in @items {
    if item.end >= time {
      result is some(first) and (first == item or first.end + 1 < item.start)
    }
  }

  @items.get(@items.partition_point(item => item.end < time))
}
