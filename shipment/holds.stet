// Each option's holds, and when it was met or still could be.

part of shipment

// A period in which an option was met. It's as long as the readings so far can make it.
pub data Hold {
  option: OptionId,
  start: Time,
  // When it had lasted for the option's duration.
  met_at: Time,
  end: Time,
}

// How an option stands.
pub type Outlook =
  // Its first completed hold met it at this time.
  | met(Time)
  // It could be met at this time, and no sooner, if every reading that's still to come is cold.
  // That includes those for open gaps, so the time may already have passed.
  | possible(Time)
  // It can't be met by `latest_time`, as when a post's last probe had its gaps closed until then.
  | impossible

// Whether a hold may include a second: no probe is warm then, and every post covers it.
pub spec fn Shipment.allows(self, rule: Rule, time: Int, basis: Basis) -> Bool {
  (every monitor in @monitors { not rule.is_exceeded(monitor.history.samples, time) })
    and every post in @roster.posts { cover.covers(post, @monitors, rule, time, basis) }
}

// Whether a hold is long enough, and every second of it is allowed.
pub spec fn Shipment.bears_out(self, rule: Rule, hold: Hold) -> Bool {
  hold.option == rule.option
    and @starts_at <= hold.start
    and hold.start + rule.duration == hold.met_at
    and hold.met_at <= hold.end
    and every time in hold.start..=hold.end { @allows(rule, time, :so_far) }
}

// Whether the fruit is shown to be cold all through a span that's long enough for a hold.
pub spec fn Shipment.qualifies(self, rule: Rule, span: Period, basis: Basis) -> Bool {
  @starts_at <= span.start
    and span.length() >= rule.duration
    and every time in span.start..=span.end { @allows(rule, time, basis) }
}

// Returns the periods that are allowed, and long enough, for an option.
fn Shipment.windows(self, rule: Rule, basis: Basis) -> Periods {
  proved require @rules.has(rule)

  claim every window in result.items { window.length() >= rule.duration }
  claim every time: Int {
    if result.has(time) { time >= @starts_at and @allows(rule, time, basis) }
  }

  claim every span: Period {
    if @qualifies(rule, span, basis) { result.includes(span) }
  }

  var windows = Periods.of(Period { start: @starts_at, end: latest_time })
  for done, post in @roster.posts {
    invariant every time: Int {
      if windows.has(time) {
        time >= @starts_at and every i in 0..done {
          cover.is_warm(@roster.posts[i], @monitors, rule, time)
            or cover.covers(@roster.posts[i], @monitors, rule, time, basis)
        }
      }
    }

    windows = cover.narrow(post, @monitors, rule, windows, basis)
  }

  // These come second, since there's often nothing left by now.
  spec covered = windows
  for done, monitor in @monitors {
    invariant done == 0 or every window in windows.items { window.length() >= rule.duration }
    invariant every time: Int {
      if windows.has(time) {
        covered.has(time)
          and every i in 0..done { not rule.is_exceeded(@monitors[i].history.samples, time) }
      }
    }

    windows = monitor.keep_clear(rule, windows)
  }

  windows
}

// Whether these are exactly an option's holds: each is true, they're in order and never touch, and
// every span that qualifies is inside one.
pub spec fn Shipment.has_holds(self, rule: Rule, holds: [Hold]) -> Bool {
  (every hold in holds { @bears_out(rule, hold) })
    and (every i in 0..holds.size, j in 0..i { holds[j].end + 1 < holds[i].start })
    and every span: Period {
      if @qualifies(rule, span, :so_far) {
        any hold in holds { hold.start <= span.start and span.end <= hold.end }
      }
    }
}

// Returns the holds of an option, earliest first.
pub fn Shipment.holds(self, rule: Rule) -> List<Hold> {
  proved require @rules.has(rule)

  claim @has_holds(rule, result)

  windows = @windows(rule, :so_far)
  prove every window in windows.items { windows.has(window.start) }
  windows.items.map(window => Hold {
    option: rule.option,
    start: window.start,
    met_at: window.start + rule.duration,
    end: window.end,
  })
}

// Whether the readings show that the fruit was cold for an option's duration, up to `end`.
pub spec fn Shipment.is_met_at(self, rule: Rule, end: Int) -> Bool {
  @starts_at + rule.duration <= end <= latest_time
    and every time in end - rule.duration..=end { @allows(rule, time, :so_far) }
}

// Whether they would show that, if every probe sent a cold reading for every open second.
pub spec fn Shipment.could_be_met_at(self, rule: Rule, end: Int) -> Bool {
  @starts_at + rule.duration <= end <= latest_time
    and every time in end - rule.duration..=end { @allows(rule, time, :at_best) }
}

// Whether this is exactly an option's outlook.
pub spec fn Shipment.has_outlook(self, rule: Rule, outlook: Outlook) -> Bool {
  match outlook {
    :met(end) => @is_met_at(rule, end) and every sooner in 0..end { not @is_met_at(rule, sooner) }
    :possible(end) => @could_be_met_at(rule, end)
      and (every sooner in 0..end { not @could_be_met_at(rule, sooner) })
      and every time: Int { not @is_met_at(rule, time) }
    :impossible => every time: Int { not @could_be_met_at(rule, time) }
  }
}

// Whether one of an option's holds starts at this second.
pub spec fn Shipment.starts_hold(self, rule: Rule, start: Int) -> Bool {
  @is_met_at(rule, start + rule.duration) and not @is_met_at(rule, start + rule.duration - 1)
}

// Whether it's one of an option's holds, at its full length.
pub spec fn Shipment.is_hold(self, rule: Rule, hold: Hold) -> Bool {
  @bears_out(rule, hold) and @starts_hold(rule, hold.start) and not @is_met_at(rule, hold.end + 1)
}

pub fn Shipment.outlook(self, rule: Rule) -> Outlook {
  proved require @rules.has(rule)

  claim @has_outlook(rule, result)

  @outlook_given(rule, @holds(rule))
}

// An option's holds and its outlook, which are quicker to work out together.
pub data Standing { holds: List<Hold>, outlook: Outlook }

pub spec fn Shipment.has_standing(self, rule: Rule, standing: Standing) -> Bool {
  @has_holds(rule, standing.holds) and @has_outlook(rule, standing.outlook)
}

pub fn Shipment.standing(self, rule: Rule) -> Standing {
  proved require @rules.has(rule)

  claim @has_standing(rule, result)

  holds = @holds(rule)
  outlook = @outlook_given(rule, holds)
  Standing { holds, outlook }
}

fn Shipment.outlook_given(self, rule: Rule, holds: [Hold]) -> Outlook {
  proved require @rules.has(rule)
  proved require @has_holds(rule, holds)

  claim @has_outlook(rule, result)

  prove every end: Int {
    @is_met_at(rule, end) == any hold in holds { hold.met_at <= end <= hold.end }
  } by {
    is_met_within_holds(self, rule, holds, end)
  }

  if holds.first() is some(hold) { return :met(hold.met_at) }

  windows = @windows(rule, :at_best)
  prove every end: Int {
    if @could_be_met_at(rule, end) { windows.has(end - rule.duration) }
  } by {
    prove windows.includes(Period { start: end - rule.duration, end })
  }

  first = windows.items.first() else return :impossible
  prove windows.has(first.start)
  :possible(first.start + rule.duration)
}
