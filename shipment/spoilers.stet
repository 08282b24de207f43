// Which reading is to blame when a hold turns out to be false.

part of shipment

// Whether a hold rests on a sample of the probe at this position, for second `at`. It rests on all
// those from its start until it was met, and on each post's nearest one on each side.
pub spec fn Shipment.rests_on(self, hold: Hold, position: Int, at: Int) -> Bool {
  hold.start <= at <= hold.met_at or any post in @roster.posts {
    post.holder(at) == position and cover.rests_on(post, @monitors, at, hold.start, hold.met_at)
  }
}

// Whether `warm` is the first reading over the limit among those that a hold rested on.
pub spec fn Shipment.is_first_spoiler(self, rule: Rule, hold: Hold, warm: WarmReading) -> Bool {
  (any i, monitor in @monitors { monitor.has_warm(rule, warm) and @rests_on(hold, i, warm.at) })
    and every i, monitor in @monitors, sample in monitor.history.samples {
      if sample.temperature > rule.limit and @rests_on(hold, i, sample.at) { warm.at <= sample.at }
    }
}

// Returns the earliest reading that stops a former hold from lasting until its `met_at`. Cold
// readings never take anything from a hold, so if there's none, the hold is still true.
pub fn Shipment.find_spoiler(
  self,
  was: ProofOnly<Shipment>,
  rule: Rule,
  hold: Hold,
) -> WarmReading? {
  proved require @rules.has(rule)
  proved require @keeps(was), @roster == was.roster, was.bears_out(rule, hold)

  claim (result is none) == @is_met_at(rule, hold.met_at)
  claim if result is some(warm) { @is_first_spoiler(rule, hold, warm) }

  var spoilers = @spoilers_within(rule, hold)
  for done, post in @roster.posts {
    invariant every (warm, i) in spoilers { @spoils(rule, hold, warm, i) }
    invariant every monitor in @monitors, time in hold.start..=hold.met_at {
      if rule.is_exceeded(monitor.history.samples, time) {
        any (warm, _) in spoilers { warm.at <= time }
      }
    }

    invariant every i in 0..done, time: Time {
      each = @roster.posts[i]
      if cover.is_warm(each, @monitors, rule, time)
          and cover.rests_on(each, @monitors, time, hold.start, hold.met_at) {
        any (warm, _) in spoilers { warm.at <= time }
      }
    }

    spoilers += @spoilers_beside(rule, hold, post)
  }

  prove every (warm, i) in spoilers { not @is_met_at(rule, hold.met_at) } by {
    spoiler_spoils(self, rule, hold, warm, i)
  }

  prove every post in @roster.posts, time in hold.start..=hold.met_at {
    if spoilers.is_empty() { cover.covers(post, @monitors, rule, time, :so_far) }
  } by {
    needed = Period { start: hold.start, end: hold.met_at }
    cover.only_spoilers_spoil(post, was.monitors, @monitors, rule, needed, time)
  }

  prove every i, monitor in @monitors, sample in monitor.history.samples {
    if sample.temperature > rule.limit and @rests_on(hold, i, sample.at) {
      any (warm, _) in spoilers { warm.at <= sample.at }
    }
  } by {
    prove rule.is_exceeded(monitor.history.samples, sample.at)
  }

  // A probe's position in the plan settles a tie.
  (first, _) = try spoilers.min_by(((warm, i)) => (warm.at, i))
  first
}

// Whether it's a warm reading of the probe at this position, and one that a hold rests on.
spec fn Shipment.spoils(self, rule: Rule, hold: Hold, warm: WarmReading, position: Int) -> Bool {
  0 <= position < @monitors.size
    and @monitors[position].has_warm(rule, warm)
    and @rests_on(hold, position, warm.at)
}

// Returns each probe's first warm reading from a hold's start until it was met, with the probe's
// position.
fn Shipment.spoilers_within(self, rule: Rule, hold: Hold) -> List<(WarmReading, Int)> {
  claim every (warm, i) in result { @spoils(rule, hold, warm, i) }
  claim every monitor in @monitors, time in hold.start..=hold.met_at {
    if rule.is_exceeded(monitor.history.samples, time) {
      any (warm, _) in result { warm.at <= time }
    }
  }

  var found = List<(WarmReading, Int)>()
  for done, monitor in @monitors {
    if monitor.first_warm(rule, hold.start, hold.met_at) is some(warm) { found.push((warm, done)) }
  }

  found
}

// Returns a post's nearest reading on each side of that time, if it's warm.
fn Shipment.spoilers_beside(self, rule: Rule, hold: Hold, post: Post) -> List<(WarmReading, Int)> {
  proved require @roster.posts.has(post), hold.start <= hold.met_at

  claim every (warm, i) in result { @spoils(rule, hold, warm, i) }
  claim every time: Time {
    is_beside = not hold.start <= time <= hold.met_at
      and cover.rests_on(post, @monitors, time, hold.start, hold.met_at)
    if is_beside and cover.is_warm(post, @monitors, rule, time) {
      any (warm, _) in result { warm.at == time }
    }
  }

  var found = List<(WarmReading, Int)>()
  if cover.last_heard(post, @monitors, hold.start, :so_far) is some(Heard { at, holder }) {
    if @monitors[holder].first_warm(rule, at, at) is some(warm) { found.push((warm, holder)) }
  }

  if cover.next_heard(post, @monitors, hold.met_at, :so_far) is some(Heard { at, holder }) {
    if @monitors[holder].first_warm(rule, at, at) is some(warm) { found.push((warm, holder)) }
  }

  found
}
