part of roster

proof fn change_is_recorded(roster: Roster, post: Post, time: Int) {
  require roster.posts.has(post), roster.starts_at < time <= latest_time
  require post.holder(time - 1) != post.holder(time)

  claim roster.has_handover(post.holder(time - 1), time)
  claim roster.has_handover(post.holder(time), time)

  handover = Handover {
    old_probe: roster.probes[post.holder(time - 1)],
    new_probe: roster.probes[post.holder(time)],
    at: time,
  }

  prove post.change_at(roster.probes, time) == some(handover)
}

proof fn starts_with_change(roster: Roster, post: Post, stint: Stint) {
  require roster.posts.has(post), post.stints.has(stint)

  claim post.holder(stint.span.start - 1) != stint.holder
  claim stint.span.start == roster.starts_at or roster.has_handover(stint.holder, stint.span.start)
}

// A probe with no later handover neither gains a post nor loses one.
proof fn stays_put(roster: Roster, post: Post, holder: Int, from: Int, time: Int) {
  require roster.posts.has(post), roster.starts_at <= from <= time <= latest_time
  require every later in from + 1..=time { not roster.has_handover(holder, later) }

  claim (post.holder(time) == holder) == (post.holder(from) == holder)

  decreases time - from

  if time > from {
    stays_put(roster, post, holder, from, time - 1)
    if post.holder(time - 1) != post.holder(time) { change_is_recorded(roster, post, time) }
  }
}

// If neither of a handover's probes has a later one, any post that it holds then, it holds to the
// end. `from` and `to` are their positions in the plan.
proof fn both_stay_put(roster: Roster, handover: Handover, from: Int, to: Int) {
  require roster.probes.get(from) == some(handover.old_probe)
  require roster.probes.get(to) == some(handover.new_probe)
  require roster.starts_at <= handover.at
  require every other in roster.handovers {
    other.at <= handover.at or not other.shares_probe_with(handover)
  }

  claim every post in roster.posts, time in handover.at..=latest_time {
    (post.holder(time) == from) == (post.holder(handover.at) == from)
      and (post.holder(time) == to) == (post.holder(handover.at) == to)
  } by {
    stays_put(roster, post, from, handover.at, time)
    stays_put(roster, post, to, handover.at, time)
  }
}

// A probe that hands over holds no post at that second.
proof fn leaves_a_spare(roster: Roster, handover: Handover, post: Post) {
  require roster.handovers.has(handover), roster.posts.has(post)

  claim roster.probes.get(post.holder(handover.at)) != some(handover.old_probe)

  // It would have to take that post by a second handover in the same second.
  if roster.probes.get(post.holder(handover.at)) == some(handover.old_probe) {
    if post.change_at(roster.probes, handover.at) is some(second) {
      prove roster.handovers.has(second) and second.shares_probe_with(handover)
    }
  }
}

proof fn is_of_plan(roster: Roster, handover: Handover) {
  require roster.handovers.has(handover)

  claim roster.probes.has(handover.old_probe) and roster.probes.has(handover.new_probe)
  claim roster.starts_at <= handover.at <= latest_time and handover.old_probe != handover.new_probe
  claim any post in roster.posts {
    roster.probes.get(post.holder(handover.at)) == some(handover.new_probe)
      and post.change_at(roster.probes, handover.at) == some(handover)
  }
}

// The post that a handover's new probe then holds is the one that its old probe had.
proof fn is_change_of(roster: Roster, handover: Handover, post: Post) {
  require roster.handovers.has(handover), roster.posts.has(post)
  require roster.probes.get(post.holder(handover.at)) == some(handover.new_probe)

  claim post.change_at(roster.probes, handover.at) == some(handover)
  claim post.probe_before(roster.probes, handover.at) == some(handover.old_probe)
}

// A post doesn't change hands at a second when its holder has no handover.
proof fn has_no_change(roster: Roster, post: Post, handover: Handover) {
  require roster.posts.has(post)
  require roster.probes.get(post.holder(handover.at)) == some(handover.old_probe)
  require every other in roster.handovers {
    other.at != handover.at or other.new_probe != handover.old_probe
  }

  claim post.change_at(roster.probes, handover.at) is none
  claim post.probe_before(roster.probes, handover.at) == some(handover.old_probe)
}

// Giving the rest of a post's final stint to another probe makes a difference at one second only.
proof fn changes_only_then(was: Post, now: Post, probes: [ProbeId], holder: Int, at: Int) {
  require now.id == was.id, now.starts_at == was.starts_at, was.starts_at <= at <= latest_time
  require every time in at..=latest_time { was.holder(time) == was.holder(at) }
  require every time: Int {
    now.holder(time) == if at <= time <= latest_time { holder } else { was.holder(time) }
  }

  claim now.probe_before(probes, at) == was.probe_before(probes, at)
  claim every time: Int {
    if time != at { now.change_at(probes, time) == was.change_at(probes, time) }
  }
}

// Whether the posts change hands as the roster's do, except for one post at one second.
spec fn differs_only_at(roster: Roster, posts: [Post], index: Int, at: Int) -> Bool {
  posts.size == roster.posts.size
    and 0 <= index < posts.size
    and (every i in 0..posts.size { i == index or posts[i] == roster.posts[i] })
    and every time: Int {
      if time != at {
        posts[index].change_at(roster.probes, time)
          == roster.posts[index].change_at(roster.probes, time)
      }
    }
}

proof fn gains_change(roster: Roster, posts: [Post], index: Int, handover: Handover) {
  require differs_only_at(roster, posts, index, handover.at)
  require roster.posts[index].change_at(roster.probes, handover.at) is none
  require posts[index].change_at(roster.probes, handover.at) == some(handover)

  claim are_changes_of(roster.handovers + [handover], posts, roster.probes)
}

proof fn loses_change(roster: Roster, posts: [Post], index: Int, handover: Handover) {
  require differs_only_at(roster, posts, index, handover.at)
  require roster.posts[index].change_at(roster.probes, handover.at) == some(handover)
  require posts[index].change_at(roster.probes, handover.at) is none

  claim are_changes_of(roster.handovers.filter(other => other != handover), posts, roster.probes)

  prove every i, post in roster.posts, time: Int {
    if post.change_at(roster.probes, time) == some(handover) { i == index and time == handover.at }
  }
}

proof fn comes_in_turn(handovers: [Handover], next: Handover) {
  require are_in_turn(handovers)
  require every other in handovers { other.at < next.at or not other.shares_probe_with(next) }

  claim are_in_turn(handovers + [next])
}

proof fn stay_in_turn(handovers: [Handover], gone: Handover) {
  require are_in_turn(handovers)

  claim are_in_turn(handovers.filter(other => other != gone))
}

// The handovers on record settle who holds each post, whatever was recorded and cancelled on the
// way.
pub proof fn record_settles_roster(a: Roster, b: Roster) {
  require a.has_plan_of(b), a.handovers == b.handovers

  claim a == b

  prove every i in 0..a.posts.size { a.posts[i] == b.posts[i] } by {
    prove every time: Int { a.posts[i].holder(time) == b.posts[i].holder(time) } by {
      holders_agree(a, b, i, time)
    }

    stints_agree(a, b, a.posts[i], b.posts[i])
  }
}

proof fn holders_agree(a: Roster, b: Roster, index: Int, time: Int) {
  require a.has_plan_of(b), a.handovers == b.handovers, 0 <= index < a.posts.size

  claim a.posts[index].holder(time) == b.posts[index].holder(time)

  decreases max(time + 1, 0)

  if a.starts_at <= time <= latest_time {
    holders_agree(a, b, index, time - 1)
    change_is_shared(a, b, a.posts[index], b.posts[index], time)
    change_is_shared(b, a, b.posts[index], a.posts[index], time)
  }
}

proof fn change_is_shared(a: Roster, b: Roster, post: Post, twin: Post, time: Int) {
  require a.has_plan_of(b), a.handovers == b.handovers, a.posts.has(post), b.posts.has(twin)
  require a.starts_at <= time <= latest_time
  require post.probe_before(a.probes, time) == twin.probe_before(b.probes, time)

  claim if post.change_at(a.probes, time) is some(handover) {
    twin.change_at(b.probes, time) == some(handover)
  }

  if post.change_at(a.probes, time) is some(handover) {
    prove b.handovers.has(handover) and handover.at == time
  }
}

proof fn stints_agree(a: Roster, b: Roster, post: Post, twin: Post) {
  require a.starts_at == b.starts_at, a.posts.has(post), b.posts.has(twin)
  require every time: Int { post.holder(time) == twin.holder(time) }

  claim post.stints == twin.stints

  prove every stint in post.stints { twin.stints.has(stint) } by {
    stint_is_shared(a, b, post, twin, stint)
  }

  prove every stint in twin.stints { post.stints.has(stint) } by {
    stint_is_shared(b, a, twin, post, stint)
  }
}

proof fn stint_is_shared(a: Roster, b: Roster, post: Post, twin: Post, stint: Stint) {
  require a.starts_at == b.starts_at, a.posts.has(post), b.posts.has(twin), post.stints.has(stint)
  require every time: Int { post.holder(time) == twin.holder(time) }

  claim twin.stints.has(stint)

  starts_with_change(a, post, stint)
  if twin.stints.first_where(each => each.span.has(stint.span.start)) is some(other) {
    starts_with_change(b, twin, other)
    prove other.holder == stint.holder
  }
}
