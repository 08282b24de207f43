// Which probe holds each post, and when.

import ./periods { Period }
import ./plan { Probe }
import ./units { Time, latest_time }

// From the second `at` on, the new probe holds the old one's post, and the old one is a spare.
pub data Handover { old_probe: Int, new_probe: Int, at: Int }

// Why a handover was refused. It's the first of these that applies.
pub type BadHandover =
  | unknown_probe
  // It's before the shipment's start, or after the year 9999.
  | bad_time
  // One of the probes already has a handover at that time or later.
  | out_of_order
  // The old probe holds no post then.
  | no_post
  // The new probe holds one then.
  | not_spare

// A time for which one probe holds a post.
pub data Shift {
  // The id of the required probe that began with the post.
  post: Int,
  probe: Int,
  // The first and the last second.
  start: Time,
  end: Time,
}

// A shift as its post keeps it. `holder` is the probe's position in the plan.
pub data Stint { holder: Int, span: Period }

pub type Post {
  pub readonly id: Int,
  pub readonly starts_at: Time,
  pub readonly stints: List<Stint>,
}
  // It has exactly one holder at each second from the start.
  claim every i in 0..@stints.size, j in 0..i { @stints[j].span.end < @stints[i].span.start }
  claim every stint in @stints { stint.span.start >= @starts_at }
  claim every time in @starts_at..=latest_time {
    any stint in @stints { stint.span.has(time) }
  }

// The position of the probe that holds the post at this second, or -1 if it's outside the voyage.
pub spec fn Post.holder(self, time: Int) -> Int {
  @stints.first_where(stint => stint.span.has(time))?.holder else -1
}

fn Post.new(id: Int, starts_at: Time, holder: Int) -> Post {
  whole = Stint { holder, span: Period { start: starts_at, end: latest_time } }
  Post { id, starts_at, stints: [whole] }
}

fn Post.final_stint(self) -> Stint { @stints[@stints.size - 1] }

// Gives the post to another probe from `at`, which is in its final shift.
fn Post.pass_to(edit self, holder: Int, at: Time) {
  proved require @final_stint().span.has(at)

  final = @final_stint()
  @stints.truncate(@stints.size - 1)
  if final.span.start < at {
    @stints.push(Stint { ..final, span: Period { start: final.span.start, end: at - 1 } })
  }

  @stints.push(Stint { holder, span: Period { start: at, end: latest_time } })
}

pub type Roster {
  pub readonly starts_at: Time,
  // The ids of all of the plan's probes, in its order.
  pub readonly probes: List<Int>,
  pub readonly posts: List<Post>,
  pub readonly handovers: List<Handover> = [],
}
  claim every post in @posts { post.starts_at == @starts_at }
  claim every post in @posts, stint in post.stints { 0 <= stint.holder < @probes.size }

pub fn Roster.new(starts_at: Time, probes: [Probe]) -> Roster {
  var posts = List<Post>()
  for holder, probe in probes {
    if probe.is_required { posts.push(Post.new(probe.id, starts_at, holder)) }
  }

  Roster { starts_at, probes: probes.map(probe => probe.id), posts }
}

fn Handover.involves(self, probe: Int) -> Bool { @old_probe == probe or @new_probe == probe }

// Returns the roster as it is once a handover has been recorded.
pub fn Roster.after(self, handover: Handover) -> Roster fails BadHandover {
  if @handovers.has(handover) { return self }

  leaving = @probes.find(handover.old_probe) else fail :unknown_probe
  coming = @probes.find(handover.new_probe) else fail :unknown_probe
  if not @starts_at <= handover.at <= latest_time { fail :bad_time }
  for other in @handovers {
    is_related = other.involves(handover.old_probe) or other.involves(handover.new_probe)
    if is_related and other.at >= handover.at { fail :out_of_order }
  }

  // Neither probe has a later handover, so any post that it holds then, it holds to the end.
  vacated = @final_post_of(leaving) else fail :no_post
  if @final_post_of(coming) is not none { fail :not_spare }

  var posts = copy @posts
  posts[vacated].pass_to(coming, handover.at)
  Roster { ..copy self, posts, handovers: copy @handovers + [handover] }
}

// Returns the position of the post that a probe holds after the last of its handovers.
fn Roster.final_post_of(self, holder: Int) -> Int? {
  @posts.find_where(post => post.final_stint().holder == holder)
}

// Whether one of a probe's shifts has every second from `start` to `end`.
pub fn Roster.is_on_duty(self, probe: Int, start: Int, end: Int) -> Bool {
  proved require start <= end

  claim result == @has_shift_over(probe, start, end)

  @posts.any(post => post.stints.any(stint => {
    @probes[stint.holder] == probe and stint.span.start <= start and end <= stint.span.end
  }))
}

pub spec fn Roster.has_shift_over(self, probe: Int, start: Int, end: Int) -> Bool {
  any post in @posts, stint in post.stints {
    @probes[stint.holder] == probe and stint.span.has(start) and stint.span.has(end)
  }
}

// Returns the shifts in the plan's order of posts, and then earliest first.
pub fn Roster.shifts(self) -> List<Shift> {
  @posts.flat_map(post => post.stints.map(stint => Shift {
    post: post.id,
    probe: @probes[stint.holder],
    start: stint.span.start,
    end: stint.span.end,
  }))
}
