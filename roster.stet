// Which probe holds each post, and when.

part proofs/roster

import ./periods { Period }
import ./plan { Probe }
import ./units { ProbeId, Time, latest_time }

// From the second `at` on, the new probe holds the old one's post, and the old one is a spare.
pub data Handover { old_probe: ProbeId, new_probe: ProbeId, at: Int }

// Why a handover was refused. It's the first of these that applies.
pub type BadHandover =
  | unknown_probe
  // It's before the shipment's start, or after the year 9999.
  | bad_time
  // One of the probes already has a handover at that time or later.
  | out_of_order
  // The old probe holds no post then.
  | no_post
  // The new probe holds one then.
  | not_spare

// Why a handover couldn't be cancelled.
pub type BadCancellation =
  // No handover on record has just those probes and that time.
  | not_recorded
  // One of its probes has a later handover, which has to be cancelled first.
  | out_of_order

// A time for which one probe holds a post.
pub data Shift {
  // The id of the required probe that began with the post.
  post: ProbeId,
  probe: ProbeId,
  // The first and the last second.
  start: Time,
  end: Time,
}

// One probe's turn at a post. `holder` is the probe's position in the plan, and not its id. The
// caller sees each stint as a Shift.
pub data Stint { holder: Int, span: Period }

pub type Post {
  pub readonly id: ProbeId,
  pub readonly starts_at: Time,
  pub readonly stints: List<Stint>,
}
  // It has exactly one holder at each second from the start.
  claim every i in 0..@stints.size, j in 0..i { @stints[j].span.end < @stints[i].span.start }
  claim every stint in @stints { stint.span.start >= @starts_at }
  claim every time in @starts_at..=latest_time {
    any stint in @stints { stint.span.has(time) }
  }

// The position of the probe that holds the post at this second, or -1 if it's outside the voyage.
pub spec fn Post.holder(self, time: Int) -> Int {
  opaque

  claim every stint in @stints {
    if stint.span.has(time) { result == stint.holder }
  }

  claim if not @starts_at <= time <= latest_time { result == -1 }

  @stints.first_where(stint => stint.span.has(time))?.holder else -1
}

// The id of the probe that holds the post until this second. At the start, that's the one that
// began with it.
pub spec fn Post.probe_before(self, probes: [ProbeId], time: Int) -> ProbeId? {
  if time == @starts_at { @id } else { probes.get(@holder(time - 1)) }
}

// How the post changes hands at this second, if it does.
pub spec fn Post.change_at(self, probes: [ProbeId], at: Int) -> Handover? {
  opaque

  old_probe = try @probe_before(probes, at)
  new_probe = try probes.get(@holder(at))
  if old_probe == new_probe { none } else { Handover { old_probe, new_probe, at } }
}

fn Post.new(id: ProbeId, starts_at: Time, holder: Int) -> Post {
  whole = Stint { holder, span: Period { start: starts_at, end: latest_time } }
  Post { id, starts_at, stints: [whole] }
}

fn Post.final_stint(self) -> Stint {
  claim @stints.has(result) and result.span.end == latest_time

  @stints[@stints.size - 1]
}

// Gives the post to another probe from `at`, which is in its final stint.
fn Post.pass_to(edit self, holder: Int, at: Time) {
  proved require @final_stint().span.has(at)

  claim @id == old @id and @starts_at == old @starts_at
  claim every time: Int {
    @holder(time) == if at <= time <= latest_time { holder } else { (old self).holder(time) }
  }

  final = @final_stint()
  @stints.truncate(@stints.size - 1)
  if final.span.start < at {
    @stints.push(Stint { ..final, span: Period { start: final.span.start, end: at - 1 } })
  }

  @stints.push(Stint { holder, span: Period { start: at, end: latest_time } })
}

// Gives the final stint back to the probe that had the post before. That probe has no stint of its
// own if it handed over at the very start.
fn Post.pass_back(edit self, holder: Int) {
  spec at = (old self).final_stint().span.start

  proved require @final_stint().span.start == @starts_at
    or @holder(@final_stint().span.start - 1) == holder

  claim @id == old @id and @starts_at == old @starts_at
  claim every time: Int {
    @holder(time) == if at <= time <= latest_time { holder } else { (old self).holder(time) }
  }

  _ = @stints.pop()
  start = @stints.pop()?.span.start else @starts_at
  @stints.push(Stint { holder, span: Period { start, end: latest_time } })
}

pub type Roster {
  pub readonly starts_at: Time,
  // The ids of all of the plan's probes, in its order.
  pub readonly probes: List<ProbeId>,
  pub readonly posts: List<Post>,
  pub readonly handovers: List<Handover> = [],
}
  claim every post in @posts { post.starts_at == @starts_at }
  claim every post in @posts, stint in post.stints { 0 <= stint.holder < @probes.size }
  claim every i in 0..@probes.size, j in 0..i { @probes[i] != @probes[j] }
  claim every i in 0..@posts.size, j in 0..i { @lists_before(@posts[j].id, @posts[i].id) }

  // No probe ever holds two posts at once.
  claim every i in 0..@posts.size, j in 0..i, time in @starts_at..=latest_time {
    @posts[i].holder(time) != @posts[j].holder(time)
  }

  claim every post in @posts { @probes.has(post.id) }
  claim are_changes_of(@handovers, @posts, @probes)
  claim are_in_turn(@handovers)

  // Each stint is as long as it can be.
  claim every post in @posts, stint in post.stints {
    post.holder(stint.span.end + 1) != stint.holder
  }

// Whether the handovers are just the times that a post changes hands.
pub spec fn are_changes_of(handovers: [Handover], posts: [Post], probes: [ProbeId]) -> Bool {
  opaque

  (every post in posts, time: Int {
    if post.change_at(probes, time) is some(handover) { handovers.has(handover) }
  })
    and every handover in handovers {
      any post in posts { post.change_at(probes, handover.at) == some(handover) }
    }
}

// Whether each probe's handovers are in order of time, with no two in one second.
pub spec fn are_in_turn(handovers: [Handover]) -> Bool {
  opaque

  every i in 0..handovers.size, j in 0..i {
    if handovers[j].shares_probe_with(handovers[i]) { handovers[j].at < handovers[i].at }
  }
}

// Whether one probe comes before another in the plan.
pub spec fn Roster.lists_before(self, first: ProbeId, second: ProbeId) -> Bool {
  any i in 0..@probes.size, j in 0..i { @probes[j] == first and @probes[i] == second }
}

pub spec fn Handover.shares_probe_with(self, other: Handover) -> Bool {
  @old_probe == other.old_probe
    or @old_probe == other.new_probe
    or @new_probe == other.old_probe
    or @new_probe == other.new_probe
}

// Whether it has the same start, probes and posts, whoever holds them.
pub spec fn Roster.has_plan_of(self, other: Roster) -> Bool {
  @starts_at == other.starts_at
    and @probes == other.probes
    and @posts.size == other.posts.size
    and every i in 0..@posts.size { @posts[i].id == other.posts[i].id }
}

// Whether the probe at this position has a handover at this second.
pub spec fn Roster.has_handover(self, holder: Int, time: Int) -> Bool {
  @probes.get(holder) is some(probe) and any handover in @handovers {
    handover.at == time and (handover.old_probe == probe or handover.new_probe == probe)
  }
}

// Whether a probe is at a post at this second.
pub spec fn Roster.is_posted(self, probe: ProbeId, post: ProbeId, time: Int) -> Bool {
  any each in @posts {
    each.id == post and @probes.get(each.holder(time)) == some(probe)
  }
}

pub spec fn Roster.is_spare(self, probe: ProbeId, time: Int) -> Bool {
  every post in @posts { @probes.get(post.holder(time)) != some(probe) }
}

// Whether each required probe holds its own post for the whole voyage, and there are no others.
pub spec fn Roster.is_new(self, starts_at: Int, probes: [Probe]) -> Bool {
  @handovers.is_empty() and every time in starts_at..=latest_time, probe: ProbeId, post: ProbeId {
    @is_posted(probe, post, time)
      == (probe == post and any each in probes { each.id == probe and each.is_required })
  }
}

pub fn Roster.new(starts_at: Time, probes: [Probe]) -> Roster {
  proved require plan.are_good_probes(probes)

  claim result.is_new(starts_at, probes) and result.posts.size > 0
  claim result.starts_at == starts_at and result.probes == probes.map(probe => probe.id)

  var posts = List<Post>()
  for holder, probe in probes {
    invariant every post in posts {
      post.starts_at == starts_at
        and post.stints.size == 1
        and post.stints[0].span == Period { start: starts_at, end: latest_time }
        and 0 <= post.stints[0].holder < holder
        and probes[post.stints[0].holder].id == post.id
        and probes[post.stints[0].holder].is_required
    }

    invariant every i in 0..posts.size, j in 0..i {
      posts[j].stints[0].holder < posts[i].stints[0].holder
    }

    invariant every i in 0..holder {
      if probes[i].is_required {
        any post in posts { post.id == probes[i].id }
      }
    }

    if probe.is_required { posts.push(Post.new(probe.id, starts_at, holder)) }
  }

  Roster { starts_at, probes: probes.map(probe => probe.id), posts }
}

fn Handover.involves(self, probe: ProbeId) -> Bool { @old_probe == probe or @new_probe == probe }

// Whether either of a handover's probes has one on record that's later than `time`.
fn Roster.has_later_handover(self, handover: Handover, time: Int) -> Bool {
  claim result == any other in @handovers { other.at > time and other.shares_probe_with(handover) }

  @handovers.any(other => {
    other.at > time and (other.involves(handover.old_probe) or other.involves(handover.new_probe))
  })
}

// Why a handover has to be refused, if it does.
pub spec fn Roster.refusal(self, handover: Handover) -> BadHandover? {
  Handover { old_probe, new_probe, at } = handover
  is_too_early = any other in @handovers { other.at >= at and other.shares_probe_with(handover) }

  if @handovers.has(handover) { return none }
  if not @probes.has(old_probe) or not @probes.has(new_probe) { return :unknown_probe }
  if at < @starts_at or at > 253_402_300_799 { return :bad_time }
  if is_too_early { return :out_of_order }
  if @is_spare(old_probe, at) { return :no_post }
  if not @is_spare(new_probe, at) { return :not_spare }
  none
}

// Whether the only change since `before` is that, from the handover's second on, the new probe
// holds the post that the old one held then.
pub spec fn Roster.is_handover_of(self, before: Roster, handover: Handover) -> Bool {
  Handover { old_probe, new_probe, at } = handover
  @handovers == before.handovers + [handover] and every probe: ProbeId, post: ProbeId, time: Time {
    is_passed = time >= at and before.is_posted(old_probe, post, at)
    @is_posted(probe, post, time)
      == if is_passed { probe == new_probe } else { before.is_posted(probe, post, time) }
  }
}

// Returns the roster as it is once a handover has been recorded.
pub fn Roster.after(self, handover: Handover) -> Roster fails BadHandover {
  claim succeeds == (@refusal(handover) is none)
  claim if fails BadHandover(reason) { @refusal(handover) == some(reason) }
  claim if succeeds {
    if @handovers.has(handover) { result == self } else { result.is_handover_of(self, handover) }
  }

  claim if succeeds { result.has_plan_of(self) }

  if @handovers.has(handover) { return self }

  leaving = @probes.find(handover.old_probe) else fail :unknown_probe
  coming = @probes.find(handover.new_probe) else fail :unknown_probe
  if not @starts_at <= handover.at <= latest_time { fail :bad_time }
  if @has_later_handover(handover, handover.at - 1) { fail :out_of_order }

  proof both_stay_put(self, handover, leaving, coming)
  prove every post in @posts { post.final_stint().holder == post.holder(latest_time) }
  vacated = @final_post_of(leaving) else fail :no_post
  if @final_post_of(coming) is not none { fail :not_spare }

  proof starts_with_change(self, @posts[vacated], @posts[vacated].final_stint())
  var posts = copy @posts
  posts[vacated].pass_to(coming, handover.at)
  proof changes_only_then(@posts[vacated], posts[vacated], @probes, coming, handover.at)
  proof has_no_change(self, @posts[vacated], handover)
  proof gains_change(self, posts, vacated, handover)
  proof comes_in_turn(@handovers, handover)
  Roster { ..copy self, posts, handovers: copy @handovers + [handover] }
}

// Why a handover can't be cancelled, if it can't.
pub spec fn Roster.refusal_to_cancel(self, handover: Handover) -> BadCancellation? {
  is_followed = any other in @handovers {
    other.at > handover.at and other.shares_probe_with(handover)
  }

  if not @handovers.has(handover) { return :not_recorded }
  if is_followed { return :out_of_order }
  none
}

// Whether the only change since `before` is that a handover is off the record, and that its old
// probe keeps the post that the new one took.
pub spec fn Roster.is_cancellation_of(self, before: Roster, handover: Handover) -> Bool {
  Handover { old_probe, new_probe, at } = handover
  @handovers == before.handovers.filter(other => other != handover)
    and every probe: ProbeId, post: ProbeId, time: Time {
      is_kept = time >= at and before.is_posted(new_probe, post, at)
      @is_posted(probe, post, time)
        == if is_kept { probe == old_probe } else { before.is_posted(probe, post, time) }
    }
}

// Returns the roster as it would be if a handover had never been recorded.
pub fn Roster.without(self, handover: Handover) -> Roster fails BadCancellation {
  claim succeeds == (@refusal_to_cancel(handover) is none)
  claim if fails BadCancellation(reason) { @refusal_to_cancel(handover) == some(reason) }
  claim if succeeds {
    result.is_cancellation_of(self, handover) and result.has_plan_of(self)
  }

  if not @handovers.has(handover) { fail :not_recorded }

  // The next handover of either probe depends on this one. Without it, the old probe would take a
  // second post, or the new one would hand over a post that it never had.
  if @has_later_handover(handover, handover.at) { fail :out_of_order }

  proof is_of_plan(self, handover)
  returning = @probes.find(handover.old_probe) else panic("the handover was accepted")
  leaving = @probes.find(handover.new_probe) else panic("the handover was accepted")

  proof both_stay_put(self, handover, returning, leaving)
  prove every post in @posts { post.holder(handover.at) != returning } by {
    leaves_a_spare(self, handover, post)
  }

  taken = @final_post_of(leaving) else panic("the new probe has no later handover")

  proof is_change_of(self, handover, @posts[taken])
  proof starts_with_change(self, @posts[taken], @posts[taken].final_stint())
  prove @posts[taken].final_stint().span.start == handover.at
  var posts = copy @posts
  posts[taken].pass_back(returning)
  proof changes_only_then(@posts[taken], posts[taken], @probes, returning, handover.at)
  proof loses_change(self, posts, taken, handover)
  proof stay_in_turn(@handovers, handover)
  Roster { ..copy self, posts, handovers: @handovers.filter(other => other != handover) }
}

// Returns the position of the post that a probe holds after the last of its handovers.
fn Roster.final_post_of(self, holder: Int) -> Int? {
  claim if result is some(i) {
    0 <= i < @posts.size and @posts[i].holder(latest_time) == holder
  }

  claim if result is none {
    every post in @posts { post.holder(latest_time) != holder }
  }

  @posts.find_where(post => post.final_stint().holder == holder)
}

// Whether one of a probe's stints has every second from `start` to `end`.
pub fn Roster.is_on_duty(self, probe: ProbeId, start: Int, end: Int) -> Bool {
  proved require start <= end

  claim result == @has_stint_over(probe, start, end)

  @posts.any(post => post.stints.any(stint => {
    @probes[stint.holder] == probe and stint.span.start <= start and end <= stint.span.end
  }))
}

pub spec fn Roster.has_stint_over(self, probe: ProbeId, start: Int, end: Int) -> Bool {
  any post in @posts, stint in post.stints {
    @probes[stint.holder] == probe and stint.span.has(start) and stint.span.has(end)
  }
}

// Whether a probe holds a post at every second of a shift, and not just before it or just after.
pub spec fn Roster.is_shift(self, shift: Shift) -> Bool {
  Shift { post, probe, start, end } = shift
  start <= end
    and (every time in start..=end { @is_posted(probe, post, time) })
    and not @is_posted(probe, post, start - 1)
    and not @is_posted(probe, post, end + 1)
}

// Whether these are whole shifts that leave nothing out, by post and then by time.
pub spec fn Roster.has_shifts(self, shifts: [Shift]) -> Bool {
  (every shift in shifts { @is_shift(shift) })
    and (every post in @posts, time in @starts_at..=latest_time {
      any shift in shifts { shift.post == post.id and shift.start <= time <= shift.end }
    })
    and every i in 0..shifts.size, j in 0..i {
      @lists_before(shifts[j].post, shifts[i].post)
        or (shifts[j].post == shifts[i].post and shifts[j].end < shifts[i].start)
    }
}

// Returns the shifts in the plan's order of posts, and then earliest first.
pub fn Roster.shifts(self) -> List<Shift> {
  claim @has_shifts(result)

  var found = List<Shift>()
  for done, post in @posts {
    invariant every shift in found {
      @is_shift(shift) and any i in 0..done { shift.post == @posts[i].id }
    }

    invariant every i in 0..done, time in @starts_at..=latest_time {
      any shift in found {
        shift.post == @posts[i].id and shift.start <= time <= shift.end
      }
    }

    found += @shifts_at(post)
  }

  found
}

fn Roster.shifts_at(self, post: Post) -> List<Shift> {
  proved require @posts.has(post)

  claim every shift in result { shift.post == post.id and @is_shift(shift) }
  claim every i in 0..result.size, j in 0..i { result[j].end < result[i].start }
  claim every time in @starts_at..=latest_time {
    any shift in result { shift.start <= time <= shift.end }
  }

  post.stints.map(stint => Shift {
    post: post.id,
    probe: @probes[stint.holder],
    start: stint.span.start,
    end: stint.span.end,
  })
}
