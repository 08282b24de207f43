part of roster

proof fn starts_with_change(roster: Roster, post: Post, stint: Stint) {
  require roster.posts.has(post), post.stints.has(stint)

  claim post.holder(stint.span.start - 1) != stint.holder
  claim stint.span.start == roster.starts_at or roster.has_handover(stint.holder, stint.span.start)
}

// A probe with no later handover neither gains a post nor loses one.
proof fn stays_put(roster: Roster, post: Post, holder: Int, from: Int, time: Int) {
  require roster.posts.has(post), roster.starts_at <= from <= time <= latest_time
  require every later in from + 1..=time { not roster.has_handover(holder, later) }

  claim (post.holder(time) == holder) == (post.holder(from) == holder)

  decreases time - from

  if time > from { stays_put(roster, post, holder, from, time - 1) }
}
