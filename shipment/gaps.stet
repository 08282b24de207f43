// The silences that are too long for an option.

part of shipment

pub spec fn Shipment.is_gap(self, rule: Rule, now: Int, gap: Gap) -> Bool {
  any post in @roster.posts { cover.is_gap(post, @monitors, rule, now, gap) }
}

// Whether these are exactly an option's gaps, each once, by start and then by probe.
pub spec fn Shipment.has_gaps(self, rule: Rule, now: Int, gaps: [Gap]) -> Bool {
  (every gap: Gap { gaps.has(gap) == @is_gap(rule, now, gap) })
    and every i in 0..gaps.size, j in 0..i {
      gaps[j].start < gaps[i].start
        or (gaps[j].start == gaps[i].start and @roster.lists_before(gaps[j].probe, gaps[i].probe))
    }
}

// Returns the gaps that are too long for an option, earliest first.
pub fn Shipment.gaps(self, rule: Rule, now: Int) -> List<Gap> {
  proved require @rules.has(rule)

  claim @has_gaps(rule, now, result)

  var found = List<(Gap, Int)>()
  for done, post in @roster.posts {
    invariant every (gap, holder) in found {
      @is_gap(rule, now, gap) and @monitors.get(holder)?.probe.id == some(gap.probe)
    }

    invariant every (gap, holder) in found {
      gap.start >= @starts_at and any i in 0..done {
        @roster.posts[i].holder(min(gap.start, latest_time)) == holder
      }
    }

    invariant every i in 0..done, gap: Gap {
      if cover.is_gap(@roster.posts[i], @monitors, rule, now, gap) {
        any (each, _) in found { each == gap }
      }
    }

    invariant every i in 0..found.size, j in 0..i {
      found[j].0.start != found[i].0.start or found[j].1 != found[i].1
    }

    found += cover.gaps(post, @monitors, rule, now)
  }

  // A probe's position in the plan settles a tie.
  in_order = found.sorted_by(((gap, holder)) => (gap.start, holder))
  prove every i in 0..in_order.size, j in 0..i {
    in_order[j].0.start < in_order[i].0.start
      or (in_order[j].0.start == in_order[i].0.start and in_order[j].1 < in_order[i].1)
  }

  in_order.map(((gap, _)) => gap)
}
