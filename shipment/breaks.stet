// The readings that broke an option's holds.

part of shipment

pub spec fn Shipment.is_break(self, rule: Rule, warm: WarmReading) -> Bool {
  any monitor in @monitors { monitor.is_break(rule, @roster, warm) }
}

// Whether these are exactly an option's breaks, each once, by time and then by probe.
pub spec fn Shipment.has_breaks(self, rule: Rule, breaks: [WarmReading]) -> Bool {
  (every warm: WarmReading { breaks.has(warm) == @is_break(rule, warm) })
    and every i in 0..breaks.size, j in 0..i {
      breaks[j].at < breaks[i].at
        or (breaks[j].at == breaks[i].at and @roster.lists_before(breaks[j].probe, breaks[i].probe))
    }
}

// Returns the readings that broke holds for an option, earliest first.
pub fn Shipment.breaks(self, rule: Rule) -> List<WarmReading> {
  proved require @rules.has(rule)

  claim @has_breaks(rule, result)

  var found = List<WarmReading>()
  for done, monitor in @monitors {
    invariant every warm in found {
      any i in 0..done { @monitors[i].is_break(rule, @roster, warm) }
    }

    invariant every i in 0..done, warm: WarmReading {
      if @monitors[i].is_break(rule, @roster, warm) { found.has(warm) }
    }

    invariant every i in 0..found.size, j in 0..i {
      if found[j].at == found[i].at { @roster.lists_before(found[j].probe, found[i].probe) }
    }

    found += monitor.breaks(rule, @roster, 0, monitor.history.samples.size)
  }

  found.sorted_by(reading => reading.at)
}

// Whether a warm reading is for the same probe as `reading`, and is that one or the next.
pub spec fn Shipment.is_near(self, reading: Reading, warm: WarmReading) -> Bool {
  reading.probe == warm.probe and any monitor in @monitors {
    monitor.probe.id == warm.probe and monitor.leads_up_to(reading.at, warm)
  }
}

// Returns the breaks that a recorded reading may have revealed. It may be one itself, or show that
// the fruit was cold just before its probe's next sample.
pub fn Shipment.breaks_near(self, rule: Rule, reading: Reading) -> List<WarmReading> {
  proved require @rules.has(rule)
  proved require @has_probe(reading.probe)

  claim every warm in result { @is_break(rule, warm) }
  claim every warm: WarmReading {
    if @is_break(rule, warm) and @is_near(reading, warm) { result.has(warm) }
  }

  monitor = @monitors[@find_probe(reading.probe) else panic("the reading was recorded")]
  from = monitor.history.position(reading.at)
  monitor.breaks(rule, @roster, from, min(from + 2, monitor.history.samples.size))
}
