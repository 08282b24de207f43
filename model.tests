// A slow model that's written from the spec's words, and shares no code with the library. It keeps
// every reading that it's given, and judges each second by itself.

import ./monitor { Gap, WarmReading }
import ./plan { Option, Probe }
import ./roster { BadCancellation, BadHandover, Handover, Shift }
import ./shipment { Hold, Outlook, Reading }
import ./units { ProbeId }

pub data Model {
  starts_at: Int,
  probes: List<Probe>,
  // Tests stop early enough that a whole hold still fits between their last reading and this.
  horizon: Int,
  readings: List<Reading> = [],
  closings: List<(ProbeId, Int)> = [],
  handovers: List<Handover> = [],
}

pub fn Model.add(edit self, batch: [Reading]) {
  @readings.extend(
    batch.filter(reading => reading.at >= @starts_at and reading.temperature > -40_000)
  )
}

fn Model.posts(self) -> List<ProbeId> {
  @probes.filter(probe => probe.is_required).map(probe => probe.id)
}

// The probe that holds a post at each second.
fn Model.holders(self, post: ProbeId) -> List<ProbeId> {
  var holder = post, holders = List<ProbeId>()
  for time in 0..=@horizon {
    if @handovers.first_where(each => each.at == time and each.old_probe == holder) is some(found) {
      holder = found.new_probe
    }

    holders.push(holder)
  }

  holders
}

fn Model.post_of(self, probe: ProbeId, time: Int) -> ProbeId? {
  @posts().first_where(post => @holders(post)[time] == probe)
}

// Records a handover, or says why it's refused.
pub fn Model.hand_over(edit self, handover: Handover) -> BadHandover? {
  if @handovers.has(handover) { return none }

  pair = [handover.old_probe, handover.new_probe]
  if not pair.all(id => @probes.any(probe => probe.id == id)) { return :unknown_probe }
  if handover.at < @starts_at { return :bad_time }

  later = @handovers.filter(each => each.at >= handover.at)
  if later.any(each => pair.has(each.old_probe) or pair.has(each.new_probe)) {
    return :out_of_order
  }

  if @post_of(handover.old_probe, handover.at) is none { return :no_post }
  if @post_of(handover.new_probe, handover.at) is not none { return :not_spare }

  @handovers.push(handover)
  none
}

// Cancels a handover, or says why not. The others have to stay, so it's refused if one of them
// wouldn't have been accepted without it.
pub fn Model.cancel(edit self, handover: Handover) -> BadCancellation? {
  if not @handovers.has(handover) { return :not_recorded }

  var without = Model { starts_at: @starts_at, probes: @probes, horizon: @horizon }
  for other in @handovers {
    if other != handover and without.hand_over(other) is not none { return :out_of_order }
  }

  @handovers = without.handovers
  none
}

pub fn Model.shifts(self) -> List<Shift> {
  var shifts = List<Shift>()
  for post in @posts() {
    holders = @holders(post)
    var start = @starts_at
    for end in @starts_at..@horizon {
      if holders[end + 1] == holders[end] { continue }
      shifts.push(Shift { post, probe: holders[end], start, end })
      start = end + 1
    }

    shifts.push(Shift { post, probe: holders[start], start, end: 253_402_300_799 })
  }

  shifts
}

// The probe's warmest temperature at each second, with its offset.
fn Model.timeline(self, probe: Probe) -> List<Int?> {
  var seconds = List<Int?>()
  seconds.grow_by(@horizon + 1, none)
  for reading in @readings {
    if reading.probe != probe.id { continue }
    temperature = Int(reading.temperature) + probe.offset
    seconds[reading.at] = max(temperature, seconds[reading.at] else temperature)
  }

  seconds
}

// What a post's holder measured at each second.
fn Model.post_timeline(self, post: ProbeId) -> List<Int?> {
  timelines = Map.of(@probes, probe => (probe.id, @timeline(probe)))
  holders = @holders(post)
  List.filled_by(@horizon + 1, time => timelines[holders[time]][time])
}

fn is_warm(temperature: Int?, option: Option) -> Bool {
  temperature is some(degrees) and degrees > option.limit
}

fn is_covered(timeline: [Int?], option: Option, time: Int) -> Bool {
  before = timeline[..time + 1].find_last_where(each => each is not none) else return false
  after = time + (timeline[time..].find_where(each => each is not none) else return false)
  after - before <= option.max_gap
    and not is_warm(timeline[before], option)
    and not is_warm(timeline[after], option)
}

pub fn Model.holds(self, option: Option) -> List<Hold> {
  var is_good = List.filled_by(@horizon + 2, time => @starts_at <= time <= @horizon)
  for probe in @probes {
    timeline = @timeline(probe)
    for time in 0..=@horizon {
      if is_warm(timeline[time], option) { is_good[time] = false }
    }
  }

  for post in @posts() {
    timeline = @post_timeline(post)
    for time in 0..=@horizon {
      if not is_covered(timeline, option, time) { is_good[time] = false }
    }
  }

  var holds = List<Hold>(), start = 0
  for time, good in is_good {
    if good { continue }
    met_at = start + option.duration
    if met_at < time {
      holds.push(Hold { option: option.id, start, met_at, end: time - 1 })
    }

    start = time + 1
  }

  holds
}

pub fn Model.warm_readings(self, option: Option) -> List<WarmReading> {
  var found = List<WarmReading>()
  for probe in @probes {
    for at, measured in @timeline(probe) {
      if measured is some(temperature) and temperature > option.limit {
        found.push(WarmReading { option: option.id, probe: probe.id, at, temperature })
      }
    }
  }

  found.sorted_by(reading => reading.at)
}

// The first warm reading in the time that a hold needed. For a post, that time reaches
// out to its nearest reading on each side.
pub fn Model.spoiler(self, option: Option, hold: Hold) -> WarmReading? {
  @warm_readings(option).first_where(warm => {
    if hold.start <= warm.at <= hold.met_at { return true }
    timeline = @post_timeline(@post_of(warm.probe, warm.at) else return false)
    if warm.at < hold.start {
      timeline[warm.at + 1..=hold.start].all(each => each is none)
    } else {
      timeline[hold.met_at..warm.at].all(each => each is none)
    }
  })
}

fn Model.probe(self, id: ProbeId) -> Probe {
  @probes.first_where(each => each.id == id) else panic("no such probe")
}

pub fn Model.breaks(self, option: Option) -> List<WarmReading> {
  holders = @posts().map(post => @holders(post))
  @warm_readings(option).filter(warm => {
    probe = @probe(warm.probe)
    earlier = copy @timeline(probe)[..warm.at]
    previous = earlier.find_last_where(each => each is not none)

    // Whether the probe has held a post at every second since the start.
    var has_been_on_duty = true
    for time in @starts_at..=warm.at {
      if not holders.any(post => post[time] == probe.id) { has_been_on_duty = false }
    }

    match previous {
      some(last) => not is_warm(earlier[last], option) or warm.at > last + option.max_gap
      none => not has_been_on_duty or warm.at > @starts_at + option.max_gap
    }
  })
}

fn Model.is_open(self, probe: Probe, time: Int) -> Bool {
  not @closings.any(((id, through)) => id == probe.id and time <= through)
}

// Sends a freezing reading for every second that's still open, and sees when the option is met.
pub fn Model.outlook(self, option: Option) -> Outlook {
  if @holds(option).first() is some(hold) { return :met(hold.met_at) }

  var best = copy self
  for probe in @probes {
    for at in @starts_at..=@horizon {
      if @is_open(probe, at) {
        best.readings.push(Reading { probe: probe.id, at, temperature: -100 })
      }
    }
  }

  first = best.holds(option).first() else return :impossible
  :possible(first.met_at)
}

pub fn Model.gaps(self, option: Option, now: Int) -> List<Gap> {
  shifts = @shifts()
  var found = List<Gap>()
  for post in @posts() {
    timeline = @post_timeline(post)
    for start in @starts_at..=now {
      if timeline[start] is not none or (start > @starts_at and timeline[start - 1] is none) {
        continue
      }

      var end = start
      while end < now and timeline[end + 1] is none { end += 1 }

      // It's measured between the readings on each side, or else from the start or until now.
      if min(end + 1, now) - max(start - 1, @starts_at) <= option.max_gap { continue }
      for shift in shifts {
        (first, last) = (max(start, shift.start), min(end, shift.end))
        if shift.post != post or first > last { continue }
        is_open = @is_open(@probe(shift.probe), last)
        found.push(Gap { probe: shift.probe, start: first, end: last, is_open })
      }
    }
  }

  @probes.flat_map(probe => found.filter(gap => gap.probe == probe.id)).sorted_by(gap => gap.start)
}
