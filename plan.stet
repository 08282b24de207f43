// What a shipment has to meet, as the caller gives it. The numbers are plain, so that a bad one
// gets an error and doesn't stop the caller's process.

import ./rule { Rule }
import ./units { OptionId, ProbeId, Seconds, coldest_reading, latest_time, longest_gap, max_offset }

pub data Probe {
  id: ProbeId,
  // Added to each of the probe's readings, in thousandths of a degree Celsius.
  offset: i32,
  // A required probe begins with a post, and each post has to be covered for the whole hold. Any
  // probe's reading can break it.
  is_required: Bool,
}

// One way to meet a buyer's terms.
pub data Option {
  id: OptionId,
  // The warmest that a reading may be, with its offset, in thousandths of a degree Celsius.
  limit: i32,
  // How long the hold has to last, in seconds.
  duration: Int,
  // The most seconds that may pass between two readings of a post. It can't be more than
  // `duration`, or than `longest_gap`.
  max_gap: Int,
}

// Why a plan was refused. A number is the id of the probe or the option that's at fault.
pub type BadPlan =
  | bad_start
  | no_required_probe
  | no_options
  | repeated_probe(ProbeId)
  | repeated_option(OptionId)
  | bad_limit(OptionId)
  | bad_duration(OptionId)
  // The option's `max_gap` is under a second, or is more than its `duration` or `longest_gap`.
  | bad_max_gap(OptionId)
  // The probe's offset is beyond `max_offset` either way, or puts even `coldest_reading` over an
  // option's limit.
  | bad_offset(ProbeId)

pub spec fn are_good_probes(probes: [Probe]) -> Bool {
  (any probe in probes { probe.is_required })
    and every i in 0..probes.size, j in 0..i { probes[i].id != probes[j].id }
}

pub spec fn are_good_options(options: [Option]) -> Bool {
  options.size > 0
    and (every i in 0..options.size, j in 0..i { options[i].id != options[j].id })
    and every option in options {
      option.limit >= coldest_reading
        and 1 <= option.duration <= latest_time
        and 1 <= option.max_gap <= min(option.duration, 86_400)
    }
}

pub spec fn can_read_cold(probe: Probe, limit: Int) -> Bool {
  coldest_reading + probe.offset <= limit
}

pub spec fn are_good_offsets(probes: [Probe]) -> Bool {
  every probe in probes { -max_offset <= probe.offset <= max_offset }
}

pub spec fn is_good_plan(starts_at: Int, probes: [Probe], options: [Option]) -> Bool {
  0 <= starts_at <= latest_time
    and are_good_probes(probes)
    and are_good_options(options)
    and are_good_offsets(probes)
    and every probe in probes, option in options { can_read_cold(probe, option.limit) }
}

pub spec fn BadPlan.is_true_of(self, starts_at: Int, probes: [Probe], options: [Option]) -> Bool {
  match self {
    :bad_start => starts_at < 0 or starts_at > latest_time
    :no_required_probe => every probe in probes { not probe.is_required }
    :no_options => options.is_empty()
    :repeated_probe(id) => any i in 0..probes.size, j in 0..i {
      probes[i].id == id and probes[j].id == id
    }
    :repeated_option(id) => any i in 0..options.size, j in 0..i {
      options[i].id == id and options[j].id == id
    }
    :bad_limit(id) => any option in options { option.id == id and option.limit <= -40_000 }
    :bad_duration(id) => any option in options {
      option.id == id and not 1 <= option.duration <= latest_time
    }
    :bad_max_gap(id) => any option in options {
      option.id == id and not 1 <= option.max_gap <= min(option.duration, 86_400)
    }
    :bad_offset(id) => any probe in probes, option in options {
      probe.id == id and not (-5000 <= probe.offset <= 5000 and can_read_cold(probe, option.limit))
    }
  }
}

pub fn check_probes(probes: [Probe]) fails BadPlan {
  claim succeeds == are_good_probes(probes)

  // With nothing to cover it, a hold would be complete before any reading had arrived.
  if not probes.any(probe => probe.is_required) { fail :no_required_probe }

  var seen = Set<ProbeId>()
  for done, probe in probes {
    invariant every id in seen {
      any i in 0..done { probes[i].id == id }
    }

    if seen.has(probe.id) { fail :repeated_probe(probe.id) }
    seen.add(probe.id)
  }
}

pub spec fn are_rules_of(rules: [Rule], options: [Option]) -> Bool {
  rules.size == options.size and every i in 0..rules.size {
    rules[i].option == options[i].id
      and rules[i].position == i
      and rules[i].limit == options[i].limit
      and rules[i].duration == options[i].duration
      and rules[i].max_gap == options[i].max_gap
  }
}

pub fn rules_of(options: [Option]) -> List<Rule> fails BadPlan {
  claim if succeeds { are_rules_of(result, options) }
  claim succeeds == are_good_options(options)

  if options.is_empty() { fail :no_options }

  var seen = Set<OptionId>()
  for done, option in options {
    invariant every id in seen {
      any i in 0..done { options[i].id == id }
    }

    invariant every i in 0..done { seen.has(options[i].id) }
    invariant every i in 0..done, j in 0..i { options[i].id != options[j].id }

    if seen.has(option.id) { fail :repeated_option(option.id) }
    seen.add(option.id)
  }

  List.filled_by(options.size, position => rule_of(options[position], position))
}

fn rule_of(option: Option, position: Int) -> Rule fails BadPlan {
  if option.limit < coldest_reading { fail :bad_limit(option.id) }
  duration = Seconds.of(option.duration) else fail :bad_duration(option.id)
  max_gap = Seconds.of(option.max_gap) else fail :bad_max_gap(option.id)

  // One of the two is likely in the wrong unit, and a few readings would complete a hold.
  if max_gap > min(duration, longest_gap) { fail :bad_max_gap(option.id) }
  Rule { option: option.id, position, limit: option.limit, duration, max_gap }
}

// A mistyped offset could make warm fruit look cold. And a probe that can never read cold would
// leave the caller waiting for a time that can't be reached.
pub fn check_offsets(probes: [Probe], rules: [Rule]) fails BadPlan {
  claim succeeds
    == (are_good_offsets(probes)
      and every probe in probes, rule in rules { can_read_cold(probe, rule.limit) })

  for probe in probes {
    if not -max_offset <= probe.offset <= max_offset { fail :bad_offset(probe.id) }
    coldest = coldest_reading + Int(probe.offset)
    if rules.any(rule => coldest > rule.limit) { fail :bad_offset(probe.id) }
  }
}
