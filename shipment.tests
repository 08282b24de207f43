import ./helpers { open_gap, plain_probes }

const terms = Option { id: 1, limit: 1000, duration: 20, max_gap: 10 }

const terms_rule = plan.rules_of([terms])[0]

// Probes 2 and 3 are required, and probe 3 hands over to 1 at second 25.
fn new_shipment(option: Option = terms) -> Shipment {
  var shipment = Shipment.new(0, plain_probes([1, 2, 3], required: [2, 3]), [option])
  shipment.hand_over(Handover { old_probe: 3, new_probe: 1, at: 25 })
  shipment
}

fn Shipment.hear(edit self, probe: ProbeId, times: [Int], temperature: i32) {
  _ = @record(times.map(at => Reading { probe, at, temperature }))
}

// Probe 1's reading at 30 is the one that covers the end of this hold.
const early_hold = Hold { option: 1, start: 2, met_at: 22, end: 22 }

fn held_shipment() -> Shipment {
  var shipment = new_shipment()
  shipment.hear(2, [2, 12, 22], 0)
  shipment.hear(3, [0, 10, 20], 0)
  shipment.hear(1, [30], 0)
  shipment
}

test "a hold needs every post, whichever probes held it" {
  expect held_shipment().holds(terms_rule) == [early_hold]
}

test "a post's outlook goes by the closings of the probe that holds it" {
  var shipment = new_shipment()
  shipment.close_gaps(3, latest_time)
  expect shipment.outlook(terms_rule) == :possible(45)
  shipment.close_gaps(1, latest_time)
  expect shipment.outlook(terms_rule) == :impossible
}

test "the search for a spoiler follows the post past a handover, and not the probe" {
  was = held_shipment()
  var shipment = copy was
  shipment.hear(3, [25], 3000)
  shipment.hear(1, [24], 3000)
  expect shipment.find_spoiler(proof_only(was), terms_rule, early_hold) is none

  shipment.hear(1, [27], 3000)
  expect shipment.find_spoiler(proof_only(was), terms_rule, early_hold)
    == some(WarmReading { option: 1, probe: 1, at: 27, temperature: 3000 })
}

test "of two spoilers in one second, the first probe in the plan is named" {
  was = held_shipment()
  var shipment = copy was
  shipment.hear(3, [15], 3000)
  shipment.hear(1, [15], 3000)
  expect shipment.find_spoiler(proof_only(was), terms_rule, early_hold)?.probe == 1
}

// Probe 3 hands over to 1 at second 25, and a gap may be as long as a hold.
fn breaks_among(probe: ProbeId, warm_times: [Int]) -> List<Int> {
  var shipment = new_shipment(Option { ..terms, duration: 30, max_gap: 30 })
  shipment.hear(probe, warm_times, 3000)
  shipment.breaks(shipment.rules[0]).map(warm => warm.at)
}

test "a first reading is forgiven only if its probe has held a post since the start" {
  expect breaks_among(3, [24]) == []
  expect breaks_among(3, [25]) == [25]
  expect breaks_among(1, [25]) == [25]
}

test "a spell goes on for as long as a gap may be, whether or not its probe holds a post" {
  expect breaks_among(3, [0, 24]) == []
  expect breaks_among(3, [0, 30]) == []
  expect breaks_among(3, [0, 31]) == [31]
  expect breaks_among(1, [25, 40]) == [25]
  expect breaks_among(1, [24, 54]) == [24]
  expect breaks_among(1, [24, 55]) == [24, 55]
}

test "a gap that crosses a handover comes in pieces, however short" {
  var shipment = new_shipment()
  shipment.hear(2, [5, 15, 25, 35], 0)
  shipment.hear(3, [5, 15], 0)
  expect shipment.gaps(terms_rule, 25) == []
  expect shipment.gaps(terms_rule, 26) == [open_gap(3, 16, 24), open_gap(1, 25, 26)]

  shipment.hear(1, [26], 0)
  expect shipment.gaps(terms_rule, 30) == [open_gap(3, 16, 24), open_gap(1, 25, 25)]
}

test "pieces that start together come in the order of their probes, and not of their posts" {
  var shipment = new_shipment()
  shipment.hear(2, [4, 14, 24], 0)
  shipment.hear(3, [4, 14, 24], 0)
  expect shipment.gaps(terms_rule, 40) == [open_gap(1, 25, 40), open_gap(2, 25, 40)]
}

test "the last gap runs up to now, even after the year 9999" {
  now = each(latest_time, latest_time + 1, Int.max_value())
  expect new_shipment().gaps(terms_rule, now)
    == [open_gap(2, 0, now), open_gap(3, 0, 24), open_gap(1, 25, now)]
  expect new_shipment().gaps(terms_rule, Int.min_value()) == []
}
