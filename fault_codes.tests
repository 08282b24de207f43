// Follows two-week shipments in which a probe sends a temperature that can't be true.

import ./coldhold { Refusal, Tracker }
import ./events { Forecast }
import ./helpers { fortnight, open_gap, pulp, reading }
import ./monitor { WarmReading }
import ./plan { Option, Probe }
import ./shipment { Hold, Reading }

const whole_fortnight = Hold { option: 1, start: 0, met_at: 1_209_600, end: 1_209_600 }

// A reading from probe 1 every `spacing` seconds, from second 0 to the end of the 14th day.
fn two_weeks(spacing: Int, temperature_at: fn(Int) -> i32) -> List<Reading> {
  List.filled_by(1_209_600 / spacing + 1, i => reading(1, i * spacing, temperature_at(i * spacing)))
}

fn too_cold_at(index: Int) -> Refusal { Refusal { index, reason: :too_cold } }

test "a probe that fails and sends its fault code completes no hold" {
  var tracker = Tracker.new(0, [pulp], [fortnight])
  update = tracker.add(two_weeks(3600, at => if at <= 48 * 3600 { 500 } else { -127_000 }))
  expect tracker.holds(1) == some([])
  expect update.events == [] and tracker.breaks(1) == some([])
  expect update.refused == List.filled_by(288, i => too_cold_at(49 + i))
  expect tracker.outlook(1) == some(:possible(1_209_600))
  expect tracker.gaps(1, 1_209_600) == some([open_gap(1, 172_801, 1_209_600)])
  expect tracker.close_gaps(1, 1_209_600)
    == [:forecast(Forecast { option: 1, outlook: :possible(2_419_201) })]
}

test "a fault code doesn't stop a hold if its neighbors are close enough together" {
  var tracker = Tracker.new(0, [pulp], [fortnight])
  update = tracker.add(two_weeks(1800, at => if at == 360_000 { -127_000 } else { 500 }))
  expect update.refused == [too_cold_at(200)]
  expect update.events.has(:completed(whole_fortnight))
  expect tracker.holds(1) == some([whole_fortnight])
}

test "fault codes leave a gap, which a late reading can fill" {
  var tracker = Tracker.new(0, [pulp], [fortnight])
  update = tracker.add(two_weeks(1800, at => if at is 360_000 | 361_800 { -127_000 } else { 500 }))
  expect update.refused == [too_cold_at(200), too_cold_at(201)]
  expect tracker.holds(1) == some([])
  expect tracker.gaps(1, 1_209_600) == some([open_gap(1, 358_201, 363_599)])
  expect tracker.add([reading(1, 360_000, 500)]).events.has(:completed(whole_fortnight))
}

test "a reading is too cold or not before its offset is added, for any probe" {
  is_required = each(true, false)
  reads_low = Probe { id: 2, offset: 5000, is_required }
  reads_high = Probe { id: 3, offset: -5000, is_required }
  var tracker = Tracker.new(0, [pulp, reads_low, reads_high], [fortnight])
  expect tracker.add([reading(2, 0, -40_000), reading(3, 0, -39_999)]).refused == [too_cold_at(0)]
}

test "the coldest reading that's believed can complete a hold" {
  var tracker = Tracker.new(0, [pulp], [Option { ..fortnight, limit: -39_999 }])
  _ = tracker.add(two_weeks(3600, _ => -39_999))
  expect tracker.holds(1) == some([whole_fortnight])
}

test "a fault code doesn't end a warm spell" {
  var tracker = Tracker.new(0, [pulp], [fortnight])
  update = tracker.add([
    reading(1, 0, 500),
    reading(1, 1800, 3000),
    reading(1, 3600, -127_000),
    reading(1, 5400, 3000),
  ])

  expect update.refused == [too_cold_at(2)]
  expect tracker.breaks(1)
    == some([WarmReading { option: 1, probe: 1, at: 1800, temperature: 3000 }])
}

test "a hot fault code still breaks a hold" {
  var tracker = Tracker.new(0, [pulp], [fortnight])
  expect tracker.add(two_weeks(3600, at => if at == 360_000 { 85_000 } else { 500 })).refused == []
  expect tracker.breaks(1)
    == some([WarmReading { option: 1, probe: 1, at: 360_000, temperature: 85_000 }])
  expect tracker.outlook(1) == some(:possible(1_569_601))
}
