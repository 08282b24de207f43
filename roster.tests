import ./helpers { plain_probes, rows_of }

fn new_roster() -> Roster {
  Roster.new(100, plain_probes([7, 6, 5, 4], required: [7, 5]))
}

fn handover(old_probe: ProbeId, new_probe: ProbeId, at: Int) -> Handover {
  Handover { old_probe, new_probe, at }
}

test "each required probe begins with a post" {
  expect rows_of(new_roster().shifts()) == [(7, 7, 100, latest_time), (5, 5, 100, latest_time)]
}

test "a probe that has handed over may take any post later" {
  roster =
    new_roster().after(handover(5, 4, 200)).after(handover(7, 5, 201)).after(handover(4, 7, 300))

  expect rows_of(roster.shifts()) == [
    (7, 7, 100, 200),
    (7, 5, 201, latest_time),
    (5, 5, 100, 199),
    (5, 4, 200, 299),
    (5, 7, 300, latest_time),
  ]
}

test "a handover may be at the very first or last second, and leaves no empty shift" {
  roster = new_roster().after(handover(7, 6, 100)).after(handover(5, 4, latest_time))
  expect rows_of(roster.shifts())
    == [(7, 6, 100, latest_time), (5, 5, 100, latest_time - 1), (5, 4, latest_time, latest_time)]
}

test "handovers that share no probe may be recorded in either order" {
  (late, early) = (handover(7, 6, 300), handover(5, 4, 200))
  expect new_roster().after(late).after(early).shifts()
    == new_roster().after(early).after(late).shifts()
}

test "a handover is refused for the first reason that applies" {
  roster = new_roster().after(handover(7, 6, 200))
  expect roster.after(each(handover(9, 6, 99), handover(6, 9, 99))) fails :unknown_probe
  expect roster.after(handover(7, 6, each(99, latest_time + 1, Int.min_value()))) fails :bad_time
  expect roster.after(handover(each(7, 6), 5, 200)) fails :out_of_order
  expect roster.after(handover(4, each(7, 6), 199)) fails :out_of_order
  expect roster.after(handover(7, 5, 201)) fails :no_post
  expect roster.after(handover(4, 4, 201)) fails :no_post
  expect roster.after(handover(5, 6, 201)) fails :not_spare
}

test "a repeat changes nothing, even after later handovers" {
  roster = new_roster().after(handover(7, 6, 200)).after(handover(6, 7, 300))
  expect roster.after(handover(7, 6, 200)) == roster
}

test "cancelling a handover puts the roster back, even at the very first or last second" {
  mistake = handover(7, 6, each(100, 101, 200, latest_time))
  expect new_roster().after(mistake).without(mistake) == new_roster()
}

test "cancelling leaves earlier handovers alone, and later ones between other probes" {
  (earlier, mistake, later) = (handover(7, 6, 150), handover(6, 7, 200), handover(5, 4, 300))
  expect new_roster().after(earlier).after(mistake).after(later).without(mistake)
    == new_roster().after(earlier).after(later)
}

test "only a handover with just those probes and that time is cancelled" {
  roster = new_roster().after(handover(7, 6, 200))
  expect roster.without(handover(7, 6, each(199, 201, Int.min_value()))) fails :not_recorded
  expect roster.without(
    each(handover(6, 7, 200), handover(7, 4, 200), handover(9, 6, 200))
  ) fails :not_recorded
}

test "a handover can't be cancelled until the later ones of its probes have been" {
  first = handover(7, 6, 200)
  second = each(handover(5, 7, 201), handover(6, 4, 201), handover(6, 7, 201))
  roster = new_roster().after(first).after(second)
  expect roster.without(first) fails :out_of_order
  expect roster.without(second).without(first) == new_roster()
}
