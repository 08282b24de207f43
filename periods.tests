type Second = Int where 0 <= it <= 24
type Length = Int where 1 <= it <= 6
type Step = add(Second, Second) | remove(Second, Second)

fn between(a: Second, b: Second) -> Period { Period { start: min(a, b), end: max(a, b) } }

// Takes the steps on a Periods, and on a plain flag for each second.
fn build(steps: [Step]) -> (Periods, List<Bool>) {
  var periods = Periods {}, flags = List.filled(25, false)
  for step in steps {
    match step {
      :add(a, b) => {
        periods.add(between(a, b))
        for time in min(a, b)..=max(a, b) { flags[time] = true }
      }
      :remove(a, b) => {
        periods.remove(between(a, b))
        for time in min(a, b)..=max(a, b) { flags[time] = false }
      }
    }
  }

  (periods, flags)
}

fn runs(flags: [Bool]) -> List<Period> {
  var found = List<Period>()
  for time, is_in in flags {
    if not is_in { continue }
    if time > 0 and flags[time - 1] {
      found[found.size - 1].end = time
    } else {
      found.push(Period { start: time, end: time })
    }
  }

  found
}

test "adding and removing agree with a flag for each second" (steps: List<Step>) {
  (periods, flags) = build(steps)
  expect periods.items == runs(flags)
}

test "overlaps and unions agree with the flags" (
  left: List<Step>,
  right: List<Step>,
  length: Length,
) {
  (a, in_a) = build(left)
  (b, in_b) = build(right)
  in_both = runs(List.filled_by(25, time => in_a[time] and in_b[time]))
  expect a.overlaps(b, length).items == in_both.filter(run => run.end - run.start >= length)
  expect a.union(b).items == runs(List.filled_by(25, time => in_a[time] or in_b[time]))
}

test "overlapping either of two sets is overlapping their union" (
  windows: List<Step>,
  many: List<Step>,
  few: List<Step>,
  length: Length,
) {
  ((a, in_a), (b, in_b), (c, in_c)) = (build(windows), build(many), build(few))
  in_both = runs(List.filled_by(25, time => in_a[time] and (in_b[time] or in_c[time])))
  expect a.overlaps_either(b, c, length).items
    == in_both.filter(run => run.end - run.start >= length)
}

test "a period of exactly the length is kept" {
  var periods = Periods.of(between(0, 4))
  periods.add(between(10, 13))
  periods.keep_lasting(4)
  expect periods.items == [between(0, 4)]
}
