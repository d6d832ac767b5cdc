fn Timeline.over<T: Owned + Copy>(self, samples: Size) -> List<T> {
  List.filled_by(samples, sample => @at(sample))
}

test "changes may be scheduled in any order, and the last for a sample wins" {
  var timeline = Timeline<Int>.new(0)
  timeline.schedule(4, 40)
  timeline.schedule(1, 10)
  timeline.schedule(4, 41)
  expect timeline.over(6) == [0, 10, 10, 10, 41, 41]
}

test "a value is steady until the next change" {
  var timeline = Timeline<Int>.new(0)
  timeline.schedule(4, 40)
  expect timeline.steady_until(0, 3) == 3
  expect timeline.steady_until(3, 9) == 4
  expect timeline.steady_until(4, 9) == 9
}

test "forgetting frees the old values, and keeps the one in force" {
  var timeline = Timeline<Int>.new(0)
  for sample in [1, 2, 5] { timeline.schedule(sample, 10 * sample) }
  timeline.forget_before(2)
  expect timeline.changes.size == 1
  expect timeline.over(6)[2..] == [20, 20, 20, 50]
}
