const quiet = Sample { re: 6, im: -8 }
const loud = Sample { re: -10, im: 1 }
const fresh = Watch { first_sample: 1000, hold: 0, limit: 100, last_spike: no_spike }

// Two groups, and a few more samples.
const size = 37

test "the first spike is found wherever it is, and a power that equals the limit isn't one" {
  var samples = [quiet; size]
  (start, at) = (each(0, 3), each(0..size))
  samples[at] = loud
  expect fresh.next_spike(samples, start) == if at < start { size } else { at }
}

test "the strongest sample is a spike at any limit but the largest" {
  samples = List.filled(each(1, size), Sample { re: -32768, im: -32768 })
  expect Watch { ..fresh, limit: largest_limit }.next_spike(samples, 0) == samples.size
  expect Watch { ..fresh, limit: largest_limit - 1 }.next_spike(samples, 0) == 0
}

test "a burst goes on through a second spike that's in its hold, or just after it" {
  var samples = [quiet; 80], watch = Watch { ..fresh, hold: 20 }
  second = each(3..30)
  (samples[2], samples[second]) = (loud, loud)
  expect watch.pass_burst(samples, 0) == 0

  last = if second <= 23 { second } else { 2 }
  expect watch.pass_burst(samples, 2) == last + 21
  expect watch.last_spike == 1000 + last and watch.burst == last + 19
}

test "an earlier block's spike holds the samples that it reaches" {
  ago = each(1..50)
  var watch = Watch { ..fresh, hold: 45, last_spike: 1000 - ago }
  expect watch.pass_burst([quiet; size], 0) == (46 - ago).clamp(0, size)
}
