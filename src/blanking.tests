// Two cache lines of flags, and a few more.
const size = 131

test "one old flag is cleared, wherever it is" {
  var samples = [Rounded { re: 1, im: 0 }; size], flags = [false; size]
  at = each(0..size)
  (samples[at], flags[at]) = (zero, true)
  unflag(samples, edit flags)
  expect flags == [false; size]
}

test "a run that was flagged but for one sample is blanked, wherever that is" {
  var samples = [zero; size], flags = [true; size]
  at = each(0..size)
  (samples[at], flags[at]) = (each(zero, Rounded { re: 0, im: -1 }), false)
  blank(edit samples, edit flags)
  expect samples == [zero; size] and flags == [true; size]
}
