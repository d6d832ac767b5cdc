import /test/support/trial

test "short blocks give the plain version's answers" (seed: u32) {
  expect trial.agrees(seed, channels: 3, block_length: 6)
}

test "long blocks give the plain version's answers" {
  expect trial.agrees(each(0..20), channels: 2, block_length: 600)
}

test "blocks of several batches give the plain version's answers" {
  expect trial.agrees(each(0..4), channels: 400, block_length: 2)
}

test "an ordinary stream gives the plain version's answers" {
  expect trial.agrees_in_a_stream(each(0..6), channels: 2, length: 256)
}

test "crowded tables give the plain version's answers" (calls: List<trial.Call>) {
  expect trial.agrees_on_calls(calls, tolerance: 0.0)
  expect trial.agrees_on_calls(calls, tolerance: 0.6)
}

test "short blocks with bursts give the plain version's answers" (seed: u32) {
  expect trial.agrees_on_bursts(seed, channels: 2, block_length: 6)
}

test "long blocks with bursts give the plain version's answers" {
  expect trial.agrees_on_bursts(each(0..16), channels: 2, block_length: 300)
}

test "several batches with bursts give the plain version's answers" {
  expect trial.agrees_on_bursts(each(0..4), channels: 400, block_length: 2)
}
