import /test/support/trial

test "short blocks give the plain version's answers" (seed: u32) {
  expect trial.agrees(seed, channels: 3, block_length: 6)
}

test "long blocks give the plain version's answers" {
  expect trial.agrees(each(0..20), channels: 2, block_length: 600)
}
