test "a limit is rounded up exactly, even if the power is too much for a float or for 64 bits" {
  watch = Watch { first_sample: 0, hold: 0, limit: 1, last_spike: bursts.no_spike }
  extra = each(0, 1)
  measured = Measurement { usable: 1 << 50, power: (i128(1) << 70) + extra }
  expect recommend_limit(1000, measured, watch) == (1000 << 20) + extra
}
