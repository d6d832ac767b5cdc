import ./kernel { Tally }

test "a channel whose power is too much for 64 bits still gets its scale" {
  var next_scales = [0.0]
  gains = Gains { at_start: [0.5], at_end: [0.5] }
  tally = Tally { kept: 1 << 40, usable: 1 << 40, power: i128(1) << 71 }
  findings = Findings { tallies: [tally], watches: [] }
  recommend_scales(16.0, 0.0, findings, gains, [1.0], edit next_scales)
  expect next_scales == [1.0 / 1024.0]
}
