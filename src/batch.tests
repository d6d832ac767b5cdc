test "every channel gets its turn in each span, however the batch divides into parts" {
  (channels, length, cut) = (each(1, 3, 4, 9), 70, each(3, 64))
  is_result_new = each(true, false)
  batch = Batch {
    first_index: 1,
    channels_per_antenna: 4,
    length,
    samples: List.filled(channels * length, Sample { re: 300, im: -400 }),
    marks: List.filled_by(channels, channel => channel % 3 == 1),
    scales: List.filled(channels, 0.1),
    is_result_new,
    tracks: proof_only([]),
  }

  // The second table blanks the batch's even channels.
  cables = Cables.undelayed(3)
  before = calibration.uncalibrated(12)
  after = Table { ..before, amplitudes: List.filled_by(12, index => F64(1 - index % 2)) }
  spans = [
    Span { start: 0, end: cut, first_sample: 0, gains: before, cables },
    Span { start: cut, end: length, first_sample: cut, gains: after, cables },
  ]

  // A used result is flagged in stretches that don't line up with the channels.
  var flags = List.filled_by(channels * length, i => not is_result_new and i / 100 % 2 == 0)
  var out = flags.map(flag => Rounded { re: if flag or is_result_new { 0 } else { 9 }, im: 0 })
  var watches = List<Watch>()
  tallies = batch.correct(spans, edit out, edit flags, edit watches)
  for channel, tally in tallies {
    count = if channel % 3 == 1 { 0 } else if channel % 2 == 0 { cut } else { length }
    expect tally == Tally { kept: count, usable: count, clipped: 0, power: count * 250_000 }
    expect flags.chunk(channel, length) == List.filled_by(length, i => i >= count)
    for i, sample in out.chunk(channel, length) {
      expect (Int(sample.re), Int(sample.im)) == if i < count { (30, -40) } else { (0, 0) }
    }
  }
}
