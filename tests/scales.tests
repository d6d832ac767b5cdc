// What a caller gets who passes each recommended scale to the next block.

import gaincorrector { Block, Corrected, Corrector, Entry, Rounded, Sample, Setup }

const one_channel = Setup {
  antennas: 1,
  channels: 1,
  first_channel_hz: 1e9,
  channel_width_hz: 1e6,
  samples_per_second: 1e6,
}

const tone = Sample { re: 400, im: 400 }
const blank = Entry.interference

fn gain(re: F64) -> Entry { :gain(re, 0.0) }

fn scheduled(tables: [(Int, Entry)]) -> Corrector {
  var corrector = Corrector.new(one_channel)
  for (from_sample, entry) in tables { corrector.schedule_calibration(from_sample, [entry]) }
  corrector
}

fn observe(
  edit corrector: Corrector,
  first_sample: Int,
  scale: F64,
  is_marked: Bool = false,
  sample: Sample = tone,
  length: Size = 8,
) -> Corrected {
  samples = List.filled(length, sample)
  corrector.correct(Block { first_sample, length, samples, interference: [is_marked] }, [scale])
}

fn recommends(corrected: Corrected, scale: F64) -> Bool {
  (corrected.next_scales[0] / scale - 1.0).abs() < 1e-14
}

fn both_parts(steps: i8) -> Rounded { Rounded { re: steps, im: steps } }

test "a channel that's blanked at the start of every block stops clipping" {
  var corrector = scheduled([(0, blank), (8, blank), (16, blank), (4, gain(2.0)), (12, gain(2.0))])
  first = observe(edit corrector, 0, 1.0)
  expect first.flags == [true; 4][..] + [false; 4]
  expect first.samples == [both_parts(0); 4][..] + [both_parts(127); 4]
  expect first.clipped == [4]
  expect recommends(first, 0.02)

  second = observe(edit corrector, 8, first.next_scales[0])
  expect second.flags == [true; 4][..] + [false; 4]
  expect second.samples == [both_parts(0); 4][..] + [both_parts(16); 4]
  expect second.clipped == [0]
  expect recommends(second, 0.02)
}
