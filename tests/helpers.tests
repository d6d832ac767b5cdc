// What the tests in this folder share.

import gaincorrector { Block, Corrected, Corrector, Rounded, Sample, Setup }

pub const one_channel = Setup {
  antennas: 1,
  channels: 1,
  first_channel_hz: 1e9,
  channel_width_hz: 1e6,
  samples_per_second: 1e6,
}

// Their powers are 0, 32, 250,000 and 320,000. A lost packet is filled with silence.
pub const silence = Sample { re: 0, im: 0 }
pub const weak = Sample { re: 4, im: 4 }
pub const strong = Sample { re: 300, im: 400 }
pub const tone = Sample { re: 400, im: 400 }

// A generated hold is short, so that it often ends within a test's samples.
pub type ShortHold = Int where 0 <= it <= 6

// The other samples are weak.
pub fn strong_at(places: [Int], length: Size = 8) -> List<Sample> {
  List.filled_by(length, i => if places.has(i) { strong } else { weak })
}

// Corrects a block in which every channel has the same scale and the same mark.
pub fn observe(
  edit corrector: Corrector,
  first_sample: Int,
  samples: [Sample],
  limits: [Int]? = none,
  scale: F64 = 1.0,
  is_marked: Bool = false,
) -> Corrected {
  channels = corrector.setup.all_channels()
  interference = List.filled(channels, is_marked)
  block = Block { first_sample, length: samples.size / channels, samples, interference, limits }
  corrector.correct(block, List.filled(channels, scale))
}

// Where the flags are. It also checks that those samples are zero.
pub fn flagged(out: Corrected) -> List<Int> {
  var places = List<Int>()
  for at, flag in out.flags {
    if flag {
      expect out.samples[at] == both_parts(0)
      places.push(at)
    }
  }

  places
}

// Whether every channel gets this scale, to within rounding.
pub fn recommends(out: Corrected, scale: F64) -> Bool {
  not out.next_scales.is_empty() and out.next_scales.all(next => (next / scale - 1.0).abs() < 1e-14)
}

pub fn both_parts(steps: i8) -> Rounded { Rounded { re: steps, im: steps } }

pub fn parts(out: Corrected) -> List<(Int, Int)> {
  out.samples.map(sample => (Int(sample.re), Int(sample.im)))
}
