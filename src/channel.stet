// Corrects one channel of a block.

import ./calibration { Gain }
import ./delay { Cables }
import ./kernel { Rounded, Sample, Tally }
import ./level { Measurement }
import ./weight { Magnitude, Weight }

// The samples from `start` up to `end` in each of a block's channels, which share one calibration
// and one set of delays.
pub data Span {
  start: Size,
  end: Size,

  // The number of the sample at `start`.
  first_sample: Int,
  gains: [Gain?],
  cables: read Cables,
}

// One channel's part of a block.
pub data Channel {
  antenna: Int,

  // Its place among its own antenna's channels, and among those of all the antennas.
  number: Size,
  index: Int,
  samples: [Sample],
  is_marked: Bool,
  scale: F64,
}

// Returns how many samples were clipped, and a measurement of those that weren't flagged. The spans
// have to cover the channel.
pub fn Channel.correct(
  self,
  spans: [Span],
  edit out: [Rounded],
  edit flags: [Bool],
) -> (Int, Measurement) {
  var tally = Tally {}, count: Size = 0
  for span in spans {
    Span { start, end, .. } = span
    if @weight_in(span) is some(weight) {
      kernel.apply(@samples[start..end], weight, edit out[start..end], edit tally)
      flags[start..end].fill(false)
      count += end - start
    } else {
      out[start..end].fill(Rounded { re: 0, im: 0 })
      flags[start..end].fill(true)
    }
  }

  (tally.clipped, Measurement { count, power: tally.power })
}

// Returns none if the channel is blanked in this span.
fn Channel.weight_in(self, span: Span) -> Weight? {
  if @is_marked { return none }

  gain = try span.gains[@index]
  (phase, drift) = span.cables.correction(@antenna, @number, span.first_sample)
  Weight { magnitude: Magnitude.of(gain.amplitude * @scale), phase: gain.phase +% phase, drift }
}
