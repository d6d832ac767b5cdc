// Corrects one channel of a block.

import ./calibration { Gain }
import ./delay { Cables }
import ./group { Rounded, Sample }
import ./kernel { Tally }
import ./level { Measurement }
import ./weight { Magnitude, Weight }

// The samples from `start` up to `end` in each of a block's channels, which share one calibration
// and one set of delays.
pub data Span {
  start: Size,
  end: Size,

  // The number of the sample at `start`.
  first_sample: Int,
  gains: [Gain?],
  cables: read Cables,
}

pub spec fn are_in_order(spans: [Span]) -> Bool {
  every i in 0..spans.size {
    spans[i].start < spans[i].end and every j in 0..i { spans[j].end <= spans[i].start }
  }
}

// One channel's part of a block.
pub data Channel {
  antenna: Int,

  // Its place among its own antenna's channels, and among those of all the antennas.
  number: Size,
  index: Int,
  samples: [Sample],
  is_marked: Bool,
  scale: F64,
}

// Returns how many samples were clipped, and a measurement of those that weren't flagged. The spans
// have to cover the channel.
pub fn Channel.correct(
  self,
  spans: [Span],
  edit out: [Rounded],
  edit flags: [Bool],
) -> (Int, Measurement) {
  proved require are_in_order(spans), out.size == flags.size
  proved require every span in spans { span.end <= flags.size and 0 <= @index < span.gains.size }

  claim every span in spans { @is_blanked_rightly(span, out, flags) }

  claim if flags.all(flag => flag) { result.0 == 0 and result.1.count == 0 }

  var tally = Tally {}, count: Size = 0
  for done, span in spans {
    invariant (tally.clipped == 0 and count == 0)
      or (done > 0 and any i in 0..spans[done - 1].end { not flags[i] })

    Span { start, end, .. } = span
    if @weight_in(span) is some(weight) {
      kernel.apply(@samples[start..end], weight, edit out[start..end], edit tally)
      flags[start..end].fill(false)
      count += end - start
    } else {
      out[start..end].fill(Rounded { re: 0, im: 0 })
      flags[start..end].fill(true)
    }
  }

  (tally.clipped, Measurement { count, power: tally.power })
}

spec fn Channel.is_blanked_rightly(self, span: Span, out: [Rounded], flags: [Bool]) -> Bool {
  every i in span.start..span.end {
    flags[i] == (@is_marked or span.gains[@index] is none)
      and (not flags[i] or out[i] == Rounded { re: 0, im: 0 })
  }
}

// Returns none if the channel is blanked in this span.
fn Channel.weight_in(self, span: Span) -> Weight? {
  if @is_marked { return none }

  gain = try span.gains[@index]
  (phase, drift) = span.cables.correction(@antenna, @number, span.first_sample)
  Weight { magnitude: Magnitude.of(gain.amplitude * @scale), phase: gain.phase +% phase, drift }
}
