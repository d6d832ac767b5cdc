// Corrects each antenna's frequency channels for gain and delay, and rounds them to eight bits.
//
// A list with an item for each channel has all of antenna 0's channels, then all of antenna 1's,
// and so on (`Setup.index`). A list of samples has the channels in that order too, and keeps each
// channel's samples together, oldest first.

pub module

import ./src/kernel { Tally }
import ./src/level { Measurement, is_scale }
import ./src/problem { check_size }
import ./src/setup
import ./src/weight { Magnitude, Weight }

pub type Setup = setup.Setup
pub type Sample = kernel.Sample
pub type Rounded = kernel.Rounded
pub type Problem = problem.Problem
pub type SetupField = problem.SetupField
pub type ListName = problem.ListName

// The same span of time, from every channel of every antenna.
pub data Block {
  // The number of each channel's first sample.
  first_sample: Int,

  // How many samples each channel has.
  length: Size,
  samples: [Sample],

  // For each channel, whether to blank it for the whole of this block.
  interference: [Bool],
}

pub type Corrected {
  // These are in the same order as the block's samples. A flag is true if its sample was blanked.
  pub readonly samples: List<Rounded> = [],
  pub readonly flags: List<Bool> = [],

  // For each channel, how many of its samples were clipped.
  pub readonly clipped: List<Int> = [],

  // For each channel, the scale that's recommended for the next block. A channel that was silent or
  // wholly flagged keeps the scale that it had.
  pub readonly next_scales: List<F64> = [],
}

// Returns an empty result, for `correct_into` to fill.
pub fn Corrected.new() -> Corrected { Corrected {} }

pub type Corrector {
  pub readonly setup: Setup,

  // The earliest sample at which a block can start.
  pub readonly next_sample: Int = 0,
}

pub fn Corrector.new(setup: Setup) -> Corrector fails Problem {
  setup.check()
  Corrector { setup }
}

// Corrects a block, multiplies each channel by its scale, and rounds. Blocks have to come in order,
// but there may be gaps between them.
pub fn Corrector.correct(edit self, block: Block, scales: [F64]) -> Corrected fails Problem {
  var corrected = Corrected.new()
  @correct_into(block, scales, edit corrected)
  corrected
}

// Like `correct`, but overwrites an earlier result, to use its memory again.
pub fn Corrector.correct_into(edit self, block: Block, scales: [F64], edit out: Corrected)
    fails Problem {
  @check(block, scales)

  resize(edit out.samples, block.samples.size, Rounded { re: 0, im: 0 })
  resize(edit out.flags, block.samples.size, false)
  resize(edit out.clipped, scales.size, 0)
  resize(edit out.next_scales, scales.size, 0.0)
  for index in 0..scales.size {
    (clipped, measurement) = correct_channel(
      block.samples.chunk(index, block.length),
      block.interference[index],
      scales[index],
      edit out.samples.chunk(index, block.length),
      edit out.flags.chunk(index, block.length),
    )

    out.clipped[index] = clipped
    out.next_scales[index] = measurement.scale_for(@setup.level) else scales[index]
  }

  @next_sample = block.first_sample + block.length
}

fn Corrector.check(self, block: Block, scales: [F64]) fails Problem {
  channels = @setup.all_channels()
  check_size(:samples, block.samples.size, i128(channels) * block.length)
  check_size(:interference, block.interference.size, channels)
  check_size(:scales, scales.size, channels)
  if scales.find_where(scale => not is_scale(scale)) is some(index) { fail :bad_scale(index) }
  @check_not_passed(block.first_sample)
  if block.first_sample > Int.max_value() - block.length { fail :out_of_sample_numbers }
}

fn Corrector.check_not_passed(self, sample: Int) fails Problem {
  if sample < @next_sample { fail :too_late(sample, @next_sample) }
}

// Returns how many samples were clipped, and a measurement of those that weren't flagged.
fn correct_channel(
  samples: [Sample],
  is_marked: Bool,
  scale: F64,
  edit out: [Rounded],
  edit flags: [Bool],
) -> (Int, Measurement) {
  var tally = Tally {}, count: Size = 0
  flags.fill(is_marked)
  if is_marked {
    out.fill(Rounded { re: 0, im: 0 })
  } else {
    weight = Weight { magnitude: Magnitude.of(scale), phase: 0, drift: 0 }
    kernel.apply(samples, weight, edit out, edit tally)
    count = samples.size
  }

  (tally.clipped, Measurement { count, power: tally.power })
}

fn resize<T: Plain>(edit items: List<T>, size: Size, filler: T) {
  items.truncate(size)
  items.grow_to(size, filler)
}
