// An observation takes about as long however far ahead its tables and delays are scheduled.

import gaincorrector { Block, Corrected, Corrector, Delay, Rounded, Sample, Setup }
import math { tau }

const blocks = 100_000

const setup = Setup {
  antennas: 1,
  channels: 1,
  first_channel_hz: 1e9,
  channel_width_hz: 1e6,
  samples_per_second: 1e6,
}

// Each block is a quarter turn on from the last, half by its table and half by its delay.
const quarter_turns: [(i8, i8); 4] = [(100, 0), (0, 100), (-100, 0), (0, -100)]

// `ahead` is how many blocks' changes are kept waiting.
table Plan       | ahead: Int {
  block_by_block | 0
  half_ahead     | blocks / 2
  earliest_first | blocks
  latest_first   | blocks
}

fn main() -> u8 {
  // The margin is for a busy machine. Work that grows as the square of `blocks` is far beyond it.
  limit = time_to_observe(:block_by_block) * 5 + 1s
  for plan in [Plan.half_ahead, Plan.earliest_first, Plan.latest_first] {
    taken = time_to_observe(plan)
    if taken > limit {
      Log.line("scheduling {plan.name} took {taken.ms()} ms, and the limit is {limit.ms()}")
      return 1
    }
  }

  0
}

fn time_to_observe(plan: Plan) -> Duration {
  start = Clock.monotonic()
  var corrector = Corrector.new(setup), out = Corrected.new()
  for n in 0..plan.ahead {
    schedule(edit corrector, if plan is :latest_first { plan.ahead - 1 - n } else { n })
  }

  (samples, interference) = ([Sample { re: 100, im: 0 }], [false])
  for first_sample in 0..blocks {
    if first_sample + plan.ahead < blocks { schedule(edit corrector, first_sample + plan.ahead) }
    block = Block { first_sample, length: 1, samples, interference }
    corrector.correct_into(block, [1.0], edit out)
    Rounded { re, im } = out.samples[0]
    if (re, im) != quarter_turns[first_sample % 4] { panic("a block got another's table or delay") }
  }

  Clock.monotonic() - start
}

fn schedule(edit corrector: Corrector, sample: Int) {
  turns = F64(sample) / 8.0
  corrector.schedule_calibration(sample, [:gain((tau * turns).cos(), (tau * turns).sin())])
  corrector.schedule_delays(sample, [Delay { seconds: turns / setup.first_channel_hz }])
}
