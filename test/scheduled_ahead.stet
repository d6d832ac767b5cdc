// An observation takes about as long whether its delays are scheduled before it starts, or each
// just before its block.

import gaincorrector { Block, Corrected, Corrector, Delay, Rounded, Sample, Setup }

const blocks = 100_000

const setup = Setup {
  antennas: 1,
  channels: 1,
  first_channel_hz: 1e9,
  channel_width_hz: 1e6,
  samples_per_second: 1e6,
}

// Each block's delay is a quarter turn more than the last's.
const quarter_turns: [(i8, i8); 4] = [(100, 0), (0, 100), (-100, 0), (0, -100)]

type Order = block_by_block | earliest_first | latest_first

fn main() -> u8 {
  // The margin is for a busy machine. Work that grows as the square of `blocks` is far beyond it.
  limit = time_to_observe(:block_by_block) * 5 + 1s
  for order in [Order.earliest_first, Order.latest_first] {
    taken = time_to_observe(order)
    if taken > limit {
      Log.line("scheduling {order.name} took {taken.ms()} ms, and the limit is {limit.ms()}")
      return 1
    }
  }

  0
}

fn time_to_observe(order: Order) -> Duration {
  start = Clock.monotonic()
  var corrector = Corrector.new(setup), out = Corrected.new()
  if order is not :block_by_block {
    for n in 0..blocks {
      schedule(edit corrector, if order is :earliest_first { n } else { blocks - 1 - n })
    }
  }

  (samples, interference) = ([Sample { re: 100, im: 0 }], [false])
  for first_sample in 0..blocks {
    if order is :block_by_block { schedule(edit corrector, first_sample) }
    block = Block { first_sample, length: 1, samples, interference }
    corrector.correct_into(block, [1.0], edit out)
    Rounded { re, im } = out.samples[0]
    if (re, im) != quarter_turns[first_sample % 4] { panic("a block got another's delay") }
  }

  Clock.monotonic() - start
}

fn schedule(edit corrector: Corrector, sample: Int) {
  corrector.schedule_delays(sample, [Delay { seconds: 0.25e-9 * F64(sample) }])
}
