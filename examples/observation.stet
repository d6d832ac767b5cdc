// Times a whole observation by 64 dishes of two polarizations, in which the delays drift, the
// interference moves, and new delays and tables start in the middle of blocks.
//
//     observation [BLOCKS [CHANNELS [LENGTH [DRIFT [LEVEL [BURST [HOLD [TOLERANCE]]]]]]]]
//
// If BURST is given, and isn't "none", the blocks have limits, and one channel in a hundred has a
// burst of that many samples in every block.
//
// It prints a checksum of the answers, for comparing builds, and logs the time.

import gaincorrector { Block, Corrected, Corrector, Delay, Entry, Sample, Setup }
import random { Rng }

const antennas = 128
const band_hz = 856e6
const blocks_per_delays = 10
const blocks_per_table = 50
const noise_power = 546_000

// The parts of the band that every table blanks, in hundredths.
const blanked_bands = [(9, 12), (36, 40), (80, 83)]

type Usage {}

Usage is Shown {
  fn text(self) -> Text {
    "usage: observation [BLOCKS [CHANNELS [LENGTH [DRIFT [LEVEL [BURST [HOLD [TOLERANCE]]]]]]]]"
  }
}

fn main() {
  args = Env.args()
  blocks = (args.get(0) else "200").to_int() else fail Usage {}
  channels = (args.get(1) else "4096").to_int() else fail Usage {}
  length = (args.get(2) else "256").to_int() else fail Usage {}
  drift = (args.get(3) else "2e-9").to_float() else fail Usage {}
  level = (args.get(4) else "16").to_float() else fail Usage {}
  has_limits = args.size > 5 and args[5] != "none"
  burst = if has_limits { args[5].to_int() else fail Usage {} } else { 0 }
  hold = (args.get(6) else "0").to_int() else fail Usage {}
  tolerance = (args.get(7) else "0").to_float() else fail Usage {}
  if not (0 <= burst <= length) { fail Usage {} }

  width = band_hz / F64(channels)
  setup = Setup {
    antennas,
    channels,
    first_channel_hz: band_hz,
    channel_width_hz: width,
    samples_per_second: width,
    level,
    hold,
    tolerance,
  }

  var corrector = Corrector.new(setup), corrected = Corrected.new(), rng = random.new(1)
  var scales = List.filled(setup.all_channels(), 0.02), checksum = u64(0)
  var interference = List.filled(setup.all_channels(), false)

  // Every block has the same samples, since making them takes far longer than correcting them.
  var samples = List.filled_by(setup.all_channels() * length, _ => noise(edit rng))
  if has_limits { add_bursts(edit rng, edit samples, length, burst) }

  // A burst that's in the first block would be measured, and then missed, at the largest limit.
  var limits = List.filled(setup.all_channels(), 16 * noise_power)

  start = Clock.monotonic()
  for number in 0..blocks {
    first_sample = number * length
    middle = first_sample + length / 2
    if number % blocks_per_delays == 0 {
      corrector.schedule_delays(middle, new_delays(edit rng, drift))
    }

    if number % blocks_per_table == 0 {
      corrector.schedule_calibration(middle, new_table(edit rng, setup))
    }

    interference.fill(false)
    for _ in 0..interference.size / 50 { interference[rng.below(interference.size)] = true }

    block = Block {
      first_sample,
      length,
      samples,
      interference,
      limits: if has_limits { limits[..] } else { none },
    }

    corrector.correct_into(block, scales, edit corrected)
    scales = corrected.next_scales
    if has_limits { limits = corrected.next_limits }
    for _ in 0..16 {
      add_channel(edit checksum, corrected, rng.below(scales.size), length)
    }
  }

  elapsed = Clock.monotonic() - start
  billions = F64(samples.size) * F64(blocks) / elapsed.float_seconds() / 1e9
  Console.print("checksum {checksum}")
  Log.line("{blocks} blocks in {elapsed.ms()} ms, {billions.to_fixed(2)} billion samples a second")
}

// Each part is a sum of four random bytes, which is close to Gaussian.
fn noise(edit rng: Rng) -> Sample {
  bits = rng.next()
  Sample { re: bell_shaped(u32.wrap(bits)), im: bell_shaped(u32(bits >> 32)) }
}

fn bell_shaped(bits: u32) -> i16 {
  [a, b, c, d] = bits.le_bytes()
  i16(3 * (Int(a) - Int(b)) + 4 * (Int(c) - Int(d)))
}

// A burst is noise with a hundred times the power, so most of its samples are spikes.
fn add_bursts(edit rng: Rng, edit samples: [Sample], length: Size, burst: Size) {
  for at in 0..samples.size by 100 * length {
    start = at + rng.between(0, length - burst)
    for edit sample in samples[start..start + burst] {
      sample = Sample { re: 10 * sample.re, im: 10 * sample.im }
    }
  }
}

fn new_delays(edit rng: Rng, drift: F64) -> List<Delay> {
  List.filled_by(antennas, _ => Delay {
    seconds: 30e-6 * rng.float(),
    drift: drift * (2.0 * rng.float() - 1.0),
  })
}

fn new_table(edit rng: Rng, setup: Setup) -> List<Entry> {
  List.filled_by(setup.all_channels(), index => {
    place = 100 * (index % setup.channels) / setup.channels
    if blanked_bands.any(((low, high)) => low <= place < high) {
      Entry.interference
    } else {
      Entry.gain(4.0 * rng.float() - 2.0, 4.0 * rng.float() - 2.0)
    }
  })
}

fn add_channel(edit checksum: u64, corrected: Corrected, index: Size, length: Size) {
  for sample in corrected.samples.chunk(index, length) {
    add(edit checksum, 256 * Int(sample.re) + Int(sample.im))
  }

  for flag in corrected.flags.chunk(index, length) { add(edit checksum, Int(flag)) }
  add(edit checksum, corrected.clipped[index])
  add(edit checksum, Int.wrap(corrected.next_scales[index].bits()))
}

fn add(edit checksum: u64, number: Int) { checksum = checksum *% 1_000_003 +% u64.wrap(number) }
