// Times blocks of MeerKAT's size: 64 dishes of two polarizations, and 256 samples in each channel.
//
//     benchmark [CHANNELS [DRIFT]]

import gaincorrector { Block, Corrected, Corrector, Delay, Entry, Sample, Setup }
import random

const antennas = 128
const length = 256
const band_hz = 856e6
const rounds = 20

type Usage {}

Usage is Shown {
  fn text(self) -> Text { "usage: benchmark [CHANNELS [DRIFT]]" }
}

fn main() {
  args = Env.args()
  channels = (args.get(0) else "1024").to_int() else fail Usage {}

  // The default is about what the Earth's turning gives two dishes that are 8 km apart.
  drift = (args.get(1) else "2e-9").to_float() else fail Usage {}
  width = band_hz / F64(channels)
  setup = Setup {
    antennas,
    channels,
    first_channel_hz: band_hz,
    channel_width_hz: width,
    samples_per_second: width,
  }

  var corrector = Corrector.new(setup), rng = random.new(1)
  corrector.schedule_delays(0, List.filled_by(antennas, _ => Delay {
    seconds: 1e-5 * rng.normal(),
    drift,
  }))

  corrector.schedule_calibration(
    0,
    List.filled_by(setup.all_channels(), _ => Entry.gain(rng.normal(), rng.normal())),
  )

  samples = List.filled_by(setup.all_channels() * length, _ => {
    Sample { re: i16(rng.between(-999, 999)), im: i16(rng.between(-999, 999)) }
  })

  interference = List.filled(setup.all_channels(), false)
  var scales = List.filled(setup.all_channels(), 1.0), corrected = Corrected.new()
  var seconds = List<F64>()
  for round in 0..rounds {
    block = Block { first_sample: round * length, length, samples, interference }
    start = Clock.monotonic()
    corrector.correct_into(block, scales, edit corrected)
    seconds.push((Clock.monotonic() - start).float_seconds())
    scales = corrected.next_scales
  }

  median = seconds.sorted_by(x => x)[rounds / 2]
  per_second = F64(samples.size) / median
  Console.print("{samples.size.with_commas()} samples in {(median * 1e3).to_fixed(1)} ms")
  Console.print("{(per_second / 1e9).to_fixed(2)} billion a second")
  Console.print("enough for {(per_second / band_hz).to_fixed(1)} antennas as they observe")
}
