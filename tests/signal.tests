// What an astronomer relies on. These go by the physics, and not by the fixed-point arithmetic.

import gaincorrector { Corrector, Delay, Entry, Rounded, Sample, Setup }
import math { tau }
import random
import ../test/support/digitizer { digitized, noise }
import ./helpers { observe }

// MeerKAT's L band, in 4,096 channels.
const band = Setup {
  antennas: 1,
  channels: 4096,
  first_channel_hz: 856e6,
  channel_width_hz: 856e6 / 4096.0,
  samples_per_second: 856e6 / 4096.0,
}

test "a delayed tone comes back into step across the band, even twelve hours on" {
  delay = Delay { seconds: 26e-6, drift: -1.9e-9 }
  (amplitude, radians) = (0.004, 2.2)
  var corrector = Corrector.new(band)
  corrector.schedule_delays(0, [delay])
  entry = Entry.gain(amplitude * radians.cos(), amplitude * radians.sin())
  corrector.schedule_calibration(0, List.filled(band.channels, entry))

  sample = each(0, 1000, 12 * 3600 * 208_984)
  late_by = delay.seconds + delay.drift * F64(sample) / band.samples_per_second
  tone = List.filled_by(band.channels, channel => {
    phase =
      -tau * (band.first_channel_hz + F64(channel) * band.channel_width_hz) * late_by - radians
    digitized(30000.0 * phase.cos(), 30000.0 * phase.sin())
  })

  corrected = observe(edit corrector, sample, tone)
  expect corrected.samples.all(x => x == Rounded { re: 120, im: 0 })
}

test "a negative frequency turns a delay's phase the other way" {
  (first_channel_hz, im) = each((1000e6, 40), (-1000e6, -40))
  var corrector = Corrector.new(Setup { ..band, channels: 1, first_channel_hz })
  corrector.schedule_delays(0, [Delay { seconds: 0.25e-9 }])
  expect observe(edit corrector, 0, [Sample { re: 400, im: 0 }], scale: 0.1).samples
    == [Rounded { re: 0, im: i8(im) }]
}

// Samples an antenna's real voltage at 1,712 MHz, and returns bins 0 to 63 of a forward transform.
// Each tone is a frequency and a phase.
fn channels_of(tones: [(F64, F64)], late_by: F64) -> List<Sample> {
  voltages = List.filled_by(128, n => {
    var voltage = 0.0
    for (hz, phase) in tones {
      voltage += 10.0 * (tau * hz * (F64(n) / 1712e6 - late_by) + phase).cos()
    }

    voltage
  })

  List.filled_by(64, bin => {
    var re = 0.0, im = 0.0
    for n, voltage in voltages {
      radians = -tau * F64(bin * n) / 128.0
      (re, im) = (re + voltage * radians.cos(), im + voltage * radians.sin())
    }

    digitized(re, im)
  })
}

// Returns the real part of two antennas' correlation, once the second's 0.1 ns is corrected. Their
// tones are in bins 1 to 63, which step from `edge_hz` by `step_hz`.
fn correlation(setup: Setup, edge_hz: F64, step_hz: F64, is_reversed: Bool) -> F64 {
  var rng = random.new(1), samples = List<Sample>()
  tones = List.filled_by(63, k => (edge_hz + F64(k + 1) * step_hz, tau * rng.float()))
  for late_by in [0.0, 0.1e-9] {
    channels = channels_of(tones, late_by)
    samples.extend(if is_reversed { channels.reversed() } else { channels })
  }

  var corrector = Corrector.new(setup)
  corrector.schedule_delays(0, [Delay { seconds: 0.0 }, Delay { seconds: 0.1e-9 }])
  out = observe(edit corrector, 0, samples, scale: 0.1).samples
  (one, other) = (out[..64], out[64..])
  dot(one, other) / (dot(one, one) * dot(other, other)).sqrt()
}

fn dot(one: [Rounded], other: [Rounded]) -> F64 {
  var sum = 0
  for i, x in one { sum += Int(x.re) * other[i].re + Int(x.im) * other[i].im }
  F64(sum)
}

// These start from voltages, so they don't share the package's idea of which way a delay turns.
test "README.md's signs bring each kind of band into step, and the opposite ones don't" {
  // Sampling turns a band over and conjugates it, if it's just below the sampling rate.
  upright = (0.0, 13.375e6)
  turned_over = (1712e6, -13.375e6)
  ((edge_hz, step_hz), is_reversed, first_hz, width_hz) = each(
    (upright, false, 0.0, 13.375e6),
    (upright, true, 842.625e6, -13.375e6),
    (turned_over, false, -1712e6, 13.375e6),
    (turned_over, true, -869.375e6, -13.375e6),
  )

  setup = Setup {
    ..band,
    antennas: 2,
    channels: 64,
    first_channel_hz: first_hz,
    channel_width_hz: width_hz,
  }

  expect correlation(setup, edge_hz, step_hz, is_reversed) > 0.99

  negated = Setup { ..setup, first_channel_hz: -first_hz, channel_width_hz: -width_hz }
  expect correlation(negated, edge_hz, step_hz, is_reversed) < 0.9
}

// At the recommended level, a step of the output is a sixteenth of the noise.
test "a signal of a twentieth of a step survives the rounding" {
  var corrector = Corrector.new(Setup { ..band, channels: 1 }), rng = random.new(7)
  count = 40_000
  samples = noise(edit rng, count, 900.0)
  scale = observe(edit corrector, 0, samples).next_scales[0]

  // The signal's real part is positive in one block and negative in the other.
  signal = i16(3)
  var sums = [0, 0]
  for side, part in [signal, -signal] {
    with_signal = samples.map(x => Sample { ..x, re: x.re + part })
    corrected = observe(edit corrector, corrector.next_sample, with_signal, scale: scale)
    sums[side] = corrected.samples.sum(x => Int(x.re))
  }

  steps = F64(signal) * scale
  found = F64(sums[0] - sums[1]) / F64(2 * count)
  expect 0.05 < steps < 0.055
  expect (found / steps - 1.0).abs() < 0.05
}

// Returns a corrector with one channel, which is blanked from sample 200 up to 300.
fn busy_corrector() -> Corrector {
  var corrector = Corrector.new(Setup { ..band, channels: 1 })
  corrector.schedule_delays(0, [Delay { seconds: 1e-6, drift: 2e-9 }])
  corrector.schedule_delays(450, [Delay { seconds: 2e-6, drift: -3e-6 }])
  corrector.schedule_calibration(200, [:interference])
  corrector.schedule_calibration(300, [:gain(0.7, -1.1)])
  corrector
}

type Cut = Int where 0 <= it <= 600

test "it makes no difference where the stream is cut" (cut: Cut) {
  var whole = busy_corrector(), halved = busy_corrector(), rng = random.new(cut)
  samples = noise(edit rng, 600, 900.0)
  scale = 0.05
  all = observe(edit whole, 0, samples, scale: scale)
  first = observe(edit halved, 0, samples[..cut], scale: scale)
  second = observe(edit halved, cut, samples[cut..], scale: scale)
  expect all.samples == first.samples + second.samples
  expect all.flags == first.flags + second.flags
  expect all.clipped[0] == first.clipped[0] + second.clipped[0]
}

test "whatever a flagged sample holds, nothing that's returned changes" (junk: Sample, seed: u32) {
  var clean = busy_corrector(), dirty = busy_corrector(), rng = random.new(seed)
  samples = noise(edit rng, 400, 900.0)
  expected = observe(edit clean, 0, samples, scale: 0.02)
  expect expected.flags.count(flag => flag) == 100

  spoiled = List.filled_by(samples.size, i => if expected.flags[i] { junk } else { samples[i] })
  expect observe(edit dirty, 0, spoiled, scale: 0.02) == expected
}
