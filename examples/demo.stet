// Two dishes watch a source that's a hundredth as strong as their own noise. The second has a long,
// drifting cable and an uneven amplifier, and a satellite is transmitting in one channel. The
// source only shows when the dishes are in step, which they aren't until their calibration starts.

import gaincorrector { Block, Corrected, Corrector, Delay, Entry, Rounded, Sample, Setup }
import math { tau }
import random { Rng }

const setup = Setup {
  antennas: 2,
  channels: 64,
  first_channel_hz: 1200e6,
  channel_width_hz: 835_937.5,
  samples_per_second: 835_937.5,
}

const length = 8192
const satellite_channel = 33
const cable = Delay { seconds: 137e-9, drift: 2e-9 }

// Halfway through the fourth block.
const calibrated_from = 3 * length + length / 2

fn main() {
  var corrector = Corrector.new(setup)
  corrector.schedule_calibration(calibrated_from, calibration())
  corrector.schedule_delays(calibrated_from, [
    Delay { seconds: 0.0 },
    Delay { ..cable, seconds: delay_at(calibrated_from) },
  ])

  var interference = List.filled(setup.all_channels(), false)
  for antenna in 0..setup.antennas { interference[setup.index(antenna, satellite_channel)] = true }

  // The first scales are a poor guess. After that, each block uses those that the last recommended.
  var scales = List.filled(setup.all_channels(), 1.0)
  var corrected = Corrected.new(), rng = random.new(1)
  Console.print("first sample  clipped  flagged  level  correlation")
  for first_sample in 0..7 * length by length {
    samples = observe(edit rng, first_sample)
    corrector.correct_into(
      Block { first_sample, length, samples, interference },
      scales,
      edit corrected,
    )
    scales = corrected.next_scales
    report(first_sample, corrected)
  }
}

// Each gain undoes its channel's amplifier.
fn calibration() -> List<Entry> {
  var entries = List.filled(setup.all_channels(), Entry.gain(1.0, 0.0))
  for channel in 0..setup.channels {
    (amplitude, radians) = amplifier(channel)
    entries[setup.index(1, channel)] = :gain(radians.cos() / amplitude, -radians.sin() / amplitude)
  }

  entries
}

fn report(first_sample: Int, corrected: Corrected) {
  samples = corrected.samples
  flagged = corrected.flags.count(flag => flag)
  power = F64(correlate(samples, samples))
  level = (power / F64(2 * (samples.size - flagged))).sqrt()
  percent = 200.0 * F64(correlate(samples[..samples.size / 2], samples[samples.size / 2..])) / power
  Console.print(
    [
      "{first_sample}".pad_start(12),
      "{corrected.clipped.sum()}".pad_start(7),
      "{flagged}".pad_start(7),
      level.to_fixed(1).pad_start(5),
      "{percent.to_fixed(1)}%".pad_start(11),
    ].join("  ")
  )
}

fn correlate(a: [Rounded], b: [Rounded]) -> Int {
  var sum = 0
  for i, x in a { sum += Int(x.re) * b[i].re + Int(x.im) * b[i].im }
  sum
}

// The rest of this file stands in for the telescope.

fn delay_at(sample: Int) -> F64 {
  cable.seconds + cable.drift * F64(sample) / setup.samples_per_second
}

// Returns the amplitude and the phase of the second dish's response.
fn amplifier(channel: Int) -> (F64, F64) {
  (1.0 + 0.2 * (F64(channel) / 5.0).sin(), 2.0 + F64(channel) / 20.0)
}

fn observe(edit rng: Rng, first_sample: Int) -> List<Sample> {
  var samples = List.filled(setup.all_channels() * length, Sample { re: 0, im: 0 })
  for channel in 0..setup.channels {
    hz = setup.first_channel_hz + F64(channel) * setup.channel_width_hz
    (amplitude, radians) = amplifier(channel)
    strength = if channel == satellite_channel { 8000.0 } else { 50.0 }
    for i in 0..length {
      source = (strength * rng.normal(), strength * rng.normal())
      late = radians - tau * hz * delay_at(first_sample + i)
      samples[setup.index(0, channel) * length + i] = receive(edit rng, source, 1.0, 0.0)
      samples[setup.index(1, channel) * length + i] = receive(edit rng, source, amplitude, late)
    }
  }

  samples
}

fn receive(edit rng: Rng, source: (F64, F64), amplitude: F64, radians: F64) -> Sample {
  (re, im) = (source.0 + 500.0 * rng.normal(), source.1 + 500.0 * rng.normal())
  (cos, sin) = (amplitude * radians.cos(), amplitude * radians.sin())
  Sample { re: digitize(re * cos - im * sin), im: digitize(re * sin + im * cos) }
}

fn digitize(x: F64) -> i16 { i16(x.round().to_int_clamped(-32768, 32767)) }
