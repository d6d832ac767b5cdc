// Runs the corrector and the plain version through the same random observation.

import gaincorrector { Block, Corrected, Corrector, Delay, Entry, Sample, Setup }
import random { Rng }
import ./digitizer { noise }
import ./plain_corrector { PlainCorrector }

// A corrector and a plain version, which are given the same calls.
type Twins {
  corrector: Corrector,
  plain: PlainCorrector,

  // The corrector's latest result.
  out: Corrected,
}

fn Twins.new(setup: Setup) -> Twins {
  Twins { corrector: Corrector.new(setup), plain: PlainCorrector { setup }, out: Corrected.new() }
}

fn Twins.next_sample(self) -> Int { @corrector.next_sample }

fn Twins.schedule_calibration(edit self, from_sample: Int, entries: [Entry]) {
  @corrector.schedule_calibration(from_sample, entries)
  @plain.tables.push((from_sample, entries))
}

fn Twins.schedule_delays(edit self, from_sample: Int, delays: [Delay]) {
  @corrector.schedule_delays(from_sample, delays)
  @plain.delays.push((from_sample, delays))
}

// Has both correct a block. The corrector overwrites its last result, unless a new one is wanted.
fn Twins.agree_on(edit self, block: Block, scales: [F64], is_result_new: Bool = false) -> Bool {
  if is_result_new {
    @out = @corrector.correct(block, scales)
  } else {
    @corrector.correct_into(block, scales, edit @out)
  }

  @plain.correct(block, scales).matches(@out)
}

// Returns whether the two agreed on everything. The sizes are upper limits.
pub fn agrees(seed: Int, channels: Int, block_length: Int) -> Bool {
  var rng = random.new(seed)
  setup = Setup {
    antennas: rng.between(1, 3),
    channels: rng.between(1, channels),
    first_channel_hz: 1e9 * rng.float(),
    channel_width_hz: 1e6 * rng.normal(),
    samples_per_second: 1e3 + 1e6 * rng.float(),
    level: 1.0 + 100.0 * rng.float(),
    tolerance: any_tolerance(edit rng),
  }

  var twins = Twins.new(setup)
  var scales = List.filled_by(setup.all_channels(), _ => any_size(edit rng))
  for _ in 0..12 {
    // Two changes often fall on the same sample, or on a block's edge.
    soon = twins.next_sample() + rng.below(if rng.below(2) == 0 { 3 } else { 2 * block_length })
    match rng.below(4) {
      0 => twins.schedule_calibration(soon, any_table(edit rng, setup))
      1 => twins.schedule_delays(soon, any_delays(edit rng, setup))
      else => {
        length = rng.between(0, block_length)
        block = Block {
          first_sample: twins.next_sample() + any_gap(edit rng),
          length,
          samples: any_samples(edit rng, setup.all_channels() * length),
          interference: List.filled_by(setup.all_channels(), _ => rng.below(6) == 0),
        }

        if not twins.agree_on(block, scales) { return false }
        scales = twins.out.next_scales
      }
    }
  }

  true
}

// What a caller does next. A table's start, and a gap, are counted from `next_sample`.
type Few = Int where 0 <= it <= 3
pub type Call = calibrate(ahead: Few, gains: [Few; 2]) | correct(gap: Few, length: Few, mark: Bool)

// Like `agrees`, for two channels whose tables crowd together: they replace each other, fall on a
// block's edge and pass within a gap. A gain of 0 stands for blanking.
pub fn agrees_on_calls(calls: [Call], tolerance: F64) -> Bool {
  setup = Setup {
    antennas: 1,
    channels: 2,
    first_channel_hz: 1e9,
    channel_width_hz: 1e6,
    samples_per_second: 1e6,
    tolerance,
  }

  var twins = Twins.new(setup)
  scales = [0.01, 0.03]
  for call in calls {
    match call {
      :calibrate(ahead, gains) => {
        entries = gains.map(re => if re == 0 { :interference } else { Entry.gain(F64(re), 1.0) })
        twins.schedule_calibration(twins.next_sample() + ahead, entries)
      }
      :correct(gap, length, mark) => {
        block = Block {
          first_sample: twins.next_sample() + gap,
          length,
          samples: List.filled(2 * length, Sample { re: 300, im: -400 }),
          interference: [mark, false],
        }

        if not twins.agree_on(block, scales, is_result_new: true) { return false }
      }
    }
  }

  true
}

// Like `agrees`, for an ordinary observation: blocks of one length, slow drift and moving marks.
// That takes the corrector's quickest paths, which extreme numbers seldom reach.
pub fn agrees_in_a_stream(seed: Int, channels: Int, length: Int) -> Bool {
  var rng = random.new(seed)
  setup = Setup {
    antennas: 2,
    channels,
    first_channel_hz: 856e6,
    channel_width_hz: 856e6 / F64(channels),
    samples_per_second: 856e6 / 4096.0,
    level: 16.0 + 24.0 * rng.float(),
    tolerance: any_tolerance(edit rng),
  }

  var twins = Twins.new(setup)
  var scales = List.filled(setup.all_channels(), 0.01)
  rms = 40.0 * (300.0).pow(rng.float())
  for number in 0..5 {
    soon = number * length + rng.below(length)
    if number % 2 == 0 {
      delays =
        List.filled_by(2, _ => Delay { seconds: 3e-5 * rng.float(), drift: 1e-9 * rng.normal() })
      twins.schedule_delays(soon, delays)
    }

    if number % 4 == 0 { twins.schedule_calibration(soon, any_table(edit rng, setup)) }

    var samples = noise(edit rng, setup.all_channels() * length, rms)
    lose_packets(edit rng, edit samples, setup.all_channels(), length)
    block = Block {
      first_sample: number * length,
      length,
      samples,
      interference: List.filled_by(setup.all_channels(), _ => rng.below(6) == 0),
    }

    if not twins.agree_on(block, scales) { return false }
    scales = twins.out.next_scales
  }

  true
}

// Like `agrees`, for noise with bursts in it. Most blocks get the limits that were recommended, and
// tables, gaps and marks fall within the holds.
pub fn agrees_on_bursts(seed: Int, channels: Int, block_length: Int) -> Bool {
  var rng = random.new(seed)
  setup = Setup {
    antennas: rng.between(1, 2),
    channels: rng.between(1, channels),
    first_channel_hz: 1e9,
    channel_width_hz: 1e6,
    samples_per_second: 1e6,
    hold: [0, 1, rng.below(40), rng.below(2 * block_length), 100_000][rng.below(5)],
    factor: [4, 16, 16, rng.between(4, 1000)][rng.below(4)],
    tolerance: any_tolerance(edit rng),
  }

  count = setup.all_channels()
  var twins = Twins.new(setup)
  var scales = List.filled(count, 0.01), limits = List.filled(count, 1 << rng.between(0, 31))
  rms = 0.3 * (10_000.0).pow(rng.float())
  for _ in 0..8 {
    soon = twins.next_sample() + rng.below(2 * block_length)
    if rng.below(3) == 0 {
      twins.schedule_calibration(soon, any_table(edit rng, setup))
    } else if rng.below(3) == 0 {
      twins.schedule_delays(soon, any_delays(edit rng, setup))
    }

    length = if rng.below(2) == 0 { block_length } else { rng.between(0, block_length) }
    var samples = noise_with_bursts(edit rng, count, length, rms)
    lose_packets(edit rng, edit samples, count, length)
    gap = if rng.below(3) == 0 { rng.below(setup.hold + 2) } else { 0 }
    block = Block {
      first_sample: twins.next_sample() + gap,
      length,
      samples,
      interference: List.filled_by(count, _ => rng.below(8) == 0),
      limits: if rng.below(4) == 0 { none } else { limits[..] },
    }

    if not twins.agree_on(block, scales) { return false }
    scales = twins.out.next_scales
    if not twins.out.next_limits.is_empty() { limits = twins.out.next_limits }
  }

  true
}

// About half of the channels have a burst.
fn noise_with_bursts(edit rng: Rng, channels: Size, length: Size, rms: F64) -> List<Sample> {
  var samples = List<Sample>()
  for _ in 0..channels {
    drawn = rng.below(2 * length + 1)
    end = min(drawn + rng.between(1, 1 + length / rng.between(1, 16)), length)
    start = min(drawn, length)
    samples.append(noise(edit rng, start, rms))
    samples.append(noise(edit rng, end - start, 8.0 * rms))
    samples.append(noise(edit rng, length - end, rms))
  }

  samples
}

// Fills a run of about one channel in four with zeros. It's often a single sample.
fn lose_packets(edit rng: Rng, edit samples: [Sample], channels: Size, length: Size) {
  for channel in 0..channels {
    if length == 0 or rng.below(4) != 0 { continue }
    start = rng.below(length)
    end = if rng.below(2) == 0 { start + 1 } else { rng.between(start + 1, length) }
    samples.chunk(channel, length)[start..end].fill(Sample { re: 0, im: 0 })
  }
}

// Mostly within a few powers of ten of 1, and sometimes near the ends of a float's range.
fn any_size(edit rng: Rng) -> F64 {
  (10.0).pow(if rng.below(20) == 0 { 600.0 * (rng.float() - 0.5) } else { rng.normal() })
}

fn any_tolerance(edit rng: Rng) -> F64 {
  [0.0, 0.0, 0.05 * rng.float(), rng.float(), 1.0][rng.below(5)]
}

fn any_table(edit rng: Rng, setup: Setup) -> List<Entry> {
  List.filled_by(setup.all_channels(), _ => any_entry(edit rng))
}

fn any_entry(edit rng: Rng) -> Entry {
  size = any_size(edit rng)
  if rng.below(5) == 0 { :interference } else { :gain(size * rng.normal(), size * rng.normal()) }
}

// A drift ranges from too slow to notice, to many turns in each sample.
fn any_delays(edit rng: Rng, setup: Setup) -> List<Delay> {
  List.filled_by(setup.antennas, _ => Delay {
    seconds: 1e-5 * rng.normal(),
    drift: rng.normal() * (0.1).powi(rng.between(2, 12)),
  })
}

fn any_gap(edit rng: Rng) -> Int {
  if rng.below(4) == 0 { rng.below(1 << rng.below(50)) } else { 0 }
}

fn any_samples(edit rng: Rng, count: Size) -> List<Sample> {
  peak = [1, 1024, 2048, 2048, 4096, 32768][rng.below(6)]
  List.filled_by(count, _ => {
    Sample { re: i16(rng.between(-peak, peak - 1)), im: i16(rng.between(-peak, peak - 1)) }
  })
}
