// Cable delays, and the phases that undo them.
//
// A delay of t seconds leaves a channel at f hertz behind by f * t turns. That's linear in both the
// channel and the sample, so four numbers describe an antenna. They're whole numbers, which makes a
// sample's phase the same however the stream is cut into blocks.

import ./problem { Problem }
import ./setup { Setup }
import ./weight { Phase, phase_of }

// How late an antenna's signal is.
pub data Delay {
  // The delay at the sample where it starts.
  seconds: F64,

  // How many seconds it grows by in each second.
  drift: F64 = 0.0,
}

// A phase that rises evenly from one channel to the next.
pub data Slope { first: Phase = 0, per_channel: Phase = 0 }

// The phase that corrects a sample, and how much it grows by with each sample after that.
pub data Cable { phase: Slope = Slope {}, drift: Slope = Slope {} }

// Every antenna's delay, as of a sample.
pub type Cables { from_sample: Int, antennas: List<Cable> }

// Whether these have a delay for this many antennas at a sample.
pub spec fn Cables.covers(self, antennas: Int, sample: Int) -> Bool {
  antennas <= @antennas.size and 0 <= @from_sample <= sample
}

// The plain version of the phase that corrects a channel's sample, before whole turns are dropped.
pub spec fn Cables.phase(self, antenna: Int, channel: Int, sample: Int) -> Int {
  opaque
  Cable { phase, drift } = @antennas.get(antenna) else return 0
  Int(phase.first)
    + Int(phase.per_channel) * channel
    + (Int(drift.first) + Int(drift.per_channel) * channel) * (sample - @from_sample)
}

pub fn Cables.undelayed(antennas: Size) -> Cables {
  Cables { from_sample: 0, antennas: List.filled(antennas, Cable {}) }
}

pub spec fn has_finite_phases(setup: Setup, delay: Delay) -> Bool {
  per_sample = delay.drift / setup.samples_per_second
  phase_of(setup.first_channel_hz * delay.seconds) is not none
    and phase_of(setup.channel_width_hz * delay.seconds) is not none
    and phase_of(setup.first_channel_hz * per_sample) is not none
    and phase_of(setup.channel_width_hz * per_sample) is not none
}

pub fn Cables.of(setup: Setup, from_sample: Int, delays: [Delay]) -> Cables fails Problem {
  claim succeeds == delays.all(delay => has_finite_phases(setup, delay))

  // Each antenna has its own delay, which drifts from the stated sample.
  claim if succeeds {
    result.from_sample == from_sample
      and result.antennas.size == delays.size
      and every antenna, delay in delays { Cable.of(setup, delay) == result.antennas[antenna] }
  }

  antennas = List.filled_by(delays.size, antenna => {
    Cable.of(setup, delays[antenna]) else fail Problem.bad_delay(antenna)
  })

  Cables { from_sample, antennas }
}

// Returns an antenna's cable as it is at a later sample.
pub fn Cables.at(self, antenna: Int, sample: Int) -> Cable {
  require sample >= @from_sample
  proved require antenna >= 0, @covers(antenna + 1, sample)

  claim every channel: Size {
    every n: Size {
      u64.wrap(result.phase.at(channel) + result.drift.at(channel) * n)
        == u64.wrap(@phase(antenna, channel, sample + n))
    }
  }

  Cable { phase, drift } = @antennas[antenna]
  elapsed = u64(sample - @from_sample)
  Cable {
    phase: Slope {
      first: phase.first +% drift.first *% elapsed,
      per_channel: phase.per_channel +% drift.per_channel *% elapsed,
    },
    drift,
  }
}

fn Cable.of(setup: Setup, delay: Delay) -> Cable? {
  Cable {
    phase: try Slope.of(setup, delay.seconds),
    drift: try Slope.of(setup, delay.drift / setup.samples_per_second),
  }
}

fn Slope.of(setup: Setup, seconds: F64) -> Slope? {
  Slope {
    first: try phase_of(setup.first_channel_hz * seconds),
    per_channel: try phase_of(setup.channel_width_hz * seconds),
  }
}

pub inline fn Slope.at(self, channel: Size) -> Phase { @first +% @per_channel *% u64(channel) }
