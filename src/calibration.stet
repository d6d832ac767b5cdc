// Calibration tables, as a caller gives them and as the corrector keeps them.

import math { tau }
import parallel
import ./problem { Problem }
import ./weight { Magnitude, Phase, phase_of }

// What a table says of one channel: multiply it by a complex number, or blank it.
pub type Entry = gain(re: F64, im: F64) | interference

// Each channel's gain, in two lists so that vectors can read it. An amplitude is 0 just if its
// channel is to be blanked.
pub data Table { amplitudes: List<F64>, phases: List<Phase> }

pub spec fn Table.is_valid(self) -> Bool {
  @phases.size == @amplitudes.size
    and every amplitude in @amplitudes { 0.0 <= amplitude < F64.infinity() }
}

// How much a channel is magnified, at a scale.
pub spec fn Table.magnitude(self, index: Int, scale: F64) -> Magnitude {
  opaque

  require @is_valid(), 0 <= index < @amplitudes.size, 0.0 < scale < F64.infinity()

  prove 0.0 <= @amplitudes[index] < F64.infinity()

  Magnitude.of(@amplitudes[index] * scale)
}

data Gain { amplitude: F64, phase: Phase }

pub inline fn blanks(amplitude: F64) -> Bool { amplitude == 0.0 }

// Returns a table that leaves every channel as it is.
pub fn uncalibrated(channels: Size) -> Table {
  Table { amplitudes: List.filled(channels, 1.0), phases: List.filled(channels, u64(0)) }
}

pub spec fn is_allowed(entry: Entry) -> Bool {
  if entry is :gain(re, im) {
    0.0 < re.hypot(im) < F64.infinity() and phase_of(im.atan2(re) / tau) is not none
  } else {
    true
  }
}

pub fn table_of(entries: [Entry]) -> Table fails Problem {
  claim if succeeds { result.is_valid() and result.amplitudes.size == entries.size }
  claim succeeds == entries.all(entry => is_allowed(entry))

  // Each channel has its own entry's gain.
  claim if succeeds {
    every index, entry in entries {
      if entry is :gain(re, im) {
        result.amplitudes[index] == re.hypot(im)
          and result.phases[index] == phase_of(im.atan2(re) / tau)
      }
    }
  }

  var amplitudes = List.filled(entries.size, 0.0), phases = List.filled(entries.size, u64(0))

  // A parallel loop that can fail keeps a result for each pass, which takes more memory than the
  // table. So a bad gain is only marked here, by a negative amplitude.
  parallel.each_index(entries.size, index => {
    if entries[index] is :gain(re, im) {
      gain = Gain.of(re, im) else Gain { amplitude: -1.0, phase: 0 }
      (amplitudes[index], phases[index]) = (gain.amplitude, gain.phase)
    }
  })

  if amplitudes.find_where(amplitude => amplitude < 0.0) is some(index) { fail :bad_gain(index) }
  Table { amplitudes, phases }
}

// A gain of zero is none too, since it would blank a channel that the caller hasn't marked.
fn Gain.of(re: F64, im: F64) -> Gain? {
  amplitude = re.hypot(im)
  if not amplitude.is_finite() or amplitude == 0.0 { return none }
  Gain { amplitude, phase: try phase_of(im.atan2(re) / tau) }
}
