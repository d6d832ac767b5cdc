// Calibration tables, as a caller gives them and as the corrector keeps them.

import math { tau }
import ./problem { Problem }
import ./weight { Phase, phase_of }

// What a table says of one channel: multiply it by a complex number, or blank it.
pub type Entry = gain(re: F64, im: F64) | interference

pub data Gain { amplitude: F64, phase: Phase }

// Has an item for each channel, which is none if the channel is to be blanked.
pub type Table = List<Gain?>

// Returns a table that leaves every channel as it is.
pub fn uncalibrated(channels: Size) -> Table {
  List<Gain?>.filled(channels, Gain { amplitude: 1.0, phase: 0 })
}

pub fn table_of(entries: [Entry]) -> Table fails Problem {
  List.filled_by(entries.size, index => {
    match entries[index] {
      :gain(re, im) => some(Gain.of(re, im) else fail Problem.bad_gain(index))
      :interference => none
    }
  })
}

// A gain of zero is none too, since it would blank a channel without flagging it.
fn Gain.of(re: F64, im: F64) -> Gain? {
  amplitude = re.hypot(im)
  if not amplitude.is_finite() or amplitude == 0.0 { return none }
  Gain { amplitude, phase: phase_of(im.atan2(re) / tau) }
}
