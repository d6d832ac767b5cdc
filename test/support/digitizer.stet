// Makes samples as a digitizer would, for tests.

import gaincorrector { Sample }
import random { Rng }

// Returns Gaussian noise, with this root mean square in each part.
pub fn noise(edit rng: Rng, count: Size, rms: F64) -> List<Sample> {
  List.filled_by(count, _ => digitized(rms * rng.normal(), rms * rng.normal()))
}

pub fn digitized(re: F64, im: F64) -> Sample { Sample { re: nearest(re), im: nearest(im) } }

fn nearest(part: F64) -> i16 { i16(part.round().to_int_clamped(-32768, 32767)) }
