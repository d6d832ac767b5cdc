// A test runs vector code a lane at a time, on one core. This is for a build, which doesn't.

import /test/support/trial

fn main() -> u8 {
  for seed in 0..2000 {
    channels = if seed % 100 == 0 { 1000 } else { 4 }
    if not trial.agrees(seed, channels, block_length: 700) {
      Log.line("with seed {seed}, the corrector differs from the plain version")
      return 1
    }
  }

  0
}
