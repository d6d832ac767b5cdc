// A test runs vector code a lane at a time, on one core. This is for a build, which doesn't.

import /test/support/trial

fn main() -> u8 {
  for seed in 0..2000 {
    channels = if seed % 100 == 0 { 1000 } else { 4 }
    length = if seed % 3 == 0 { 1 + seed % 700 } else { 256 }
    if not (trial.agrees(seed, channels, block_length: 700)
        and trial.agrees_in_a_stream(seed, min(channels, 150), length)
        and trial.agrees_on_bursts(seed, channels, if seed % 50 == 1 { 20_000 } else { length })) {
      Log.line("with seed {seed}, the corrector differs from the plain version")
      return 1
    }
  }

  0
}
