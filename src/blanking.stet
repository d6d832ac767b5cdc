// Brings the flags of a result that's being used again up to date.
//
// Memory limits the speed, and few flags change from one block to the next, so these functions
// touch as few of them as they can. They rely on the earlier result's rule that a flagged sample is
// zero.

import masks
import ./group { Rounded, zero }

// The flags of this many samples fill a cache line.
const line = 64

pub spec fn are_zero_where_flagged(samples: [Rounded], flags: [Bool]) -> Bool {
  flags.size == samples.size and every i in 0..flags.size { not flags[i] or samples[i] == zero }
}

// Blanks and flags a run.
pub inline fn blank(edit samples: [Rounded], edit flags: [Bool]) {
  require flags.size == samples.size
  proved require are_zero_where_flagged(samples, flags)

  claim every i in 0..flags.size { flags[i] and samples[i] == zero }

  if not are_all_set(flags) {
    samples.fill(zero)
    flags.fill(true)
  }
}

// Clears a run's flags. Call this before the samples are overwritten, since only a zero among the
// old ones can have a flag.
pub inline fn unflag(samples: [Rounded], edit flags: [Bool]) {
  require flags.size == samples.size
  proved require are_zero_where_flagged(samples, flags)

  claim every flag in flags { not flag }

  lines = flags.size / line
  for number in 0..lines {
    invariant every i in 0..flags.size { flags[i] == (i >= number * line and (old flags)[i]) }

    at = number * line
    if has_zero(samples[at..at + line]) { flags[at..at + line].fill(false) }
  }

  if lines * line < flags.size { flags[lines * line..].fill(false) }
}

inline fn has_zero(samples: [Rounded]) -> Bool {
  require samples.size == line

  claim result or every sample in samples { sample != zero }

  (front, back) = (joined(samples[..32]), joined(samples[32..]))
  masks.bitmask_x32(k => min(front[k], back[k]) == 0) != 0
}

inline fn joined(samples: [Rounded]) -> [u16; 32] {
  require samples.size == 32

  claim every k in 0..32 { samples[k] != zero or result[k] == 0 }

  var bytes = [i8(0); 64], words = [u16(0); 32]
  for k in 0..32 {
    (bytes[2 * k], bytes[2 * k + 1]) = (samples[k].re, samples[k].im)
  }

  for k in 0..32 {
    words[k] = u16(u8.wrap(bytes[2 * k])) | (u16(u8.wrap(bytes[2 * k + 1])) << 8)
  }

  words
}

inline fn are_all_set(flags: [Bool]) -> Bool {
  claim if result {
    every flag in flags { flag }
  }

  lines = flags.size / line
  for number in 0..lines {
    if masks.bitmask_x64(k => not flags[number * line + k]) != 0 { return false }
  }

  flags[lines * line..].all(flag => flag)
}
