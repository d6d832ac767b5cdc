// Samples, and the vectors that hold a group of them.
//
// Here and in the modules that use this one, a loop over a group is one or two instructions.

// A complex sample, as it comes in.
pub data Sample { re: i16, im: i16 }

// A corrected sample. Each part is from -127 to 127, so that a correlator can negate it.
pub data Rounded { re: i8, im: i8 }

// What a blanked sample becomes.
pub const zero = Rounded { re: 0, im: 0 }

// How many samples a group has.
pub const lanes = 16

// A run is handled in pieces of at most this many samples, so that the lanes' sums can be narrow.
pub const piece_size = 256

// A complex number for each lane, with the two parts side by side. A sum of products over such a
// pair is a single instruction.
pub type Pairs = [i16; 2 * lanes]

pub spec fn in_lane(parts: Pairs, k: Int) -> Sample {
  Sample { re: parts[2 * k], im: parts[2 * k + 1] }
}

// A run's sample `i`, as if the run went on with zeros.
pub spec fn padded_sample(samples: [Sample], i: Int) -> Sample {
  if 0 <= i < samples.size { samples[i] } else { Sample { re: 0, im: 0 } }
}

// Whether `parts` holds the group that starts at a run's sample `at`.
pub spec fn is_group(parts: Pairs, samples: [Sample], at: Int) -> Bool {
  every k in 0..lanes { in_lane(parts, k) == padded_sample(samples, at + k) }
}

pub inline fn load(samples: [Sample]) -> Pairs {
  require samples.size == lanes

  claim is_group(result, samples, 0)

  var parts: Pairs = [0; 2 * lanes]
  for k in 0..lanes {
    (parts[2 * k], parts[2 * k + 1]) = (samples[k].re, samples[k].im)
  }

  parts
}

// Pads a short group with zeros, which have no power and never clip.
pub inline fn load_short(samples: [Sample]) -> Pairs {
  require samples.size < lanes

  claim is_group(result, samples, 0)

  var padded = [Sample { re: 0, im: 0 }; lanes]
  padded[..samples.size].copy_from(samples)
  load(padded)
}

// Keeps the low byte of each part, so the parts must already be in range.
pub inline fn store(parts: Pairs, edit out: [Rounded]) {
  require out.size == lanes

  claim every k in 0..lanes { out[k] == stored(parts, k) }

  var bytes = [i8(0); 2 * lanes]
  for k in 0..2 * lanes { bytes[k] = i8.wrap(parts[k]) }
  for k in 0..lanes { out[k] = Rounded { re: bytes[2 * k], im: bytes[2 * k + 1] } }
}

pub inline fn store_short(parts: Pairs, edit out: [Rounded]) {
  require out.size < lanes

  claim every k in 0..out.size { out[k] == stored(parts, k) }

  var padded = [Rounded { re: 0, im: 0 }; lanes]
  store(parts, edit padded)
  out.copy_from(padded[..out.size])
}

pub spec fn stored(parts: Pairs, k: Int) -> Rounded {
  Rounded { re: i8.wrap(parts[2 * k]), im: i8.wrap(parts[2 * k + 1]) }
}

// The only sum that wraps is 2^31, when all four numbers are -32,768.
pub inline fn dot(a: Pairs, b: Pairs) -> [i32; lanes] {
  claim every k in 0..lanes { result[k] == i32.wrap(exact_dot(a, b, k)) }

  var sums = [i32(0); lanes]
  for k in 0..lanes {
    sums[k] = i32(a[2 * k]) * i32(b[2 * k]) +% i32(a[2 * k + 1]) * i32(b[2 * k + 1])
  }

  sums
}

pub spec fn exact_dot(a: Pairs, b: Pairs, k: Int) -> Int {
  Int(a[2 * k]) * b[2 * k] + Int(a[2 * k + 1]) * b[2 * k + 1]
}

// Multiplies each part by fraction / 2^15. A tie rounds upward.
pub inline fn scaled(pairs: Pairs, fraction: i16) -> Pairs {
  claim if fraction >= 0 {
    every k in 0..2 * lanes {
      result[k] == (Int(pairs[k]) * fraction + 16384).floor_div(32768) and result[k] > -32768
    }
  }

  var products: Pairs = [0; 2 * lanes]
  for k in 0..2 * lanes {
    products[k] = i16.wrap((i32(pairs[k]) * i32(fraction) + (1 << 14)) >> 15)
  }

  products
}

// Treats each pair as one number. Like `split`, which undoes it, this takes no instructions.
pub inline fn joined(pairs: Pairs) -> [u32; lanes] {
  var words = [u32(0); lanes]
  for k in 0..lanes {
    words[k] = u32(u16.wrap(pairs[2 * k])) | (u32(u16.wrap(pairs[2 * k + 1])) << 16)
  }

  words
}

pub inline fn split(words: [u32; lanes]) -> Pairs {
  var pairs: Pairs = [0; 2 * lanes]
  for k in 0..lanes {
    (pairs[2 * k], pairs[2 * k + 1]) = (i16.wrap(words[k]), i16.wrap(words[k] >> 16))
  }

  pairs
}
