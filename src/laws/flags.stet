// The laws of flags: what gets one, how they're counted, and that flagged data changes nothing.
//
// Each law makes the real calls, and is only here to be proved.

part of gaincorrector

// A correlator's weights count just the samples that it was given.
fn counts_match_the_flags(corrector: Corrector, block: Block, scales: [F64]) -> Corrected
    fails Problem {
  claim if succeeds {
    every index in 0..scales.size { corrector.has_counts_of_flags(block, index, result) }
  }

  var one = copy corrector
  out = one.correct(block, scales)
  prove every index in 0..scales.size { corrector.has_counts_of_flags(block, index, out) } by {
    flags = out.flags.chunk(index, block.length)
    prove every i in 0..block.length {
      flags[i] == corrector.outcomes(block, scales, index)[i].is_flagged
    }

    // `is_answer` gives the plain version's counts, which go by the same flags.
    prove corrector.are_counts_right(
      block,
      scales,
      index,
      out.clipped[index],
      out.kept[index],
      out.burst[index],
    )
    prove out.burst[index] == corrector.track(block, scales, index).burst_count(block.length)
    prove out.kept[index] == corrector.tally(block, scales, index).kept
    prove out.kept[index] == flags.count(flag => not flag)
    prove corrector.unmarked_flags(block, index, flags)
      == corrector.track(block, scales, index).bursts()
  }

  out
}

spec fn Corrector.has_counts_of_flags(self, block: Block, index: Int, out: Corrected) -> Bool {
  flags = out.flags.chunk(index, block.length)
  out.kept[index] == flags.count(flag => not flag)
    and out.burst[index] == @unmarked_flags(block, index, flags).count(flag => flag)
}

spec fn Corrector.unmarked_flags(self, block: Block, index: Int, flags: [Bool]) -> List<Bool> {
  range_list(0, block.length).map(i => flags[i] and not @is_marked(block, index, i))
}

// No sample above its limit ever gets through.
fn nothing_strong_is_kept(corrector: Corrector, block: Block, scales: [F64]) -> Corrected
    fails Problem {
  claim if succeeds and block.limits is some(limits) {
    every index, limit in limits {
      every i in 0..block.length {
        at = index * block.length + i
        result.flags[at] or plain.power(block.samples[at]) <= limit
      }
    }
  }

  var one = copy corrector
  out = one.correct(block, scales)
  prove every index in 0..scales.size {
    every i in 0..block.length {
      not corrector.track(block, scales, index).is_spike(i)
        or corrector.track(block, scales, index).is_held(i)
    }
  }

  out
}

// Whatever its flagged samples hold, a block gives the same result and leaves the same holds, so
// long as the same samples are spikes. A marked sample is never one, even if a table blanks its
// channel for only part of the block.
fn flagged_data_changes_nothing(
  corrector: Corrector,
  block: Block,
  other_samples: [Sample],
  scales: [F64],
) -> (Corrected, ProofOnly<Bool>) fails Problem {
  claim if succeeds and corrector.look_alike(block, other_samples, scales, result.0.flags) {
    result.1
  }

  var one = copy corrector, other = copy corrector
  other_block = Block { ..block, samples: other_samples }
  (a, b) = (one.correct(block, scales), other.correct(other_block, scales))
  spec is_alike = corrector.look_alike(block, other_samples, scales, a.flags)
  prove every index in 0..scales.size {
    if is_alike {
      corrector.makes_same(block, scales, index, corrector, other_block)
        and one.last_spikes[index] == other.last_spikes[index]
    }
  } by {
    prove corrector.track(block, scales, index).marks
      == corrector.track(other_block, scales, index).marks
    corrector.track(block, scales, index).spikes_decide(corrector.track(other_block, scales, index))

    // A flagged sample's outcome doesn't depend on what it holds.
    prove every i in 0..block.length {
      a.flags[index * block.length + i] == corrector.is_flagged(block, scales, index, i)
    }

    prove corrector.outcomes(block, scales, index) == corrector.outcomes(other_block, scales, index)
  }

  prove every at in 0..a.samples.size {
    if is_alike {
      a.samples[at] == b.samples[at] and a.flags[at] == b.flags[at]
    }
  } by {
    (index, i) = (at / block.length, at % block.length)
    prove corrector.outcomes(block, scales, index)[i].is_written_as(a.samples[at], a.flags[at])
    prove corrector.outcomes(other_block, scales, index)[i]
      .is_written_as(b.samples[at], b.flags[at])
  }

  is_same: ProofOnly<Bool> = proof_only(identical(a, b) and one.last_spikes == other.last_spikes)
  (a, is_same)
}

// Whether other samples differ from a block's only where it's flagged, and have the same spikes.
spec fn Corrector.look_alike(
  self,
  block: Block,
  samples: [Sample],
  scales: [F64],
  flags: [Bool],
) -> Bool {
  (every at, flag in flags { flag or samples[at] == block.samples[at] })
    and every index in 0..scales.size {
      every i in 0..block.length {
        @track(block, scales, index).is_spike(i)
          == @track(Block { ..block, samples }, scales, index).is_spike(i)
      }
    }
}
