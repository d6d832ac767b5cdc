// What a result's counts and limits mean to a caller, in terms of its own flags. Each makes the
// real call, and is only here to be proved.

part of gaincorrector

// A correlator's weights count just the samples that it was given.
fn counts_match_the_flags(corrector: Corrector, block: Block, scales: [F64]) -> Corrected
    fails Problem {
  claim if succeeds {
    every index in 0..scales.size { corrector.has_counts_of_flags(block, index, result) }
  }

  var one = copy corrector
  out = one.correct(block, scales)
  prove every index in 0..scales.size { corrector.has_counts_of_flags(block, index, out) } by {
    flags = out.flags.chunk(index, block.length)
    prove every i in 0..block.length {
      flags[i] == corrector.outcomes(block, scales, index)[i].is_flagged
    }

    // `is_answer` gives the plain version's counts, which go by the same flags.
    prove corrector.are_counts_right(
      block,
      scales,
      index,
      out.clipped[index],
      out.kept[index],
      out.burst[index],
    )
    prove out.burst[index] == corrector.track(block, scales, index).burst_count(block.length)
    prove out.kept[index] == corrector.tally(block, scales, index).kept
    prove out.kept[index] == flags.count(flag => not flag)
    prove corrector.unmarked_flags(block, index, flags)
      == corrector.track(block, scales, index).bursts()
  }

  out
}

spec fn Corrector.has_counts_of_flags(self, block: Block, index: Int, out: Corrected) -> Bool {
  flags = out.flags.chunk(index, block.length)
  out.kept[index] == flags.count(flag => not flag)
    and out.burst[index] == @unmarked_flags(block, index, flags).count(flag => flag)
}

spec fn Corrector.unmarked_flags(self, block: Block, index: Int, flags: [Bool]) -> List<Bool> {
  range_list(0, block.length).map(i => flags[i] and not @is_marked(block, index, i))
}

// No sample above its limit ever gets through.
fn nothing_strong_is_kept(corrector: Corrector, block: Block, scales: [F64]) -> Corrected
    fails Problem {
  claim if succeeds and block.limits is some(limits) {
    every index, limit in limits {
      every i in 0..block.length {
        at = index * block.length + i
        result.flags[at] or plain.power(block.samples[at]) <= limit
      }
    }
  }

  var one = copy corrector
  out = one.correct(block, scales)
  prove every index in 0..scales.size {
    every i in 0..block.length {
      not corrector.track(block, scales, index).is_spike(i)
        or corrector.track(block, scales, index).is_held(i)
    }
  }

  out
}

// A channel that its limit has left nothing to measure always gets a higher one. One that has
// nothing for any other reason keeps its limit.
fn a_rise_raises_the_limit(corrector: Corrector, block: Block, scales: [F64]) -> Corrected
    fails Problem {
  claim if succeeds and block.limits is some(limits) {
    every index, limit in limits {
      if corrector.has_nothing_to_measure(block, scales, index) {
        if corrector.track(block, scales, index).has_spike() {
          result.next_limits[index] > limit
        } else {
          result.next_limits[index] == limit
        }
      }
    }
  }

  var one = copy corrector
  one.correct(block, scales)
}
