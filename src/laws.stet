// The rules that compare two calls. Each makes the real calls, and is only here to be proved.

part of gaincorrector

// Whatever its flagged samples hold, a block gives the same samples, flags, clips and scales. That
// includes those of a channel that a table blanks for only part of the block.
fn flagged_data_changes_nothing(
  corrector: Corrector,
  block: Block,
  other_samples: [Sample],
  scales: [F64],
) -> ProofOnly<Bool> fails Problem {
  claim if succeeds { result }

  var one = copy corrector, other = copy corrector
  other_block = Block { ..block, samples: other_samples }
  (a, b) = (one.correct(block, scales), other.correct(other_block, scales))
  spec differ_only_where_flagged = every at, flag in a.flags {
    flag or other_samples[at] == block.samples[at]
  }

  prove every index in 0..scales.size {
    if differ_only_where_flagged {
      corrector.outcomes(block, scales, index) == corrector.outcomes(other_block, scales, index)
    }
  } by {
    // A flagged sample is a marked one, whose outcome doesn't depend on what it holds.
    prove every i in 0..block.length {
      a.flags[index * block.length + i] == corrector.is_marked(block, index, i)
    }
  }

  prove every at in 0..a.samples.size {
    if differ_only_where_flagged {
      a.samples[at] == b.samples[at] and a.flags[at] == b.flags[at]
    }
  } by {
    (index, i) = (at / block.length, at % block.length)
    prove corrector.outcomes(block, scales, index)[i].is_written_as(a.samples[at], a.flags[at])
    prove corrector.outcomes(other_block, scales, index)[i]
      .is_written_as(b.samples[at], b.flags[at])
  }

  proof_only(not differ_only_where_flagged or identical(a, b))
}

// However the stream is cut, a channel's sample comes out the same, at the same scale and mark.
fn cuts_change_nothing(
  corrector: Corrector,
  block: Block,
  other_block: Block,
  scales: [F64],
) -> ProofOnly<Bool> fails Problem {
  claim if succeeds { result }

  var one = copy corrector, other = copy corrector
  (a, b) = (one.correct(block, scales), other.correct(other_block, scales))
  proof_only(
    every index in 0..scales.size {
      every i in 0..block.length {
        j = block.first_sample + i - other_block.first_sample
        (at, other_at) = (index * block.length + i, index * other_block.length + j)
        if 0 <= j < other_block.length
            and block.samples[at] == other_block.samples[other_at]
            and block.interference[index] == other_block.interference[index] {
          a.samples[at] == b.samples[other_at] and a.flags[at] == b.flags[other_at]
        }
      }
    }
  )
}

// Nothing of an earlier block is left in the corrector or in its result, to change a later answer.
fn earlier_block_changes_nothing(
  corrector: Corrector,
  earlier: Block,
  earlier_scales: [F64],
  block: Block,
  scales: [F64],
) -> Corrected fails Problem {
  claim if succeeds { corrector.is_answer(block, scales, result) }

  var used = copy corrector
  var out = used.correct(earlier, earlier_scales)
  spec between = used
  used.correct_into(block, scales, edit out)
  prove every index in 0..scales.size {
    between.outcomes(block, scales, index) == corrector.outcomes(block, scales, index)
  }

  spec (kept, tables) = (between.calibration, corrector.calibration)
  proof between.last_gains.outlives(kept, corrector.last_gains, tables, block.first_sample)
  proof between.last_gains.outlives(kept, corrector.last_gains, tables, block.end())
  out
}

// A table that starts later than the sample just after a block changes nothing that's returned.
fn later_table_changes_nothing(
  corrector: Corrector,
  from_sample: Int,
  entries: [Entry],
  block: Block,
  scales: [F64],
) -> Corrected fails Problem {
  spec end = block.first_sample + block.length
  claim if succeeds and from_sample > end { corrector.is_answer(block, scales, result) }

  var one = copy corrector
  one.schedule_calibration(from_sample, entries)
  spec scheduled = one
  out = one.correct(block, scales)
  prove every index in 0..scales.size {
    from_sample <= end
      or scheduled.outcomes(block, scales, index) == corrector.outcomes(block, scales, index)
  }

  prove every index in 0..scales.size {
    every sample in corrector.next_sample..=end {
      from_sample <= end
        or identical(scheduled.last_gain(index, sample), corrector.last_gain(index, sample))
    }
  }

  out
}
