// The laws of a stream: where it's cut, what came before a block and what's scheduled after it.
//
// Each law makes the real calls, and is only here to be proved.

part of gaincorrector

// However the stream is cut, a channel's sample comes out the same, at the same scale and mark, if
// the same spikes came in the hold before it.
fn cuts_change_nothing(
  corrector: Corrector,
  block: Block,
  other_block: Block,
  scales: [F64],
) -> (Corrected, Corrected) fails Problem {
  claim if succeeds {
    (a, b) = result
    every index in 0..scales.size {
      every i in 0..block.length {
        j = block.first_sample + i - other_block.first_sample
        (at, other_at) = (index * block.length + i, index * other_block.length + j)
        if 0 <= j < other_block.length
            and block.samples[at] == other_block.samples[other_at]
            and block.interference[index] == other_block.interference[index]
            and corrector.have_same_past(
              block,
              other_block,
              scales,
              index,
              block.first_sample + i,
            ) {
          a.samples[at] == b.samples[other_at] and a.flags[at] == b.flags[other_at]
        }
      }
    }
  }

  var one = copy corrector, other = copy corrector
  outs = (one.correct(block, scales), other.correct(other_block, scales))
  prove every index in 0..scales.size {
    every number in block.first_sample..block.end() {
      if corrector.have_same_past(block, other_block, scales, index, number) {
        corrector.track(block, scales, index).is_held(number - block.first_sample)
          == corrector.track(other_block, scales, index).is_held(number - other_block.first_sample)
      }
    }
  } by {
    corrector.track(block, scales, index)
      .hold_goes_by_number(corrector.track(other_block, scales, index), number)
  }

  outs
}

spec fn Corrector.have_same_past(
  self,
  block: Block,
  other_block: Block,
  scales: [F64],
  index: Int,
  number: Int,
) -> Bool {
  @track(block, scales, index)
    .has_same_spikes(@track(other_block, scales, index), number - @setup.hold, number)
}

// A block that's cut in two has the same samples and flags, and leaves the same holds.
fn halves_make_the_whole(
  corrector: Corrector,
  block: Block,
  head: Block,
  tail: Block,
  scales: [F64],
) -> (Corrected, Corrected, Corrected, Bool) fails Problem {
  claim if succeeds and block.is_cut_into(head, tail, scales.size) {
    (whole, first, second, has_same_holds) = result
    has_same_holds and every index in 0..scales.size {
      every i in 0..block.length {
        at = index * block.length + i
        (out, part_at) = if i < head.length {
          (first, index * head.length + i)
        } else {
          (second, index * tail.length + i - head.length)
        }

        whole.samples[at] == out.samples[part_at] and whole.flags[at] == out.flags[part_at]
      }
    }
  }

  var one = copy corrector, other = copy corrector
  (whole, first) = (one.correct(block, scales), other.correct(head, scales))
  spec between = other
  second = other.correct(tail, scales)
  prove every index in 0..scales.size {
    if block.is_cut_into(head, tail, scales.size) {
      one.last_spikes[index] == other.last_spikes[index]
        and corrector.cut_keeps(between, block, head, tail, scales, index)
    }
  } by {
    corrector.cut_changes_no_outcome(between, block, head, tail, scales, index)
  }

  (whole, first, second, one.last_spikes == other.last_spikes)
}

// Whether two blocks have this one's samples between them, with its marks and limits.
spec fn Block.is_cut_into(self, head: Block, tail: Block, channels: Int) -> Bool {
  head.first_sample == @first_sample
    and tail.first_sample == @first_sample + head.length
    and @length == head.length + tail.length
    and every index in 0..channels {
      head.interference[index] == @interference[index]
        and tail.interference[index] == @interference[index]
        and head.limit(index) == @limit(index)
        and tail.limit(index) == @limit(index)
        and every i in 0..@length {
          @samples[index * @length + i]
            == if i < head.length {
              head.samples[index * head.length + i]
            } else {
              tail.samples[index * tail.length + i - head.length]
            }
        }
    }
}

// `between` is what this corrector has become, once it has corrected the head.
spec fn Corrector.cut_keeps(
  self,
  between: Corrector,
  block: Block,
  head: Block,
  tail: Block,
  scales: [F64],
  index: Int,
) -> Bool {
  every i in 0..block.length {
    @outcomes(block, scales, index)[i]
      == if i < head.length {
        @outcomes(head, scales, index)[i]
      } else {
        between.outcomes(tail, scales, index)[i - head.length]
      }
  }
}

proof fn Corrector.cut_changes_no_outcome(
  self,
  between: Corrector,
  block: Block,
  head: Block,
  tail: Block,
  scales: [F64],
  index: Int,
) {
  require @accepts(block, scales), @accepts(head, scales), between.accepts(tail, scales)
  require between.follows(self, head, scales),
    block.is_cut_into(head, tail, scales.size),
    0 <= index < scales.size

  claim @cut_keeps(between, block, head, tail, scales, index)
  claim @track(block, scales, index).last_spike(block.length)
    == between.track(tail, scales, index).last_spike(tail.length)

  (whole, first, second) =
    (@track(block, scales, index), @track(head, scales, index), between.track(tail, scales, index))
  prove every i in 0..head.length {
    first.samples[i] == whole.samples[i] and first.marks[i] == whole.marks[i]
  }

  prove every i in head.length..block.length {
    second.samples[i - head.length] == whole.samples[i]
      and second.marks[i - head.length] == whole.marks[i]
  }

  whole.cut_moves_no_hold(first, second)
}

// Nothing of an earlier block is left in the corrector or in its result, to change a later answer,
// but the hold of a spike that reaches it.
fn earlier_block_changes_nothing(
  corrector: Corrector,
  earlier: Block,
  earlier_scales: [F64],
  block: Block,
  scales: [F64],
) -> Corrected fails Problem {
  claim if succeeds and corrector.holds_end_before(earlier, earlier_scales, block.first_sample) {
    corrector.is_answer(block, scales, result)
  }

  var used = copy corrector
  var out = used.correct(earlier, earlier_scales)
  spec between = used
  used.correct_into(block, scales, edit out)
  prove every index in 0..scales.size {
    if corrector.holds_end_before(earlier, earlier_scales, block.first_sample) {
      between.makes_same(block, scales, index, corrector, block)
    }
  } by {
    corrector.track(earlier, earlier_scales, index).last_spike_is_last(earlier.length)
    between.schedule_decides(corrector, block, scales, index)
  }

  spec (kept, tables) = (between.calibration, corrector.calibration)
  proof between.last_gains.outlives(kept, corrector.last_gains, tables, block.first_sample)
  proof between.last_gains.outlives(kept, corrector.last_gains, tables, block.end())
  out
}

// Whether no spike in a block has a hold that reaches a sample.
spec fn Corrector.holds_end_before(self, block: Block, scales: [F64], sample: Int) -> Bool {
  every index in 0..scales.size {
    every i in 0..block.length {
      not @track(block, scales, index).is_spike(i) or block.first_sample + i + @setup.hold < sample
    }
  }
}

// A table that starts later than the sample just after a block changes nothing that's returned.
fn later_table_changes_nothing(
  corrector: Corrector,
  from_sample: Int,
  entries: [Entry],
  block: Block,
  scales: [F64],
) -> Corrected fails Problem {
  spec end = block.first_sample + block.length
  claim if succeeds and from_sample > end { corrector.is_answer(block, scales, result) }

  var one = copy corrector
  one.schedule_calibration(from_sample, entries)
  spec scheduled = one
  out = one.correct(block, scales)
  prove every index in 0..scales.size {
    if from_sample > end { scheduled.makes_same(block, scales, index, corrector, block) }
  } by {
    scheduled.schedule_decides(corrector, block, scales, index)
  }

  prove every index in 0..scales.size {
    every sample in corrector.next_sample..=end {
      from_sample <= end
        or identical(scheduled.last_gain(index, sample), corrector.last_gain(index, sample))
    }
  }

  out
}
