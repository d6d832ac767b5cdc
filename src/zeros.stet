// What a lost packet, which is filled with (0, 0), may do to a recommendation. This makes the real
// calls, and is only here to be proved.

part of gaincorrector

// A channel gets the same scale and limit from another corrector, whose tables also mark some of
// its unflagged zeros.
fn zeros_count_as_marks(
  corrector: Corrector,
  marking: Corrector,
  block: Block,
  scales: [F64],
) -> (Corrected, Corrected) fails Problem {
  claim if succeeds {
    (a, b) = result
    every index in 0..scales.size {
      if corrector.differs_by_marked_zeros(marking, block, scales, index) {
        identical(a.next_scales[index], b.next_scales[index])
          and (block.limits is none or a.next_limits[index] == b.next_limits[index])
      }
    }
  }

  var one = copy corrector, other = copy marking
  (one.correct(block, scales), other.correct(block, scales))
}

spec fn Corrector.differs_by_marked_zeros(
  self,
  marking: Corrector,
  block: Block,
  scales: [F64],
  index: Int,
) -> Bool {
  (start, end) = (block.first_sample, block.first_sample + block.length)
  identical(@setup, marking.setup)
    and @last_spikes[index] == marking.last_spikes[index]
    and identical(@last_gain(index, start), marking.last_gain(index, start))
    and identical(@last_gain(index, end), marking.last_gain(index, end))
    and every i in 0..block.length {
      @is_marked(block, index, i) == marking.is_marked(block, index, i)
        or (not @is_flagged(block, scales, index, i)
          and block.samples[index * block.length + i] == Sample { re: 0, im: 0 })
    }
}
