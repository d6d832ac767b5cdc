// What a lost packet, which is filled with (0, 0), may do to a recommendation. This makes the real
// calls, and is only here to be proved.

part of gaincorrector

// A channel gets the same scale and limit from another corrector, whose tables also mark some of
// its unflagged zeros.
fn zeros_count_as_marks(
  corrector: Corrector,
  marking: Corrector,
  block: Block,
  scales: [F64],
) -> (Corrected, Corrected) fails Problem {
  claim if succeeds {
    (a, b) = result
    every index in 0..scales.size {
      if corrector.differs_by_marked_zeros(marking, block, scales, index) {
        identical(a.next_scales[index], b.next_scales[index])
          and (block.limits is none or a.next_limits[index] == b.next_limits[index])
      }
    }
  }

  var one = copy corrector, other = copy marking
  (a, b) = (one.correct(block, scales), other.correct(block, scales))
  prove every index in 0..scales.size {
    if corrector.differs_by_marked_zeros(marking, block, scales, index) {
      identical(a.next_scales[index], b.next_scales[index])
        and (block.limits is none or a.next_limits[index] == b.next_limits[index])
    }
  } by {
    corrector.zeros_are_not_measured(marking, block, scales, index)
    prove identical(a.next_scales[index], corrector.next_scale(block, scales, index))
    prove identical(b.next_scales[index], marking.next_scale(block, scales, index))
  }

  (a, b)
}

spec fn Corrector.differs_by_marked_zeros(
  self,
  marking: Corrector,
  block: Block,
  scales: [F64],
  index: Int,
) -> Bool {
  (start, end) = (block.first_sample, block.first_sample + block.length)
  identical(@setup, marking.setup)
    and @last_spikes[index] == marking.last_spikes[index]
    and identical(@last_gain(index, start), marking.last_gain(index, start))
    and identical(@last_gain(index, end), marking.last_gain(index, end))
    and every i in 0..block.length {
      @is_marked(block, index, i) == marking.is_marked(block, index, i)
        or (not @is_flagged(block, scales, index, i)
          and block.samples[index * block.length + i] == Sample { re: 0, im: 0 })
    }
}

proof fn Corrector.zeros_are_not_measured(
  self,
  marking: Corrector,
  block: Block,
  scales: [F64],
  index: Int,
) {
  require @accepts(block, scales), marking.accepts(block, scales), 0 <= index < scales.size
  require @differs_by_marked_zeros(marking, block, scales, index)

  claim @measurement(block, scales, index) == marking.measurement(block, scales, index)
  claim block.limits is none
    or @next_limit(block, scales, index) == marking.next_limit(block, scales, index)

  (track, marked) = (@track(block, scales, index), marking.track(block, scales, index))
  prove every i in 0..block.length { track.is_spike(i) == marked.is_spike(i) }
  prove every i in 0..block.length { track.is_held(i) == marked.is_held(i) }
  prove track.has_spike() == marked.has_spike()
  prove track.bursts() == marked.bursts()
  prove track.burst_count(block.length) == marked.burst_count(block.length)
  prove every i in 0..block.length {
    @outcomes(block, scales, index)[i].power == marking.outcomes(block, scales, index)[i].power
  }

  prove @tally(block, scales, index).usable == marking.tally(block, scales, index).usable
  prove @tally(block, scales, index).power == marking.tally(block, scales, index).power
}
