// The laws of recommended scales and limits.
//
// Each law makes the real calls, and is only here to be proved.

part of gaincorrector

// A channel that its limit has left nothing to measure always gets a higher one. One that has
// nothing for any other reason keeps its limit.
fn unmeasured_limit_rises_or_stays(corrector: Corrector, block: Block, scales: [F64]) -> Corrected
    fails Problem {
  claim if succeeds and block.limits is some(limits) {
    every index, limit in limits {
      if corrector.has_nothing_to_measure(block, scales, index) {
        if corrector.track(block, scales, index).has_spike() {
          result.next_limits[index] > limit
        } else {
          result.next_limits[index] == limit
        }
      }
    }
  }

  var one = copy corrector
  one.correct(block, scales)
}

// A lost packet, which is filled with (0, 0), isn't measured. A channel gets the same scale and
// limit from another corrector, whose tables also mark some of its unflagged zeros.
fn zeros_count_as_marks(
  corrector: Corrector,
  marking: Corrector,
  block: Block,
  scales: [F64],
) -> (Corrected, Corrected) fails Problem {
  claim if succeeds {
    (a, b) = result
    every index in 0..scales.size {
      if corrector.differs_by_marked_zeros(marking, block, scales, index) {
        identical(a.next_scales[index], b.next_scales[index])
          and (block.limits is none or a.next_limits[index] == b.next_limits[index])
      }
    }
  }

  var one = copy corrector, other = copy marking
  (a, b) = (one.correct(block, scales), other.correct(block, scales))
  prove every index in 0..scales.size {
    if corrector.differs_by_marked_zeros(marking, block, scales, index) {
      identical(a.next_scales[index], b.next_scales[index])
        and (block.limits is none or a.next_limits[index] == b.next_limits[index])
    }
  } by {
    corrector.zeros_are_not_measured(marking, block, scales, index)
    prove identical(a.next_scales[index], corrector.next_scale(block, scales, index))
    prove identical(b.next_scales[index], marking.next_scale(block, scales, index))
  }

  (a, b)
}

spec fn Corrector.differs_by_marked_zeros(
  self,
  marking: Corrector,
  block: Block,
  scales: [F64],
  index: Int,
) -> Bool {
  (start, end) = (block.first_sample, block.first_sample + block.length)
  identical(@setup, marking.setup)
    and @last_spikes[index] == marking.last_spikes[index]
    and identical(@last_gain(index, start), marking.last_gain(index, start))
    and identical(@last_gain(index, end), marking.last_gain(index, end))
    and every i in 0..block.length {
      @is_marked(block, index, i) == marking.is_marked(block, index, i)
        or (not @is_flagged(block, scales, index, i)
          and block.samples[index * block.length + i] == Sample { re: 0, im: 0 })
    }
}

proof fn Corrector.zeros_are_not_measured(
  self,
  marking: Corrector,
  block: Block,
  scales: [F64],
  index: Int,
) {
  require @accepts(block, scales), marking.accepts(block, scales), 0 <= index < scales.size
  require @differs_by_marked_zeros(marking, block, scales, index)

  claim @measurement(block, scales, index) == marking.measurement(block, scales, index)
  claim block.limits is none
    or @next_limit(block, scales, index) == marking.next_limit(block, scales, index)

  (track, marked) = (@track(block, scales, index), marking.track(block, scales, index))
  prove every i in 0..block.length { track.is_spike(i) == marked.is_spike(i) }
  prove every i in 0..block.length { track.is_held(i) == marked.is_held(i) }
  prove track.has_spike() == marked.has_spike()
  prove track.bursts() == marked.bursts()
  prove track.burst_count(block.length) == marked.burst_count(block.length)
  prove every i in 0..block.length {
    @outcomes(block, scales, index)[i].power == marking.outcomes(block, scales, index)[i].power
  }

  prove @tally(block, scales, index).usable == marking.tally(block, scales, index).usable
  prove @tally(block, scales, index).power == marking.tally(block, scales, index).power
}

// What a tolerance may change, and what it may not. This corrects a block at the corrector's own
// tolerance, and again at a tolerance of 0.
fn tolerance_only_keeps_scales(
  corrector: Corrector,
  block: Block,
  scales: [F64],
) -> (Corrected, Corrected, Bool) fails Problem {
  claim succeeds == corrector.accepts(block, scales)

  // It changes no sample, flag, count, recommended limit or hold.
  claim if succeeds {
    (out, exact, has_same_holds) = result
    out.samples == exact.samples
      and out.flags == exact.flags
      and out.clipped == exact.clipped
      and out.kept == exact.kept
      and out.burst == exact.burst
      and out.next_limits == exact.next_limits
      and has_same_holds
  }

  // A recommended scale is exactly the one that was given, or exactly the one for a tolerance of 0.
  claim if succeeds {
    (out, exact, _) = result
    every index in 0..scales.size {
      corrector.keeps_or_follows(
        block,
        scales,
        index,
        exact.next_scales[index],
        out.next_scales[index],
      )
    }
  }

  var one = copy corrector
  var other = Corrector { ..corrector, setup: Setup { ..corrector.setup, tolerance: 0.0 } }
  spec strict = other
  (out, exact) = (one.correct(block, scales), other.correct(block, scales))
  prove every index in 0..scales.size {
    corrector.makes_same(block, scales, index, strict, block)
      and one.last_spikes[index] == other.last_spikes[index]
  }

  prove every at in 0..out.samples.size {
    out.samples[at] == exact.samples[at] and out.flags[at] == exact.flags[at]
  } by {
    (index, i) = (at / block.length, at % block.length)
    prove corrector.outcomes(block, scales, index)[i].is_written_as(out.samples[at], out.flags[at])
  }

  prove every index in 0..scales.size {
    corrector.keeps_or_follows(
      block,
      scales,
      index,
      exact.next_scales[index],
      out.next_scales[index],
    )
  } by {
    measurement = corrector.measurement(block, scales, index)
    start_gain = corrector.last_gain(index, block.first_sample)
    end_gain = corrector.last_gain(index, block.first_sample + block.length)
    tolerance_decides(
      corrector.setup.level,
      corrector.setup.tolerance,
      measurement,
      start_gain,
      end_gain,
      scales[index],
    )
  }

  (out, exact, one.last_spikes == other.last_spikes)
}

// The given scale stays just when its channel was measured, and it's close to the exact one.
spec fn Corrector.keeps_or_follows(
  self,
  block: Block,
  scales: [F64],
  index: Int,
  exact: F64,
  next: F64,
) -> Bool {
  stays = not @has_nothing_to_measure(block, scales, index)
    and not are_apart(exact, scales[index], @setup.tolerance)
  identical(next, if stays { scales[index] } else { exact })
}
