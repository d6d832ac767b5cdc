// What a tolerance may change, and what it may not. This makes the real calls, and is only here to
// be proved.

part of gaincorrector

// Corrects a block at the corrector's own tolerance, and again at a tolerance of 0.
fn tolerance_only_keeps_scales(
  corrector: Corrector,
  block: Block,
  scales: [F64],
) -> (Corrected, Corrected, Bool) fails Problem {
  claim succeeds == corrector.accepts(block, scales)

  // It changes no sample, flag, count, recommended limit or hold.
  claim if succeeds {
    (out, exact, has_same_holds) = result
    out.samples == exact.samples
      and out.flags == exact.flags
      and out.clipped == exact.clipped
      and out.kept == exact.kept
      and out.burst == exact.burst
      and out.next_limits == exact.next_limits
      and has_same_holds
  }

  // A recommended scale is exactly the one that was given, or exactly the one for a tolerance of 0.
  claim if succeeds {
    (out, exact, _) = result
    every index in 0..scales.size {
      corrector.keeps_or_follows(
        block,
        scales,
        index,
        exact.next_scales[index],
        out.next_scales[index],
      )
    }
  }

  var one = copy corrector
  var other = Corrector { ..corrector, setup: Setup { ..corrector.setup, tolerance: 0.0 } }
  spec strict = other
  (out, exact) = (one.correct(block, scales), other.correct(block, scales))
  prove every index in 0..scales.size {
    corrector.makes_same(block, scales, index, strict, block)
      and one.last_spikes[index] == other.last_spikes[index]
  }

  prove every at in 0..out.samples.size {
    out.samples[at] == exact.samples[at] and out.flags[at] == exact.flags[at]
  } by {
    (index, i) = (at / block.length, at % block.length)
    prove corrector.outcomes(block, scales, index)[i].is_written_as(out.samples[at], out.flags[at])
  }

  prove every index in 0..scales.size {
    corrector.keeps_or_follows(
      block,
      scales,
      index,
      exact.next_scales[index],
      out.next_scales[index],
    )
  } by {
    measurement = corrector.measurement(block, scales, index)
    start_gain = corrector.last_gain(index, block.first_sample)
    end_gain = corrector.last_gain(index, block.first_sample + block.length)
    tolerance_decides(
      corrector.setup.level,
      corrector.setup.tolerance,
      measurement,
      start_gain,
      end_gain,
      scales[index],
    )
  }

  (out, exact, one.last_spikes == other.last_spikes)
}

// The given scale stays just when its channel was measured, and it's close to the exact one.
spec fn Corrector.keeps_or_follows(
  self,
  block: Block,
  scales: [F64],
  index: Int,
  exact: F64,
  next: F64,
) -> Bool {
  stays = not @has_nothing_to_measure(block, scales, index)
    and not are_apart(exact, scales[index], @setup.tolerance)
  identical(next, if stays { scales[index] } else { exact })
}
