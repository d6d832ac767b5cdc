part of batch

// Whether a weight gives a channel's samples in a span the outcomes that are wanted.
spec fn Batch.is_weight_for(
  self,
  channel: Int,
  span: Span,
  weighting: Weight?,
  wanted: [Outcome],
) -> Bool {
  wanted.size == @length and every i in span.start..span.end {
    wanted[i] == plain.outcome(@samples[@place(channel, i)], weighting, i - span.start)
  }
}

// The same, for the samples that aren't held. The weight is none just if they're marked.
spec fn Batch.is_weight_unless_held(
  self,
  channel: Int,
  span: Span,
  weighting: Weight?,
  wanted: [Outcome],
) -> Bool {
  wanted.size == @length and every i in span.start..span.end {
    @tracks[channel].marks[i] == (weighting is none)
      and wanted[i]
        == if @tracks[channel].is_held(i) {
          plain.blanked()
        } else {
          plain.outcome(@samples[@place(channel, i)], weighting, i - span.start)
        }
  }
}

// Whether every other channel's part of the result is as it was.
spec fn Batch.changes_only(
  self,
  channel: Int,
  out: [Rounded],
  flags: [Bool],
  old_out: [Rounded],
  old_flags: [Bool],
) -> Bool {
  every c in 0..@scales.size {
    every i in 0..@length {
      at = @place(c, i)
      c == channel or (out[at] == old_out[at] and flags[at] == old_flags[at])
    }
  }
}

// Whether the first `count` channels have the phases that undo their delays.
spec fn Batch.has_delays(self, span: Span, weights: Weights, count: Int) -> Bool {
  every c in 0..count {
    every n: Size {
      u64.wrap(weights.phases[c] + weights.drifts[c] * n) == @delay_phase(c, span, n)
    }
  }
}

proof fn run_adds_to_tally(outcomes: [Outcome], start: Int, samples: [Sample], weighting: Weight?) {
  require 0 <= start, start + samples.size <= outcomes.size <= 1 << 56
  require every n in 0..samples.size {
    outcomes[start + n] == plain.outcome(samples[n], weighting, n)
  }

  spec before = tally_of(outcomes[..start])
  spec after = tally_of(outcomes[..start + samples.size])
  claim if weighting is some(weight) {
    after.adds(before, samples, weight) and after.kept == before.kept + samples.size
  } else {
    after == before
  }

  run = outcomes[start..start + samples.size]
  if weighting is some(weight) {
    prove run.count(outcome => not outcome.is_flagged) == samples.size
    prove run.count(outcome => outcome.is_clipped) == plain.clips(plain.products(samples, weight))
    prove run.count(outcome => outcome.power > 0) == plain.usable(samples)
    prove run.sum(outcome => Int(outcome.power)) == plain.total_power(samples)
  } else {
    prove every outcome in run { outcome == plain.blanked() }
  }
}
