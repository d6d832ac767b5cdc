// Which blocks a corrector accepts, and what it has to make of them, a sample at a time.

part of gaincorrector

spec fn Corrector.accepts(self, block: Block, scales: [F64]) -> Bool {
  channels = @setup.antennas * @setup.channels
  block.samples.size == channels * block.length
    and block.interference.size == channels
    and scales.size == channels
    and scales.all(scale => 0.0 < scale < F64.infinity())
    and (if block.limits is some(limits) {
      limits.size == channels and limits.all(limit => 1 <= limit <= 1 << 31)
    })
    and @next_sample <= block.first_sample <= Int.max_value() - block.length
}

// Whether a result is the plain version's, in every sample, flag, count, scale and limit.
spec fn Corrector.is_answer(self, block: Block, scales: [F64], out: Corrected) -> Bool {
  out.samples.size == block.samples.size
    and out.flags.size == block.samples.size
    and out.clipped.size == scales.size
    and out.kept.size == scales.size
    and out.burst.size == scales.size
    and out.next_scales.size == scales.size
    and out.next_limits.size == (if block.limits is none { 0 } else { scales.size })
    and (every index, next in out.next_scales {
      identical(next, @next_scale(block, scales, index))
    })
    and (every index, next in out.next_limits { next == @next_limit(block, scales, index) })
    and every index in 0..scales.size {
      @are_counts_right(block, scales, index, out.clipped[index], out.kept[index], out.burst[index])
        and every i in 0..block.length {
          at = index * block.length + i
          @outcomes(block, scales, index)[i].is_written_as(out.samples[at], out.flags[at])
        }
    }
}

// A channel's sample `i` gets the table and the delays that are in force at its own number.
spec fn Corrector.outcome(self, block: Block, scales: [F64], index: Int, i: Int) -> Outcome {
  require @accepts(block, scales), 0 <= index < scales.size, 0 <= i < block.length

  if @is_flagged(block, scales, index, i) { return plain.blanked() }
  sample = block.first_sample + i
  gains = @calibration.at(sample)
  delay_phase = @cables.at(sample).phase(index / @setup.channels, index % @setup.channels, sample)
  plain.corrected(
    block.samples[index * block.length + i],
    gains.magnitude(index, scales[index]),
    gains.phases[index] +% u64.wrap(delay_phase),
  )
}

spec fn Corrector.is_flagged(self, block: Block, scales: [F64], index: Int, i: Int) -> Bool {
  @is_marked(block, index, i) or @track(block, scales, index).is_held(i)
}

// Whether a block, or the table that's in force, marks a channel's sample `i` as interference.
spec fn Corrector.is_marked(self, block: Block, index: Int, i: Int) -> Bool {
  block.interference[index] or blanks(@calibration.at(block.first_sample + i).amplitudes[index])
}

// What decides which of a channel's samples are spikes, and which are held.
spec fn Corrector.track(self, block: Block, scales: [F64], index: Int) -> Track {
  opaque

  require @accepts(block, scales), 0 <= index < scales.size

  claim result.first_sample == block.first_sample, result.hold == @setup.hold
  claim result.limit == block.limit(index), result.earlier_spike == @last_spikes[index]
  claim result.samples.size == block.length, result.marks.size == block.length
  claim every i in 0..block.length { result.samples[i] == block.samples[index * block.length + i] }
  claim every i in 0..block.length { result.marks[i] == @is_marked(block, index, i) }

  Track {
    first_sample: block.first_sample,
    samples: range_list(0, block.length).map(i => block.samples[index * block.length + i]),
    marks: range_list(0, block.length).map(i => @is_marked(block, index, i)),
    limit: block.limit(index),
    hold: @setup.hold,
    earlier_spike: @last_spikes[index],
  }
}

spec fn Block.limit(self, index: Int) -> Int? {
  if @limits is some(limits) { limits[index] } else { none }
}

// Whether a channel has no usable sample, or so few among its burst samples that they'd mislead.
spec fn Corrector.has_nothing_to_measure(self, block: Block, scales: [F64], index: Int) -> Bool {
  usable = @usable(block, scales, index)
  usable == 0
    or (usable < 16 and @track(block, scales, index).burst_count(block.length) > 3 * usable)
}

// How many of a channel's samples are unflagged and aren't (0, 0).
spec fn Corrector.usable(self, block: Block, scales: [F64], index: Int) -> Int {
  opaque

  require @accepts(block, scales), 0 <= index < scales.size

  claim result == @tally(block, scales, index).usable

  are_usable = range_list(0, block.length).map(i => {
    not @is_flagged(block, scales, index, i)
      and block.samples[index * block.length + i] != Sample { re: 0, im: 0 }
  })

  prove every i in 0..block.length {
    are_usable[i] == (@outcomes(block, scales, index)[i].power > 0)
  }

  are_usable.count(is_usable => is_usable)
}

// What a channel's next scale and limit go by, if it has anything to measure.
spec fn Corrector.measurement(self, block: Block, scales: [F64], index: Int) -> Measurement? {
  tally = @tally(block, scales, index)
  if @has_nothing_to_measure(block, scales, index) {
    none
  } else {
    Measurement { usable: tally.usable, power: tally.power }
  }
}

spec fn Corrector.outcomes(self, block: Block, scales: [F64], index: Int) -> List<Outcome> {
  opaque

  require @accepts(block, scales), 0 <= index < scales.size

  claim result.size == block.length
  claim every i in 0..block.length { result[i] == @outcome(block, scales, index, i) }

  range_list(0, block.length).map(i => @outcome(block, scales, index, i))
}

spec fn Corrector.tally(self, block: Block, scales: [F64], index: Int) -> Tally {
  tally_of(@outcomes(block, scales, index))
}

// The magnitude of a channel's gain in the latest table, up to a sample, that doesn't blank it.
spec fn Corrector.last_gain(self, index: Int, sample: Int) -> F64 {
  @last_gains.amplitude(@calibration, index, sample)
}

spec fn Corrector.are_counts_right(
  self,
  block: Block,
  scales: [F64],
  index: Int,
  clipped: Int,
  kept: Int,
  burst: Int,
) -> Bool {
  opaque

  require @accepts(block, scales), 0 <= index < scales.size

  clipped == @tally(block, scales, index).clipped
    and kept == @tally(block, scales, index).kept
    and burst == @track(block, scales, index).burst_count(block.length)
}

// It goes by the channel's last gains at the block's first sample, and at the sample just after it.
spec fn Corrector.next_scale(self, block: Block, scales: [F64], index: Int) -> F64 {
  opaque

  require @accepts(block, scales), 0 <= index < scales.size

  plain_recommendation(
    @setup.level,
    @setup.tolerance,
    @measurement(block, scales, index),
    @last_gain(index, block.first_sample),
    @last_gain(index, block.first_sample + block.length),
    scales[index],
  )
}

spec fn Corrector.next_limit(self, block: Block, scales: [F64], index: Int) -> Int {
  opaque

  require @accepts(block, scales), 0 <= index < scales.size, block.limits is not none

  claim 1 <= result <= 1 << 31

  has_spike = @track(block, scales, index).has_spike()
  measurement = @measurement(block, scales, index)
  plain_limit(@setup.factor, measurement, has_spike, block.limit(index) else never)
}

// Whether these are the numbers of each channel's latest spike, at the end of a block.
spec fn Corrector.are_last_spikes(self, block: Block, scales: [F64], spikes: [Int]) -> Bool {
  spikes.size == scales.size and every index, spike in spikes {
    spike == @track(block, scales, index).last_spike(block.length)
  }
}

// The corrector has moved to the end of a block, and what was scheduled from there on still stands.
spec fn Corrector.follows(self, before: Corrector, block: Block, scales: [F64]) -> Bool {
  @next_sample == block.first_sample + block.length
    and identical(@setup, before.setup)
    and @calibration.continues(before.calibration, @next_sample)
    and @last_gains.follows(before.last_gains, before.calibration)
    and before.are_last_spikes(block, scales, @last_spikes)
    and @cables.continues(before.cables, @next_sample)
}
