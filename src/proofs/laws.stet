// What the proofs in src/laws share, to compare two correctors or two blocks.

part of gaincorrector

// Whether another corrector makes the same of a channel, in a block of its own.
spec fn Corrector.makes_same(
  self,
  block: Block,
  scales: [F64],
  index: Int,
  other: Corrector,
  other_block: Block,
) -> Bool {
  @outcomes(block, scales, index) == other.outcomes(other_block, scales, index)
    and @track(block, scales, index).burst_count(block.length)
      == other.track(other_block, scales, index).burst_count(block.length)
    and (block.limits is none
      or @next_limit(block, scales, index) == other.next_limit(other_block, scales, index))
}

// Only the tables, the delays and the holds that are in force during a block matter to a channel.
proof fn Corrector.schedule_decides(
  self,
  other: Corrector,
  block: Block,
  scales: [F64],
  index: Int,
) {
  require identical(@setup, Setup { ..other.setup, tolerance: @setup.tolerance })
  require @accepts(block, scales), other.accepts(block, scales)
  require 0 <= index < scales.size
  require every sample in block.first_sample..block.first_sample + block.length {
    identical(@calibration.at(sample), other.calibration.at(sample))
      and identical(@cables.at(sample), other.cables.at(sample))
  }

  require @last_spikes[index] == other.last_spikes[index]
    or max(@last_spikes[index], other.last_spikes[index]) + @setup.hold < block.first_sample

  claim @makes_same(block, scales, index, other, block)

  (own, others) = (@track(block, scales, index), other.track(block, scales, index))
  prove own.marks == others.marks and own.samples == others.samples
  own.spikes_decide(others)
}
