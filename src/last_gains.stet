// Each channel's last gain: its amplitude in the latest table that doesn't blank it, or 1 if
// there's none. That has to be remembered, since the table itself is freed once it has passed.

import ./calibration { Table, blanks }
import ./timeline { Timeline }

// The lists are shared, so a block in which no table starts copies nothing.
pub data LastGains {
  sample: Int,

  // The last gains at that sample.
  now: Frozen<List<F64>>,

  // Those at the sample before, since a table that starts at `sample` may yet be replaced.
  before: Frozen<List<F64>>,
}

pub fn LastGains.new(channels: Size) -> LastGains {
  ones = Frozen.of(List.filled(channels, 1.0))
  LastGains { sample: 0, now: ones, before: ones }
}

// A channel's last gain at a later sample, found by looking back a sample at a time.
pub spec fn LastGains.amplitude(self, tables: Timeline<Table>, index: Int, sample: Int) -> F64 {
  require @fits(tables), 0 <= index < @before.size, -1 <= sample <= Int.max_value()
  decreases sample + 1

  if sample < @sample { return @before[index] }
  amplitude = tables.at(sample).amplitudes[index]
  if blanks(amplitude) { @amplitude(tables, index, sample - 1) } else { amplitude }
}

pub spec fn LastGains.fits(self, tables: Timeline<Table>) -> Bool {
  @sample >= 0
    and @now.size == @before.size
    and every sample: Int { tables.at(sample).amplitudes.size == @before.size }
}

pub spec fn LastGains.is_up_to_date(self, tables: Timeline<Table>) -> Bool {
  @fits(tables)
    and every index in 0..@now.size { identical(@now[index], @amplitude(tables, index, @sample)) }
}

// Takes in the table that's in force at `sample`, in place of any that was to start there.
pub fn LastGains.start(edit self, table: Table) {
  require table.amplitudes.size == @before.size

  claim identical(self, LastGains { ..old self, now: @now }), @now.size == @before.size
  claim every index, amplitude in table.amplitudes {
    identical(@now[index], if blanks(amplitude) { @before[index] } else { amplitude })
  }

  var amplitudes = copy @before.value
  for index, amplitude in table.amplitudes {
    if not blanks(amplitude) { amplitudes[index] = amplitude }
  }

  @now = Frozen.of(amplitudes)
}

// Returns the last gains at a later sample. The work goes by the tables on the way, and not by the
// samples, since a gap has no limit.
pub fn LastGains.moved_to(self, tables: Timeline<Table>, end: Int) -> LastGains {
  proved require @is_up_to_date(tables), @sample <= end

  claim result.sample == end, result.is_up_to_date(tables), result.follows(self, tables)

  var gains = copy self
  while gains.sample < end {
    // Each pass gives what looking back from its own sample would.
    invariant gains.sample <= end, gains.is_up_to_date(tables), gains.follows(self, tables)
    decreases end - gains.sample

    gains.before = gains.now

    // The lower bound always holds. With it, `stet add` can see that the loop ends.
    if tables.next_change(gains.sample) is some(next) and gains.sample < next <= end {
      gains.sample = next
      gains.start(tables.at(next))
    } else {
      gains.sample = end
    }
  }

  gains
}

// Whether these are what the tables have made of `earlier`.
pub spec fn LastGains.follows(self, earlier: LastGains, tables: Timeline<Table>) -> Bool {
  @fits(tables)
    and earlier.fits(tables)
    and earlier.sample <= @sample
    and @before.size == earlier.before.size
    and every index in 0..@before.size {
      identical(@before[index], earlier.amplitude(tables, index, @sample - 1))
        and identical(@now[index], earlier.amplitude(tables, index, @sample))
    }
}

// Two moves come to the same as one.
pub proof fn LastGains.follows_through(
  self,
  between: LastGains,
  earlier: LastGains,
  tables: Timeline<Table>,
) {
  require @follows(between, tables), between.follows(earlier, tables), @sample <= Int.max_value()

  claim @follows(earlier, tables)

  between.outlives(tables, earlier, tables, @sample - 1)
}

// Freeing the tables that have passed changes no later last gain.
pub proof fn LastGains.outlives(
  self,
  kept: Timeline<Table>,
  earlier: LastGains,
  tables: Timeline<Table>,
  sample: Int,
) {
  require @follows(earlier, tables), @fits(kept), kept.continues(tables, @sample)
  require @sample - 1 <= sample <= Int.max_value()
  decreases sample + 1

  claim every index in 0..@before.size {
    identical(@amplitude(kept, index, sample), earlier.amplitude(tables, index, sample))
  }

  if sample >= @sample { @outlives(kept, earlier, tables, sample - 1) }
}
