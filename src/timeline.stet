// A value that changes at stated sample numbers.

type Change<T: Owned> { from_sample: Int, value: T }

pub type Timeline<T: Owned> {
  // What's in force until the first of the changes.
  current: T,
  changes: List<Change<T>> = [],
}
  claim every i in 0..@changes.size {
    every j in 0..i { @changes[j].from_sample < @changes[i].from_sample }
  }

pub fn Timeline.new(take value: T) -> Timeline<T> { Timeline { current: value } }

// Returns the value that's in force at a sample.
pub fn Timeline.at(self, sample: Int) -> read T {
  started = @started_by(sample)
  if started == 0 { @current } else { @changes[started - 1].value }
}

// Returns the first sample after `start` at which the value changes, or `end` if that's sooner.
pub fn Timeline.steady_until(self, start: Int, end: Int) -> Int {
  require start < end

  claim start < result <= end
  claim every sample in start..result { identical(@at(sample), @at(start)) }

  if @changes.get(@started_by(start)) is some(next) { min(next.from_sample, end) } else { end }
}

// Puts a value in force from a sample until the next change after it. It replaces any value that
// was scheduled for the very same sample.
pub fn Timeline.schedule(edit self, from_sample: Int, take value: T) {
  // The value is in force at its sample, and never early.
  claim identical(@at(from_sample), old value)
  claim every sample: Int {
    if sample < from_sample { identical(@at(sample), (old self).at(sample)) }
  }

  // It lasts until a change that was scheduled for later, which still happens.
  claim every sample: Int {
    if sample > from_sample {
      is_superseded = (old @changes).any(change => from_sample < change.from_sample <= sample)
      identical(@at(sample), if is_superseded { (old self).at(sample) } else { old value })
    }
  }

  started = @started_by(from_sample)
  if started > 0 and @changes[started - 1].from_sample == from_sample {
    @changes[started - 1].value = value
  } else {
    @changes.insert(started, Change { from_sample, value })
  }
}

// Drops the values that are only in force before a sample.
pub fn Timeline.forget_before(edit self, sample: Int) {
  claim every later: Int {
    if later >= sample { identical(@at(later), (old self).at(later)) }
  }

  started = @started_by(sample)
  if started > 0 {
    swap(edit @current, edit @changes[started - 1].value)
    @changes.remove_range(0, started)
  }
}

// Returns how many of the changes start at or before a sample.
fn Timeline.started_by(self, sample: Int) -> Int {
  claim 0 <= result <= @changes.size
  claim every i in 0..@changes.size { (i < result) == (@changes[i].from_sample <= sample) }

  @changes.partition_point(change => change.from_sample <= sample)
}
