// A value that changes at stated sample numbers.

type Change<T: Owned> { from_sample: Int, value: T }

pub type Timeline<T: Owned> {
  // What's in force until the first of the changes.
  current: T,

  // A whole observation's changes may be waiting, so taking the first mustn't move the rest.
  changes: Deque<Change<T>> = Deque(),
}
  claim every i in 0..@changes.size {
    every j in 0..i { @changes[j].from_sample < @changes[i].from_sample }
  }

pub fn Timeline.new(take value: T) -> Timeline<T> { Timeline { current: value } }

// Returns the value that's in force at a sample.
pub fn Timeline.at(self, sample: Int) -> read T {
  started = @started_by(sample)
  if started == 0 { @current } else { @changes[started - 1].value }
}

// Returns the first sample after `start` at which the value changes, or `end` if that's sooner.
pub fn Timeline.steady_until(self, start: Int, end: Int) -> Int {
  require start < end

  claim start < result <= end
  claim every sample in start..result { identical(@at(sample), @at(start)) }

  // The lower bound always holds. With it, a caller's `must terminate` needs none of these claims.
  if @next_change(start) is some(next) and start < next < end { next } else { end }
}

// Returns the first sample after `start` at which the value changes.
pub fn Timeline.next_change(self, start: Int) -> Int? {
  claim if result is some(next) { start < next }
  claim every sample: Int {
    sample < start
      or (result is some(next) and next <= sample)
      or identical(@at(sample), @at(start))
  }

  @changes.get(@started_by(start))?.from_sample
}

// Puts a value in force from a sample until the next change after it. It replaces any value that
// was scheduled for the very same sample.
pub fn Timeline.schedule(edit self, from_sample: Int, take value: T) {
  claim @adds(old self, from_sample, old value)

  started = @started_by(from_sample)
  if started > 0 and @changes[started - 1].from_sample == from_sample {
    @changes[started - 1].value = value
    prove every i in 0..@changes.size { @changes[i].from_sample == (old @changes)[i].from_sample }
  } else {
    @changes.insert(started, Change { from_sample, value })
    prove every i in 0..started { identical(@changes[i], (old @changes)[i]) }
    prove every i in started..old @changes.size { identical(@changes[i + 1], (old @changes)[i]) }
  }
}

// Whether this is `before` with one more value. That's in force at its sample, and never early. It
// lasts until a change that was scheduled for later, which still happens.
pub spec fn Timeline.adds(self, before: Timeline<T>, from_sample: Int, value: T) -> Bool {
  every sample: Int {
    is_in_force = sample >= from_sample and not before.changes_after(from_sample, sample)
    identical(@at(sample), if is_in_force { value } else { before.at(sample) })
      and @changes_at(sample) == (sample == from_sample or before.changes_at(sample))
  }
}

// Whether this has the same values as `before` from a sample on, and the same changes after it.
pub spec fn Timeline.continues(self, before: Timeline<T>, from_sample: Int) -> Bool {
  every sample: Int {
    (sample < from_sample or identical(@at(sample), before.at(sample)))
      and (sample <= from_sample or @changes_at(sample) == before.changes_at(sample))
  }
}

spec fn Timeline.changes_at(self, sample: Int) -> Bool {
  any change in @changes { change.from_sample == sample }
}

spec fn Timeline.changes_after(self, start: Int, last: Int) -> Bool {
  any change in @changes { start < change.from_sample <= last }
}

// Drops the values that are only in force before a sample.
pub fn Timeline.forget_before(edit self, sample: Int) {
  claim @continues(old self, sample)
  claim every earlier: Int { earlier > sample or identical(@at(earlier), @at(sample)) }
  claim every change in @changes { change.from_sample > sample }

  while @changes.size > 0 and @changes[0].from_sample <= sample {
    decreases @changes.size

    @start_next()
  }
}

// Makes the first change's value the current one.
fn Timeline.start_next(edit self) {
  require @changes.size > 0

  claim @changes.size == old @changes.size - 1
  claim @continues(old self, (old @changes)[0].from_sample)

  Change { value, .. } = @changes.pop_front() else never
  @current = value
  prove every i in 0..@changes.size { identical(@changes[i], (old @changes)[i + 1]) }
}

// Returns how many of the changes start at or before a sample.
fn Timeline.started_by(self, sample: Int) -> Int {
  claim 0 <= result <= @changes.size
  claim every i in 0..@changes.size { (i < result) == (@changes[i].from_sample <= sample) }

  @changes.size.partition_point(i => @changes[i].from_sample <= sample)
}
