part of bursts

// A burst's samples are all held, and the watch has kept up with them.
pub proof fn Watch.burst_is_held(
  self,
  before: Watch,
  track: Track,
  samples: [Sample],
  start: Int,
  end: Int,
) {
  require before.is_at(track, start), is_unmarked(track, samples, start)
  require start <= end <= samples.size, @has_passed(before, samples, start, end)
  require @burst == before.burst + end - start

  claim @is_at(track, end), every i in start..end { track.is_held(i) }

  track.last_spike_is_last(start)
  track.last_spike_is_last(end)
  prove every i in start..end { track.is_held(i) } by { prove before.holds(samples, start, i) }
  prove @last_spike == track.last_spike(end)
}

// No sample between the end of a hold and the next spike is held.
pub proof fn Watch.gap_is_clear(self, track: Track, samples: [Sample], start: Int) {
  require @is_at(track, start), is_unmarked(track, samples, start)
  require start == samples.size or @last_spike + @hold < @first_sample + start
  require every i in start..samples.size { plain.power(samples[i]) <= @limit }

  claim @is_at(track, samples.size), every i in start..samples.size { not track.is_held(i) }

  track.last_spike_is_last(start)
  prove every i in start..samples.size { not track.is_spike(i) }
  prove every i in start..samples.size { not track.is_held(i) }
}

// A watch has nothing to do for samples that are marked, or aren't held.
pub proof fn Watch.nothing_is_counted(self, track: Track, start: Int, end: Int) {
  require @is_at(track, start), start <= end <= track.marks.size
  require every i in start..end { track.marks[i] or not track.is_held(i) }

  claim @is_at(track, end)
}
