// How fast one task's count has been rising lately.
import ./task { Units }

// The pace is measured over the last one to two windows, so that a slow start is soon forgotten.
const window = 1m

// Counts that come in a burst say nothing about the pace.
const shortest_span = 1s

pub data Sample { at: MonotonicTime, done: Units }

pub type Pace { baseline: Sample, next_baseline: Sample, latest: Sample }

// Units that were done before the first sample don't count toward the pace.
pub fn Pace.new(first: Sample) -> Pace {
  Pace { baseline: first, next_baseline: first, latest: first }
}

pub fn Pace.add(edit self, sample: Sample) {
  if sample.done <= @latest.done { return }
  @latest = sample
  if sample.at - @next_baseline.at >= window {
    @baseline = @next_baseline
    @next_baseline = sample
  }
}

// Returns none if the pace isn't known yet, or if the count has passed `total` and so disproved it.
pub fn Pace.time_left(self, total: Units, now: MonotonicTime) -> Duration? {
  span = @latest.at - @baseline.at
  counted = @latest.done - @baseline.done
  if span < shortest_span or total < @latest.done { return none }

  // Time since the last count goes toward the next unit, but no further. So the estimate runs down
  // between counts, and stops running down if the task is stuck.
  micros = try span.micros().mul_div(total - @latest.done, counted, :floor)
  left = try Duration.checked_from_micros(micros)
  left - min(left, min(now - @latest.at, span / counted))
}
