// How fast one task's count has been rising lately.
import ./task { Units }

// The pace is measured over the last one to two windows, so that a slow start is soon forgotten.
const window = 1m

// Counts that come in a burst say nothing about the pace.
const shortest_span = 1s

// The longest time that a Duration holds, which is about 36,000 years.
pub const max_micros = 1 << 60

pub data Sample { at: MonotonicTime, done: Units }

pub type Pace { baseline: Sample, next_baseline: Sample, pub readonly latest: Sample }
  // Time only passes between two samples if the count rose.
  claim @baseline == @next_baseline or @baseline.done < @next_baseline.done
  claim @next_baseline == @latest or @next_baseline.done < @latest.done

// Units that were done before the first sample don't count toward the pace.
pub fn Pace.new(first: Sample) -> Pace {
  claim result.baseline == first and result.latest == first

  Pace { baseline: first, next_baseline: first, latest: first }
}

// True if this is the pace `was`, brought up to date with `sample`.
pub spec fn Pace.follows(self, was: Pace, sample: Sample) -> Bool {
  if sample.done <= was.latest.done { return self == was }
  is_new_window = sample.at - was.next_baseline.at >= 1m
  @latest == sample
    and @baseline == (if is_new_window { was.next_baseline } else { was.baseline })
    and @next_baseline == (if is_new_window { sample } else { was.next_baseline })
}

pub fn Pace.add(edit self, sample: Sample) {
  claim @follows(old self, sample)

  if sample.done <= @latest.done { return }
  @latest = sample
  if sample.at - @next_baseline.at >= window {
    @baseline = @next_baseline
    @next_baseline = sample
  }
}

// The microseconds that `units` more would take at this pace.
spec fn Pace.micros_for(self, units: Int) -> Int {
  counted = @latest.done - @baseline.done
  if counted <= 0 { 0 } else { (@latest.at - @baseline.at).micros() * units / counted }
}

// Returns none if the pace isn't known yet, or if the count has passed `total` and so disproved it.
pub fn Pace.time_left(self, total: Units, now: MonotonicTime) -> Duration? {
  spec needed = @micros_for(total - @latest.done)
  claim (result is not none)
    == (@latest.at - @baseline.at >= 1s and @latest.done <= total and needed <= max_micros)
  claim if result is some(time) and now >= @latest.at {
    time.micros() == max(needed - min((now - @latest.at).micros(), @micros_for(1)), 0)
  }

  claim if result is some(time) { time >= 0s }

  span = @latest.at - @baseline.at
  counted = @latest.done - @baseline.done
  if span < shortest_span or total < @latest.done { return none }

  // Time since the last count goes toward the next unit, but no further. So the estimate runs down
  // between counts, and stops running down if the task is stuck.
  micros = try span.micros().mul_div(total - @latest.done, counted, :floor)
  left = try Duration.checked_from_micros(micros)
  left - min(left, min(now - @latest.at, span / counted))
}

// A task that takes the same time over each unit is told, at each count, just what it has left.
pub proof fn steady_work_is_timed_exactly(pace: Pace, unit_micros: Units, total: Units) {
  require pace.latest.at - pace.baseline.at >= 1s
  require (pace.latest.at - pace.baseline.at).micros()
    == unit_micros * (pace.latest.done - pace.baseline.done)
  require pace.latest.done <= total and unit_micros * (total - pace.latest.done) <= max_micros
  claim pace.time_left(total, pace.latest.at) is some(left)
    and left.micros() == unit_micros * (total - pace.latest.done)

  counted = pace.latest.done - pace.baseline.done
  count_cancels(
    (pace.latest.at - pace.baseline.at).micros(),
    unit_micros,
    counted,
    total - pace.latest.done,
  )
}

proof fn count_cancels(span: Int, each: Int, counted: Int, units: Int) {
  require counted > 0 and span == each * counted
  claim span * units / counted == each * units
}
