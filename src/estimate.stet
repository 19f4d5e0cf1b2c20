// Estimates how much longer a task will take from how its parts are going.
import json { Json }
import time
import ./task { Weight }

// An estimate is rough if some of it is guessed from weights, and not measured from counts.
pub data Estimate { left: time.Seconds, is_rough: Bool = false }

pub Estimate is Json { left as "seconds_left" }

pub type Outlook =
  | waiting
  | unmeasured(elapsed: Duration)  // It's under way, but has no total or no pace.
  | measured(elapsed: Duration, estimate: Estimate)
  | finished(took: Duration)
  | unknowable  // Even a guess would be unsafe.

// A child of the task, or the units that the task counts itself.
pub data Part { weight: Weight, outlook: Outlook }

// Parts that are under way are taken to run side by side, and those that are waiting to follow them
// one at a time. Returns none if no part is left, or if one can be neither measured nor guessed.
pub fn combine(parts: [Part]) -> Estimate? {
  claim if result is some(overall) {
    every part in parts {
      if part.outlook is :measured(_, estimate) { estimate.left <= overall.left }
    }
  }

  if parts.all(part => part.outlook is :finished(_)) { return none }

  evidence = Evidence.of(parts)
  var under_way = 0s, to_follow = 0s, is_rough = false
  for at, part in parts {
    invariant to_follow >= 0s

    // `under_way` covers every measured part so far, and `to_follow` can only add to it.
    invariant every earlier in parts[..at] {
      if earlier.outlook is :measured(_, estimate) { estimate.left <= under_way }
    }

    own = try part.time_left(evidence)
    if part.outlook is :waiting {
      to_follow += own.left
    } else {
      under_way = max(under_way, own.left)
    }

    is_rough = is_rough or own.is_rough
  }

  Estimate { left: under_way + to_follow, is_rough }
}

// Returns the position of the part that's under way and will finish last. One that has no estimate
// could be any length, so it counts as the longest.
pub fn slowest(parts: [Part]) -> Size? {
  evidence = Evidence.of(parts)
  var found: Size? = none, longest = 0s
  for at, part in parts {
    if part.outlook is :waiting | :finished(_) { continue }
    own = part.time_left(evidence) else return at
    if found is none or own.left > longest {
      found = at
      longest = own.left
    }
  }

  found
}

fn Part.time_left(self, evidence: Evidence) -> Estimate? {
  match @outlook {
    :waiting => Estimate { left: try evidence.time_for(@weight), is_rough: true }
    :unmeasured(elapsed) => {
      expected = try evidence.time_for(@weight)
      if elapsed > expected { return none }  // The guess has already proved wrong.
      Estimate { left: expected - elapsed, is_rough: true }
    }
    :measured(_, estimate) => estimate
    :finished(_) => Estimate { left: 0s }
    :unknowable => none
  }
}

// The parts whose whole length is known or measured, added up. The others are guessed from this.
data Evidence { time: Duration, weight: i128 } where time >= 0s, weight >= 0

fn Evidence.of(parts: [Part]) -> Evidence {
  var evidence = Evidence { time: 0s, weight: 0 }
  for part in parts {
    length = match part.outlook {
      :measured(elapsed, estimate) => elapsed + estimate.left
      :finished(took) => took
      :waiting | :unmeasured(_) | :unknowable => continue
    }

    // A task that only ever said that it had finished wasn't timed.
    if length <= 0s { continue }
    evidence.time += length
    evidence.weight += part.weight
  }

  evidence
}

fn Evidence.time_for(self, weight: Weight) -> Duration? {
  if @weight == 0 { return none }
  Duration.checked_from_micros(try Int.of(i128(@time.micros()) * weight / @weight))
}
