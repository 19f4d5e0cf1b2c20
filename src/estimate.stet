// Estimates how much longer a task will take from how its parts are going.
import json { Json }
import time
import ./pace { max_micros }
import ./task { Weight, Workers }

// An estimate is rough if some of it is guessed from weights, and not taken from counts or history.
pub data Estimate { left: time.Seconds, is_rough: Bool = false } where left >= 0s

pub Estimate is Json { left as "seconds_left" }

pub type Outlook =
  | planned
  | expected(estimate: Estimate)   // It's planned, and history tells how long it will take.
  | unmeasured(elapsed: Duration)  // It's under way, but has no total or no pace.
  | measured(elapsed: Duration, estimate: Estimate)
  | finished(took: Duration)
  | unknowable  // Even a guess would be unsafe.

// A child of the task, or the units that the task counts itself.
pub data Part {
  weight: Weight,
  outlook: Outlook,
  waits_for_sibling: Bool = false,  // Its time still counts, but it isn't what holds the task up.
}

// How long the part takes from start to finish, or 0 if that isn't known.
spec fn whole_micros(part: Part) -> Int {
  match part.outlook {
    :measured(elapsed, estimate) => max((elapsed + estimate.left).micros(), 0)
    :expected(estimate) => max(estimate.left.micros(), 0)
    :finished(took) => max(took.micros(), 0)
    :planned | :unmeasured(_) | :unknowable => 0
  }
}

spec fn timed_weight(part: Part) -> Int {
  if whole_micros(part) > 0 { part.weight } else { 0 }
}

// A part is guessed to take as long for its weight as the timed ones do for theirs.
spec fn guessed_micros(weight: Weight, parts: [Part]) -> Int? {
  weights = parts.sum(timed_weight)
  if weights <= 0 { return none }
  guess = min(parts.sum(whole_micros), max_micros) * weight / weights
  if guess <= max_micros { guess } else { none }
}

spec fn micros_left(part: Part, parts: [Part]) -> Int? {
  match part.outlook {
    :planned => guessed_micros(part.weight, parts)
    :unmeasured(elapsed) => {
      guess = try guessed_micros(part.weight, parts)
      if elapsed.micros() <= guess { min(guess - elapsed.micros(), max_micros) } else { none }
    }
    :measured(_, estimate) | :expected(estimate) => estimate.left.micros()
    :finished(_) => 0
    :unknowable => none
  }
}

spec fn longest_under_way(some_parts: [Part], parts: [Part]) -> Int {
  last = some_parts.last() else return 0
  others = longest_under_way(some_parts[..some_parts.size - 1], parts)
  if last.outlook is :planned | :expected(_) {
    others
  } else {
    max(others, micros_left(last, parts) else 0)
  }
}

spec fn micros_to_follow(part: Part, parts: [Part]) -> Int {
  if part.outlook is :planned | :expected(_) { micros_left(part, parts) else 0 } else { 0 }
}

spec fn known_micros(part: Part, parts: [Part]) -> Int { micros_left(part, parts) else 0 }

spec fn longest_of(some_parts: [Part], parts: [Part]) -> Int {
  claim every part in some_parts { known_micros(part, parts) <= result }

  last = some_parts.last() else return 0
  max(longest_of(some_parts[..some_parts.size - 1], parts), known_micros(last, parts))
}

spec fn micros_for_all(parts: [Part], workers: Workers?) -> Int {
  if workers is some(count) {
    max(parts.sum(part => known_micros(part, parts)) / count, longest_of(parts, parts))
  } else {
    longest_under_way(parts, parts) + parts.sum(part => micros_to_follow(part, parts))
  }
}

spec fn is_guessed(part: Part) -> Bool {
  part.outlook is :planned | :unmeasured(_)
    or (part.outlook is :measured(_, estimate) | :expected(estimate) and estimate.is_rough)
}

// With a number of workers, the parts' time is shared among them. Otherwise those that are under
// way are taken to run side by side, and those that are planned to follow them one at a time.
// Returns none if no part is left, or if one can be neither measured nor guessed.
pub fn combine(parts: [Part], workers: Workers?) -> Estimate? {
  claim if result is some(overall) {
    every part in parts {
      if part.outlook is :measured(_, estimate) | :expected(estimate) {
        estimate.left <= overall.left
      }
    }
  }

  claim (result is not none)
    == (parts.any(part => part.outlook is not :finished(_))
      and parts.all(part => micros_left(part, parts) is not none))
  claim if result is some(overall) {
    overall.left.micros() == min(micros_for_all(parts, workers), max_micros)
      and overall.is_rough == parts.any(is_guessed)
  }

  // No number of workers promises a finish before even a guessed part's, or one that's later than
  // if the parts took turns.
  claim if workers is not none and result is some(overall) {
    overall.left.micros() <= parts.sum(part => known_micros(part, parts))
      and every part in parts { known_micros(part, parts) <= overall.left.micros() }
  }

  // With nothing to guess, there's always an estimate. Unless the parts have to share workers, it's
  // no later than the slowest part's.
  claim if parts.all(part => part.outlook is :measured(..) | :finished(_))
      and parts.any(part => part.outlook is :measured(..)) {
    result is some(overall)
      and (workers is not none or any part in parts {
        part.outlook is :measured(_, estimate) and overall.left <= max(estimate.left, 0s)
      })
  }

  if parts.all(part => part.outlook is :finished(_)) { return none }

  evidence = Evidence.of(parts)
  var under_way = 0s, to_follow = 0s, longest = 0s, work: i128 = 0, is_rough = false
  for at, part in parts {
    invariant to_follow >= 0s

    // `under_way` covers every measured part so far, and `to_follow` can only add to it.
    invariant every earlier in parts[..at] {
      if earlier.outlook is :measured(_, estimate) { estimate.left <= under_way }
    }

    invariant every earlier in parts[..at] { micros_left(earlier, parts) is not none }
    invariant under_way.micros() == longest_under_way(parts[..at], parts) and under_way >= 0s
    invariant to_follow.micros()
      == min(parts[..at].sum(earlier => micros_to_follow(earlier, parts)), max_micros)
    invariant longest.micros() == longest_of(parts[..at], parts)
    invariant work == parts[..at].sum(earlier => known_micros(earlier, parts))
    invariant 0 <= longest.micros() <= work <= at * max_micros
    invariant is_rough == parts[..at].any(is_guessed)
    invariant if parts.all(each => each.outlook is :measured(..) | :finished(_)) {
      to_follow == 0s
        and (under_way == 0s or any each in parts {
          each.outlook is :measured(_, estimate) and under_way == estimate.left
        })
    }

    proof part_agrees(part, parts, evidence)
    own = try part.time_left(evidence)
    if part.outlook is :planned | :expected(_) {
      to_follow += own.left
    } else {
      under_way = max(under_way, own.left)
    }

    longest = max(longest, own.left)
    work += own.left.micros()
    is_rough = is_rough or own.is_rough
  }

  count = workers else return Estimate { left: under_way + to_follow, is_rough }
  share = 1us * Int(min(work / count, max_micros))

  // Idle workers can't hurry a part along, and a parent never finishes before its child.
  Estimate { left: max(share, longest), is_rough }
}

// A task with no children goes by its pace, and only by its usual time if it has no pace.
pub fn for_childless(by_pace: Duration?, by_usual_time: Duration?) -> Estimate? {
  Estimate { left: try (by_pace else by_usual_time) }
}

// The longer of what a parent's usual time leaves it and what its parts give.
pub fn for_parent(
  parts: [Part],
  workers: Workers?,
  by_usual_time: Duration?,
  has_begun: Bool,
) -> Estimate? {
  proved require (by_usual_time else 0s) >= 0s
  spec is_unknown = parts.any(part => micros_left(part, parts) is none)
  claim if is_unknown and has_begun { result is none }
  claim if not (is_unknown and has_begun) and by_usual_time is some(left) {
    result is some(overall) and overall.left >= left
  }

  claim if not is_unknown {
    match (combine(parts, workers), by_usual_time) {
      (some(by_parts), some(left)) => result
        == if by_parts.left >= left { by_parts } else { Estimate { left } }
      (none, some(left)) => result == Estimate { left }
      (by_parts, none) => result == by_parts
    }
  }

  // It's never before a part that's timed. Only a parent that has begun has any that are measured.
  claim if result is some(overall) {
    every part in parts {
      (if part.outlook is :expected(estimate) { estimate.left <= overall.left })
        and if has_begun and part.outlook is :measured(_, estimate) {
          estimate.left <= overall.left
        }
    }
  }

  var by_parts = combine(parts, workers)
  if by_parts is none and parts.any(part => part.outlook is not :finished(_)) {
    if has_begun { return none }

    // It still can't finish before the parts that are timed.
    if longest_expected(parts) is some(left) { by_parts = Estimate { left, is_rough: true } }
  }

  left = by_usual_time else return by_parts
  if by_parts is some(estimate) and estimate.left >= left { estimate } else { Estimate { left } }
}

fn longest_expected(parts: [Part]) -> Duration? {
  parts
    .filter_map(part => if part.outlook is :expected(estimate) { estimate.left } else { none })
    .max()
}

spec fn can_hold_up(part: Part) -> Bool {
  part.outlook is not :planned | :expected(_) | :finished(_) and not part.waits_for_sibling
}

// True if `part` can hold its task up, and no rival that can is known to take longer.
spec fn outlasts(part: Part, rivals: [Part], parts: [Part]) -> Bool {
  if not can_hold_up(part) { return false }
  own = micros_left(part, parts) else return true
  every rival in rivals {
    not can_hold_up(rival) or (micros_left(rival, parts) is some(other) and other <= own)
  }
}

// Returns the position of the part that will finish last, of those that can hold the task up. One
// that has no estimate could be any length, so it counts as the longest.
pub fn slowest(parts: [Part]) -> Size? {
  claim (result is none) == not parts.any(can_hold_up)
  claim if result is some(at) { at < parts.size and outlasts(parts[at], parts, parts) }

  evidence = Evidence.of(parts)
  var found: Size? = none, longest = 0s
  for at, part in parts {
    invariant (found is none) == not parts[..at].any(can_hold_up)
    invariant if found is some(best) {
      best < at
        and outlasts(parts[best], parts[..at], parts)
        and micros_left(parts[best], parts) == longest.micros()
    }

    if part.outlook is :planned | :expected(_) | :finished(_) or part.waits_for_sibling { continue }
    own = part.time_left(evidence) else return at
    if found is none or own.left > longest {
      found = at
      longest = own.left
    }
  }

  found
}

fn Part.time_left(self, evidence: Evidence) -> Estimate? {
  match @outlook {
    :planned => Estimate { left: try evidence.time_for(@weight), is_rough: true }
    :unmeasured(elapsed) => {
      expected = try evidence.time_for(@weight)
      if elapsed > expected { return none }  // The guess has already proved wrong.
      Estimate { left: expected - elapsed, is_rough: true }
    }
    :measured(_, estimate) | :expected(estimate) => estimate
    :finished(_) => Estimate { left: 0s }
    :unknowable => none
  }
}

// The parts whose whole length is known or measured, added up. The others are guessed from this.
data Evidence { time: Duration, weight: i128 } where time >= 0s, weight >= 0

spec fn Evidence.sums_up(self, parts: [Part]) -> Bool {
  @time.micros() == min(parts.sum(whole_micros), max_micros) and @weight == parts.sum(timed_weight)
}

proof fn part_agrees(part: Part, parts: [Part], evidence: Evidence) {
  require evidence.sums_up(parts)
  claim part.time_left(evidence)?.left.micros() == micros_left(part, parts)
}

fn Evidence.of(parts: [Part]) -> Evidence {
  claim result.sums_up(parts)

  var evidence = Evidence { time: 0s, weight: 0 }
  for part in parts {
    length = match part.outlook {
      :measured(elapsed, estimate) => elapsed + estimate.left
      :expected(estimate) => estimate.left
      :finished(took) => took
      :planned | :unmeasured(_) | :unknowable => continue
    }

    // A task that only ever said that it had finished wasn't timed.
    if length <= 0s { continue }
    evidence.time += length
    evidence.weight += part.weight
  }

  evidence
}

fn Evidence.time_for(self, weight: Weight) -> Duration? {
  if @weight == 0 { return none }
  Duration.checked_from_micros(try Int.of(i128(@time.micros()) * weight / @weight))
}
