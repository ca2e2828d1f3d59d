// Tells a weak link from a batch that always fails at the same place.
import ./effort { Attempt, Effort }

pub type Repeats = Int where it >= 2

pub const default_stuck_after = 3

pub data Rules {
  stuck_after: Repeats = default_stuck_after,
  within: Size? = none,  // How far apart two failures may be, and still be at the same place.
}

// In order of how much attention each needs.
pub table Verdict | label: Str {
  confirmed       | "confirmed"
  unfinished      | "unfinished"
  slow            | "weak link, slow"
  repeating       | "weak link, repeating"
  stuck           | "STUCK"
}

// How far an attempt got.
pub data Place { sent_to: Size, kept: Size }

// The evidence on a batch that's getting nowhere, and so is stuck or repeating.
pub data Impasse {
  stalls: [Attempt],  // The whole of the latest run.
  recent: [Attempt],  // Those of them that are compared.
  place: Place,       // None of those got past it, and nor has an attempt that's still open.
  tolerance: Size,
  reached: Size,  // How many of them stopped there.
  is_stuck: Bool,
}

// Buffers blur where a connection breaks, but not by more than about this much.
const max_default_tolerance = 65_536

// Only this many times `stuck_after` stalls are compared, so that one old attempt that went farther
// can't hide a batch that has failed at one place ever since.
const window_factor = 4

pub fn Rules.tolerance(self, batch_size: Size) -> Size {
  // It's `--within` if that's given, and otherwise the most that's within both 1% and 65,536 bytes.
  claim if @within is some(given) {
    result == given
  } else {
    result * 100 <= batch_size
      and result <= 65_536
      and ((result + 1) * 100 > batch_size or result == 65_536)
  }

  @within else min(batch_size / 100, max_default_tolerance)
}

// A stall is an attempt that failed without getting any farther. These are the effort's latest run.
pub fn stalls(attempts: [Attempt]) -> [Attempt] {
  var end = attempts.size
  if attempts.last() is some(last) and last.outcome is :open and not last.got_farther { end -= 1 }

  var start = end
  while start > 0 and is_stall(attempts[start - 1]) { start -= 1 }
  attempts[start..end]
}

pub fn is_stall(attempt: Attempt) -> Bool { attempt.outcome.is_failure and not attempt.got_farther }

// Returns none if the batch is confirmed, or hasn't stalled often enough in a row.
pub fn find_impasse(effort: Effort, rules: Rules) -> Impasse? {
  if effort.is_confirmed() { return none }
  run = stalls(effort.attempts)
  if run.size < rules.stuck_after { return none }

  recent = recent_stalls(run, rules)
  compared = effort.attempts[effort.attempts.size - recent.size - Int(effort.has_open_attempt())..]
  tolerance = rules.tolerance(effort.size)
  reached = count_reaching(compared, tolerance)
  prove if every attempt in compared { fails_like(attempt, compared[0]) } {
    reached == compared.size
  }

  proof two_at_one_place(compared, tolerance)

  // Attempts that broke off sooner don't clear a batch, since a bad one may be on a weak link too.
  is_stuck = reached >= rules.stuck_after
  Impasse { stalls: run, recent, place: farthest_place(compared), tolerance, reached, is_stuck }
}

fn recent_stalls(run: [Attempt], rules: Rules) -> [Attempt] {
  if run.size / window_factor < rules.stuck_after { return run }
  run[run.size - window_factor * rules.stuck_after..]
}

// The place that none of these attempts got past.
fn farthest_place(attempts: [Attempt]) -> Place {
  claim every attempt in attempts {
    attempt.sent_to <= result.sent_to and attempt.kept <= result.kept
  }

  claim result.sent_to == 0 or any attempt in attempts { attempt.sent_to == result.sent_to }
  claim result.kept == 0 or any attempt in attempts { attempt.kept == result.kept }

  var place = Place { sent_to: 0, kept: 0 }
  for attempt in attempts {
    place.sent_to = max(place.sent_to, attempt.sent_to)
    place.kept = max(place.kept, attempt.kept)
  }

  place
}

pub fn Place.is_near(self, attempt: Attempt, tolerance: Size) -> Bool {
  (@sent_to - attempt.sent_to).abs() <= tolerance and (@kept - attempt.kept).abs() <= tolerance
}

// How many stalls stopped at the farthest place. However near one was, it doesn't count if a later
// attempt resumed from what it left on the server and added to that.
fn count_reaching(attempts: [Attempt], tolerance: Size) -> Size {
  claim result == count_at_one_place(attempts, tolerance)

  place = farthest_place(attempts)
  var count = 0, built_on = -1  // Later attempts built on any amount up to this.
  for at, attempt in reverse attempts {
    invariant every kept: Size {
      (kept <= built_on) == any later in at..attempts.size { builds_on(attempts[later], kept) }
    }

    invariant count
      == range_list(at, attempts.size).count(each => is_at_wall(attempts, each, tolerance))

    is_near = place.is_near(attempt, tolerance)
    if is_stall(attempt) and is_near and attempt.kept > built_on { count += 1 }
    built_on = max(built_on, min(attempt.sent_from, attempt.kept - 1))
  }

  count
}

spec fn fails_like(attempt: Attempt, other: Attempt) -> Bool {
  attempt.outcome is :disconnected | :restarted | :dropped
    and not attempt.got_farther
    and attempt.sent_to == other.sent_to
    and attempt.kept == other.kept
}

spec fn has_stalled(attempt: Attempt) -> Bool {
  attempt.outcome is :disconnected | :restarted | :dropped and not attempt.got_farther
}

// `other` neither sent nor had kept more than `tolerance` bytes beyond what `attempt` did.
spec fn keeps_up_with(attempt: Attempt, other: Attempt, tolerance: Int) -> Bool {
  other.sent_to <= attempt.sent_to + tolerance and other.kept <= attempt.kept + tolerance
}

// It stalled, kept up with all the rest, and wasn't passed. Any two such stopped at the same place.
spec fn is_at_wall(attempts: [Attempt], at: Int, tolerance: Int) -> Bool {
  0 <= at < attempts.size
    and has_stalled(attempts[at])
    and is_unpassed(attempts, at, tolerance)
    and every other in attempts { keeps_up_with(attempts[at], other, tolerance) }
}

spec fn count_at_one_place(attempts: [Attempt], tolerance: Int) -> Int {
  range_list(0, attempts.size).count(at => is_at_wall(attempts, at, tolerance))
}

spec fn failed_together(a: Attempt, b: Attempt, tolerance: Int) -> Bool {
  has_stalled(a)
    and has_stalled(b)
    and keeps_up_with(a, b, tolerance)
    and keeps_up_with(b, a, tolerance)
}

// The attempt went on from `kept` bytes on the server, or from beyond them, and left more there.
spec fn builds_on(attempt: Attempt, kept: Int) -> Bool {
  attempt.sent_from >= kept and attempt.kept > kept
}

// No later attempt, even one that's still open, has got past where this one stopped.
spec fn is_unpassed(attempts: [Attempt], at: Int, tolerance: Int) -> Bool {
  every later in at + 1..attempts.size {
    keeps_up_with(attempts[at], attempts[later], tolerance)
      and not builds_on(attempts[later], attempts[at].kept)
  }
}

// The attempts from `start` up to `end` are a whole run of stalls, and none since got farther.
spec fn is_last_run(attempts: [Attempt], start: Int, end: Int) -> Bool {
  0 <= start <= end <= attempts.size
    and (start == 0 or not has_stalled(attempts[start - 1]))
    and every at in start..end { has_stalled(attempts[at]) }
    and every at in end..attempts.size { not attempts[at].got_farther }
}

pub fn judge(effort: Effort, rules: Rules) -> Verdict {
  claim (result is :confirmed) == (effort.kept == effort.size)

  // A batch is stuck only if its latest attempts, apart from one that's still open, all failed
  // without getting any farther. An open one mustn't have got farther either.
  spec attempts = effort.attempts
  spec ended = if attempts.last() is some(last) and last.outcome is :open {
    attempts.size - 1
  } else {
    attempts.size
  }

  claim if result is :stuck | :repeating {
    ended >= rules.stuck_after and every at in ended - rules.stuck_after..attempts.size {
      not attempts[at].got_farther
        and (at == ended or attempts[at].outcome is :disconnected | :restarted | :dropped)
    }
  }

  // A batch that has failed at one place on every attempt since it last got farther is stuck.
  claim every start in 0..=attempts.size - rules.stuck_after {
    if effort.kept < effort.size
        and (start == 0 or attempts[start - 1].got_farther)
        and every at in start..attempts.size { fails_like(attempts[at], attempts[start]) } {
      result is :stuck
    }
  }

  // After enough stalls in a row, a batch is stuck just if enough of the latest stopped at one
  // place.
  spec tolerance = rules.tolerance(effort.size)
  claim every start in 0..=ended - rules.stuck_after {
    if effort.kept < effort.size and is_last_run(attempts, start, ended) {
      latest = attempts[max(start, ended - 4 * rules.stuck_after)..]
      if count_at_one_place(latest, tolerance) >= rules.stuck_after {
        result is :stuck
      } else {
        result is :repeating
      }
    }
  }

  // A weak link isn't blamed on the batch: it's stuck only if two failures were at the same place,
  // and it hasn't got past that place since.
  claim if result is :stuck {
    any later in 0..attempts.size {
      any earlier in 0..later {
        failed_together(attempts[earlier], attempts[later], tolerance)
          and is_unpassed(attempts, earlier, tolerance)
      }
    }
  }

  if effort.is_confirmed() { return :confirmed }
  if find_impasse(effort, rules) is some(impasse) {
    return if impasse.is_stuck { :stuck } else { :repeating }
  }

  if effort.advances() >= 2 and effort.failures() > 0 { :slow } else { :unfinished }
}

proof fn two_at_one_place(attempts: [Attempt], tolerance: Int) {
  claim if count_at_one_place(attempts, tolerance) >= 2 {
    any later in 0..attempts.size {
      any earlier in 0..later {
        failed_together(attempts[earlier], attempts[later], tolerance)
          and is_unpassed(attempts, earlier, tolerance)
      }
    }
  }
}
