// Decides whether a stuck batch is itself to be suspected, and not the link.
import ./effort { Attempt }
import ./log { BatchNumber }
import ./site { Site }
import ./verdict { Impasse, Rules, is_stall }

// Another batch made progress between two of its stalls. Progress after the last is no evidence,
// since the link may only just have come back.
pub fn is_suspected(state: Site, batch: BatchNumber, impasse: Impasse) -> Bool {
  if not impasse.is_stuck { return false }

  recent = impasse.recent
  var first_line = recent[0].line
  if first_stall_at(impasse, state.efforts[batch].attempts) is some(stall) {
    first_line = min(first_line, stall.line)
  }

  state.has_other_progress(batch, first_line, recent[recent.size - 1].line)
}

// The earliest failure from which on no attempt got farther, and every failure stopped at the
// impasse's place. Unlike the attempts that are compared, it may be any distance back.
fn first_stall_at(impasse: Impasse, attempts: [Attempt]) -> read Attempt? {
  last_break = attempts.find_last_where(attempt => {
    is_elsewhere = not impasse.place.is_near(attempt, impasse.tolerance)
    attempt.got_farther or (is_stall(attempt) and is_elsewhere)
  })

  attempts[(last_break else -1) + 1..].first_where(attempt => is_stall(attempt))
}

pub fn lowest_suspect(state: Site, rules: Rules) -> BatchNumber? {
  suspects = state.efforts.filter_map((batch, effort) => {
    if is_suspected(state, batch, try verdict.find_impasse(effort, rules)) { batch } else { none }
  })

  suspects.min()
}
