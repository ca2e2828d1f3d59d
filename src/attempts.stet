// The report on a single batch, which has a row for each attempt.
import unicode
import ./details
import ./effort { Attempt }
import ./log { BatchNumber }
import ./replay { Replay }
import ./verdict { Rules }
import ./wording { bytes, number }

pub fn render(replayed: Replay, batch: BatchNumber, rules: Rules) -> Text {
  covered = replayed.covered_batch(batch) else return "No usable line mentions batch {batch}.\n"
  text = "Batch {batch} has {bytes(covered.size)}.\n" + attempt_table(covered.attempts)
  text + "\n" + details.explain(replayed, covered, rules).join("\n  ") + "\n"
}

fn attempt_table(attempts: [Attempt]) -> Text {
  if attempts.is_empty() { return "The log shows no attempt to send it.\n" }

  var rows: List<List<Text>> = [["Line", "From", "To", "Sent", "Resent", "Kept", "Farther", "End"]]
  for attempt in attempts {
    rows.push([
      "{attempt.line}",
      number(attempt.sent_from),
      number(attempt.sent_to),
      number(attempt.sent),
      number(attempt.resent),
      number(attempt.kept),
      if attempt.got_farther { "yes" } else { "no" },
      attempt.outcome.description,
    ])
  }

  unicode.format_table(rows, List.filled(6, unicode.Align.right))
}
