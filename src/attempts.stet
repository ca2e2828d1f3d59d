// The report on a single batch, which has a row for each attempt.
import unicode
import ./details
import ./effort { Attempt }
import ./log { BatchNumber }
import ./replay { Replay }
import ./verdict { Rules }
import ./wording { bytes, number }

pub fn render(replayed: Replay, batch: BatchNumber, rules: Rules) -> Text {
  effort =
    replayed.covered().efforts.get(batch) else return "No usable line mentions batch {batch}.\n"
  text =
    "Batch {batch} has {bytes(effort.size)}.\n" + attempt_table(replayed.covered_attempts(batch))
  text + "\n" + details.explain(replayed, batch, rules).join("\n  ") + "\n"
}

fn attempt_table(attempts: [Attempt]) -> Text {
  if attempts.is_empty() { return "The log shows no attempt to send it.\n" }

  var rows: List<List<Text>> = [["Line", "From", "To", "Sent", "Resent", "Kept", "Farther", "End"]]
  for attempt in attempts {
    rows.push([
      "{attempt.line}",
      number(attempt.sent_from),
      number(attempt.sent_to),
      number(attempt.sent),
      number(attempt.resent),
      number(attempt.kept),
      if attempt.got_farther { "yes" } else { "no" },
      attempt.outcome.description,
    ])
  }

  unicode.format_table(rows, List.filled(6, unicode.Align.right))
}
