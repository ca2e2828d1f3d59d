// The report on a single batch, which has a row for each attempt.
import unicode
import ./details
import ./effort { Effort }
import ./log { BatchNumber }
import ./site { Site }
import ./verdict { Rules }
import ./wording { bytes, number }

pub fn render(state: Site, batch: BatchNumber, rules: Rules) -> Text {
  latest = state.efforts.get(batch) else return "No usable line mentions batch {batch}.\n"
  var text = ""
  versions = state.replaced.keys().filter(version => version.batch == batch)
  others = versions.map(version => state.replaced[version])
  for earlier in others.sorted_by(effort => effort.attempts.first()?.line else 0) {
    text += "An earlier version of batch {batch} had {bytes(earlier.size)}.\n"
    text += attempt_table(earlier) + "\n"
  }

  text += "Batch {batch} has {bytes(latest.size)}.\n" + attempt_table(latest)
  text + "\n" + details.explain(state, batch, rules).join("\n  ") + "\n"
}

fn attempt_table(effort: Effort) -> Text {
  if effort.attempts.is_empty() { return "The log shows no attempt to send it.\n" }

  var rows: List<List<Text>> = [["Line", "From", "To", "Sent", "Resent", "Kept", "Farther", "End"]]
  for attempt in effort.attempts {
    rows.push([
      "{attempt.line}",
      number(attempt.sent_from),
      number(attempt.sent_to),
      number(attempt.sent),
      number(attempt.resent),
      number(attempt.kept),
      if attempt.got_farther { "yes" } else { "no" },
      attempt.outcome.description,
    ])
  }

  unicode.format_table(rows, List.filled(6, unicode.Align.right))
}
