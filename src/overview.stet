// The table at the top of the report, which has a row for each site.
import unicode
import ./replay { Replay }
import ./site { Site }
import ./verdict { Rules, Verdict }
import ./wording

pub fn render(replays: [Replay], rules: Rules) -> Text {
  var rows: List<List<Text>> = [
    ["Site", "Current through", "Newest", "Backlog", "Last heard", "Status"],
  ]
  for each in replays {
    rows.push([
      each.name,
      wording.batch_or_none(each.site.current_through()),
      wording.batch_or_none(each.site.newest_batch),
      each.site.backlog().batches.with_noun("batch", "batches"),
      each.history.last_date().map(date => "{date}") else "unknown",
      describe_status(each.site, rules) + wording.skipped_note(each.skipped.size),
    ])
  }

  unicode.format_table(rows, [:left, :right, :right])
}

// Names the batch that most needs attention, and of those the earliest.
fn describe_status(state: Site, rules: Rules) -> Text {
  verdicts = state.efforts.map((batch, effort) => (batch, verdict.judge(effort, rules)))
  (batch, worst) = verdicts.min_by(((number, judged)) => (-Int(judged), number))
    else return "no batches in the log"

  // A batch that's merely unfinished may need no help, but one that was never tried does.
  if worst is :confirmed | :unfinished and state.missing_batches().first() is some((first, last)) {
    return "{wording.batch_run(first, last)}: not in the log"
  }

  if worst is :confirmed { "all confirmed" } else { "batch {batch}: {worst.label}" }
}
