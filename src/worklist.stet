// The daily worklist: which sites are furthest behind, and what to do about each.
import time { Date }
import unicode
import ./advice { NextStep, days_behind }
import ./calendar { Calendar }
import ./replay { Replay }
import ./site { Site }
import ./verdict { Rules }
import ./wording

pub fn render(replays: [Replay], rules: Rules, today: Date) -> Text {
  var rows: List<List<Text>> = [["Site", "Days behind", "Waiting on", "Last progress", "Next step"]]
  calendars = replays.map(each => Calendar.new(each.history, today))
  order =
    List.filled_by(replays.size, at => at).sorted_by(at => rank(replays[at].site, calendars[at]))
  for at in order { rows.push(row(replays[at], calendars[at], rules)) }
  unicode.format_table(rows, [:left, :right, :right])
}

// Lower ranks come first: unknown days behind, then the most days, then the most batches.
fn rank(state: Site, days: Calendar) -> (Bool, Int, Int) {
  behind = days_behind(state, days)
  (behind is not none, -(behind else 0), -state.backlog().batches)
}

fn row(replayed: Replay, days: Calendar, rules: Rules) -> List<Text> {
  state = replayed.site
  var step = describe_step(advice.next_step(state, days, rules))
  step += wording.skipped_note(replayed.skipped.size)
  if days.has_wrong_date() { step += " (check its clock)" }

  [
    replayed.name,
    days_behind(state, days).map(count => "{count}") else "unknown",
    state.waiting_on().map(batch => "{batch}") else "-",
    describe_last_progress(state, days),
    step,
  ]
}

fn describe_last_progress(state: Site, days: Calendar) -> Text {
  batch = state.waiting_on() else return "-"
  line = state.last_progress_line(batch) else return "none"
  days.day_of_line(line).map(day => "{day}") else "unknown"
}

fn describe_step(step: NextStep) -> Text {
  match step {
    :call_silent(days) => "call the site: silent for {wording.days(days)}"
    :look_at(batch) => "look at batch {batch}"
    :find(batch) => "find batch {batch}"
    :check_link_then(batch) => "check the link, then batch {batch}"
    :check_link => "check the link"
    :check_log => "check the log"
    :call_no_new_batch => "call the site: no new batch"
    :nothing => "none"
    :wait(days) => "wait about {wording.days(days)}"
  }
}
