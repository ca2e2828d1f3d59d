// The daily worklist: which sites are furthest behind, and what to do about each.
import time { Date }
import unicode
import ./calendar { Calendar }
import ./replay { Replay }
import ./site { Site }

pub fn render(replays: [Replay], today: Date) -> Text {
  var rows: List<List<Text>> = [["Site", "Days behind", "Waiting on", "Last progress"]]
  calendars = replays.map(each => Calendar.new(each.history, today))
  order =
    List.filled_by(replays.size, at => at).sorted_by(at => rank(replays[at].site, calendars[at]))
  for at in order { rows.push(row(replays[at], calendars[at])) }
  unicode.format_table(rows, [:left, :right, :right])
}

// Lower ranks come first: unknown days behind, then the most days, then the most batches.
fn rank(state: Site, days: Calendar) -> (Bool, Int, Int) {
  behind = days_behind(state, days)
  (behind is not none, -(behind else 0), -state.backlog().batches)
}

fn row(replayed: Replay, days: Calendar) -> List<Text> {
  state = replayed.site
  [
    replayed.name,
    days_behind(state, days).map(count => "{count}") else "unknown",
    state.waiting_on().map(batch => "{batch}") else "-",
    describe_last_progress(state, days),
  ]
}

fn days_behind(state: Site, days: Calendar) -> Int? {
  batch = state.waiting_on() else try state.newest_batch
  days.days_since(try days.day_reaching(batch))
}

fn describe_last_progress(state: Site, days: Calendar) -> Text {
  batch = state.waiting_on() else return "-"
  line = state.last_progress_line(batch) else return "none"
  days.day_of_line(line).map(day => "{day}") else "unknown"
}
