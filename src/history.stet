// A site's backlog over time. A period is a day, or a connection while the log has given no date.
import time
import unicode
import ./effort { Total }
import ./log { BatchNumber, Entry }
import ./site { Backlog, Site }
import ./wording { number }

const recent_period_count = 14
const bar_width = 20

// What happened in some stretch of a log.
pub data Counts { progress: Total = 0, resent: Total = 0, disconnects: Int = 0 }

fn totals_of(state: Site) -> Counts {
  Counts { progress: state.progress, resent: state.resent, disconnects: state.disconnects }
}

// How a site stood at the end of a period.
pub data Period {
  date: time.Date?,
  first_line: Size,
  last_line: Size,
  current_through: Int?,
  newest_batch: BatchNumber?,
  backlog: Backlog,
  totals: Counts,  // From the start of the log.
}

// Some line so far has named this batch or a higher one.
pub spec fn Period.has_reached(self, batch: Int) -> Bool {
  @newest_batch is some(newest) and newest >= batch
}

pub type History {
  pub readonly periods: List<Period> = [],
  left_out: Counts = Counts {},  // The totals before the first row, if `since` has cut the history.
  is_disconnected: Bool = false,
}

pub fn History.new() -> History { History {} }

pub spec fn History.row_count(self) -> Int { @periods.size }

pub spec fn History.is_whole(self) -> Bool { @left_out == Counts {} }

// The last row shows the site as it stands.
pub spec fn History.ends_with(self, state: Site) -> Bool {
  last = @periods.last() else return state.progress == 0 and state.newest_batch is none
  last.current_through == state.current_through()
    and last.newest_batch == state.newest_batch
    and last.backlog == state.backlog()
    and (last.totals.progress, last.totals.resent, last.totals.disconnects)
      == (state.progress, state.resent, state.disconnects)
}

// Each of the earlier history's rows keeps its date, and only its last can gain a newer batch.
pub spec fn History.continues(self, earlier: History) -> Bool {
  @periods.size >= earlier.periods.size and every at, was in earlier.periods {
    now = @periods[at]
    now.date == was.date
      and (was.newest_batch else -1) <= (now.newest_batch else -1)
      and (at == earlier.periods.size - 1 or now.newest_batch == was.newest_batch)
  }
}

// What a row has in the Progress column, or 0 if there's no such row.
pub spec fn History.progress_of_row(self, at: Int) -> Int {
  if at < 0 or at >= @periods.size { return 0 }
  before = if at == 0 { @left_out } else { @periods[at - 1].totals }
  @periods[at].totals.progress - before.progress
}

pub proof fn rows_add_up(history: History, state: Site) {
  require history.is_whole() and history.ends_with(state)

  claim range_list(0, history.row_count()).sum(at => history.progress_of_row(at)) == state.progress

  prove every count in 1..=history.row_count() {
    range_list(0, count).sum(at => history.progress_of_row(at))
      == history.periods[count - 1].totals.progress
  }
}

// Takes an entry, and the site as that entry left it. A line with no date has the one before's.
pub fn History.record(edit self, entry: Entry, line: Size, state: Site) {
  // It adds a row or brings the last one up to date, and leaves the others alone.
  claim @ends_with(state) and @periods.last()?.last_line == line
  claim old @periods.size <= @periods.size <= old @periods.size + 1
  claim every at in 0..@periods.size - 1 { @periods[at] == (old @periods)[at] }

  date = entry.date else @last_date()
  var first_line = line
  if @periods.last() is some(last)
      and last.date == date
      and (date is not none or not @is_disconnected) {
    first_line = last.first_line
    _ = @periods.pop()
  }

  @periods.push(Period {
    date,
    first_line,
    last_line: line,
    current_through: state.current_through(),
    newest_batch: state.newest_batch,
    backlog: state.backlog(),
    totals: totals_of(state),
  })

  @is_disconnected = entry.event is :disconnect
}

// The rows from line `start` on, given the site as it stood there.
pub fn History.since(self, start: Size, earlier: Site) -> History {
  var periods = @periods.filter(period => period.last_line >= start)
  for edit period in periods { period.first_line = max(period.first_line, start) }
  History { periods, left_out: totals_of(earlier), is_disconnected: @is_disconnected }
}

// What happened in the rows from `first` to `last`.
pub fn History.counts_in(self, first: Size, last: Size) -> Counts {
  claim if first == last { result.progress == @progress_of_row(first) }

  before = @periods.get(first - 1)?.totals else @left_out
  after = @periods[last].totals
  Counts {
    progress: after.progress - before.progress,
    resent: after.resent - before.resent,
    disconnects: after.disconnects - before.disconnects,
  }
}

pub fn History.last_date(self) -> time.Date? { @periods.last()?.date }

pub fn History.render(self, lists_all: Bool) -> Text {
  start = if lists_all { 0 } else { max(@periods.size - recent_period_count, 0) }
  largest = @periods[start..].map(period => period.backlog.batches).max() else return ""
  var rows: List<List<Text>> = [
    ["When", "Current through", "Progress", "Resent", "Disconnects", "Bytes left", "Backlog"],
  ]

  for at in start..@periods.size {
    period = @periods[at]
    counts = @counts_in(at, at)
    rows.push([
      period.label(),
      wording.batch_or_none(period.current_through),
      number(counts.progress),
      number(counts.resent),
      number(counts.disconnects),
      number(period.backlog.bytes),
      number(period.backlog.batches),
      bar(period.backlog.batches, largest),
    ])
  }

  title = if start == 0 {
    "Backlog history"
  } else {
    "Backlog history (the last {recent_period_count} of {@periods.size} rows, and --all has the rest)"
  }

  "\n{title}\n"
    + unicode.format_table(rows, [:left, :right, :right, :right, :right, :right, :right])
}

fn Period.label(self) -> Text {
  if @date is some(date) { return "{date}" }
  if @first_line == @last_line { "line {@first_line}" } else { "lines {@first_line}-{@last_line}" }
}

// Draws a mark for each batch, or scales them down if the largest backlog wouldn't fit.
fn bar(batches: Int, largest: Int) -> Text {
  "#".repeat((batches * bar_width).ceil_div(max(largest, bar_width)))
}
