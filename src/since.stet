// Replays a log for `--since`, whose report leaves out the lines before its start.
part of replay

// A replay is always of the whole log. It says how the site stands, and this says how much of it
// came from the start on.
type Cut {
  earlier: Site,  // The site as it stood at the start.
  later: Site,    // The later lines, replayed on top of just what the server had kept.
  history: History,
}

spec fn is_dated_from(entry: Entry, since: time.Date) -> Bool {
  entry.date is some(date) and not (date < since)
}

spec fn is_ever_confirmed(entries: [(Size, Entry)], batch: Int) -> Bool {
  any size: Int { ends_confirmed(entries, batch, size) }
}

pub fn Reader.replay_since(self, name: Str, since: time.Date) -> Replay {
  // The start is the first entry that's dated `since` or later, if there is one.
  claim (result.start is none) == every each in @entries { not is_dated_from(each.1, since) }
  claim every at, (line, entry) in @entries {
    if is_dated_from(entry, since)
        and every before in @entries[..at] { not is_dated_from(before.1, since) } {
      result.start == line
    }
  }

  // The top table is made from these, so it's the same as without `--since`.
  claim identical(result.site, @replay(name).site) and result.history == @replay(name).history
  claim result.name == @replay(name).name and result.skipped == @replay(name).skipped

  // With nothing before the start, or no start, nothing is left out.
  claim if result.start is none or is_dated_from(@entries[0].1, since) {
    identical(result.covered(), @replay(name).site)
      and result.covered_history() == @replay(name).history
  }

  // Leaving lines out never carries a site past a batch that the whole log doesn't confirm.
  claim if result.site.current_through() is some(last) {
    every batch in (@lowest_batch() else 0)..=last { is_ever_confirmed(@entries, batch) }
  }

  whole = @replay(name)
  at = @find_start(since) else return whole
  start = @entries[at].0
  if at == 0 { return Replay { ..whole, start } }

  before = Reader { entries: @entries[..at], salvaged: [whole.site.first_batch()] }
  earlier = before.replay(name)
  after = Reader { entries: carried_over(earlier.site, @entries[at..], start) + @entries[at..] }
  later = after.replay(name)
  first_line = first_used_line(@entries[at..], earlier.site, whole.skipped) else start
  rows = whole.history.since(first_line, earlier.site)
  Replay { ..whole, start, cut: Cut { earlier: earlier.site, later: later.site, history: rows } }
}

// The position of the first entry that's dated `since` or later.
fn Reader.find_start(self, since: time.Date) -> Int? {
  @entries.find_where(((_, entry)) => entry.date is some(date) and date >= since)
}

// An acknowledgment of what's kept, for each earlier batch that's unconfirmed or is named again.
fn carried_over(earlier: Site, later: [(Size, Entry)], start: Size) -> List<(Size, Entry)> {
  named = Set.of(later.filter_map(((_, entry)) => entry.event.batch()))
  earlier.efforts.filter_map((batch, effort) => {
    if effort.is_confirmed() and not named.has(batch) { return none }
    (start, Entry { date: none, event: :ack(Ack { batch, size: effort.size, kept: effort.kept }) })
  })
}

// The first of the later lines that the history uses. It uses a skipped one that unconfirms a
// batch.
fn first_used_line(later: [(Size, Entry)], earlier: Site, skipped: [SkippedLine]) -> Size? {
  skipped_lines = Set.of(skipped.map(each => each.line))
  for (line, entry) in later {
    if not skipped_lines.has(line) { return line }
    if entry.event.batch() is some(batch) and earlier.is_confirmed(batch) { return line }
  }

  none
}

// Has the batches that the report covers, its disconnects, and its bytes sent, kept and unlogged.
// The other counts also depend on the earlier lines, so they have methods of their own.
pub fn Replay.covered(self) -> read Site {
  if @cut is some(cut) { cut.later } else { @site }
}

pub fn Replay.covered_history(self) -> read History {
  if @cut is some(cut) { cut.history } else { @history }
}

pub fn Replay.first_covered(self) -> Int {
  cut = @cut else return @site.first_batch()
  if cut.later.newest_batch is none { return cut.earlier.first_gap() }
  min(cut.earlier.first_gap(), cut.later.first_batch())
}

// A byte is resent even if it was first sent before the start.
pub fn Replay.covered_resent(self, batch: BatchNumber) -> Total {
  @site.efforts[batch].resent() - (@earlier_effort(batch)?.resent() else 0)
}

pub fn Replay.covered_total_resent(self) -> Total { @site.resent - (@cut?.earlier.resent else 0) }

// The bytes that await an answer in the whole log, and that their attempt sent from the start on.
pub fn Replay.covered_awaiting(self, batch: BatchNumber) -> Size {
  claim if @cut is none { result == @site.efforts[batch].awaiting() }

  // The later lines can't tell when a send goes back over bytes from before the start, so they only
  // decide this if no attempt has begun since.
  whole = @site.efforts[batch]
  has_no_new_attempt = @earlier_effort(batch)?.attempts.size == whole.attempts.size
  if has_no_new_attempt { @covered().efforts[batch].awaiting() } else { whole.awaiting() }
}

// Whatever isn't kept and doesn't await an answer was discarded.
pub fn Replay.covered_discarded(self, batch: BatchNumber) -> Total {
  claim if @cut is none { result == @site.efforts[batch].discarded() }

  effort = @covered().efforts[batch]
  effort.discarded() + effort.awaiting() - @covered_awaiting(batch)
}

// The attempts at a batch that sent anything from the start on.
pub fn Replay.covered_attempts(self, batch: BatchNumber) -> [Attempt] {
  attempts = @site.efforts[batch].attempts
  earlier = @earlier_effort(batch) else return attempts
  count = earlier.attempts.size
  has_gone_on = earlier.attempts.last() is some(last) and attempts[count - 1].sent > last.sent
  attempts[count - Int(has_gone_on)..]
}

fn Replay.earlier_effort(self, batch: BatchNumber) -> read Effort? {
  cut = try @cut
  cut.earlier.efforts.get(batch)
}
