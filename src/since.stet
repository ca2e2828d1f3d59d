// Replays a log for `--since`, whose report leaves out the lines before its start.
part of replay

// A replay is always of the whole log. It says how the site stands, and this says how much of it
// came from the start on.
type Cut {
  earlier: Site,  // The site as it stood at the start.
  later: Site,    // The later lines, replayed on top of just what the server had kept.
  history: History,
}

spec fn is_dated_from(entry: Entry, since: time.Date) -> Bool {
  entry.date is some(date) and not (date < since)
}

spec fn is_ever_confirmed(entries: [(Size, Entry)], batch: Int) -> Bool {
  any size: Int { ends_confirmed(entries, batch, size) }
}

pub fn Reader.replay_since(self, name: Str, since: time.Date) -> Replay {
  // The start is the first entry that's dated `since` or later, if there is one.
  claim (result.start is none) == every each in @entries { not is_dated_from(each.1, since) }
  claim every at, (line, entry) in @entries {
    if is_dated_from(entry, since)
        and every before in @entries[..at] { not is_dated_from(before.1, since) } {
      result.start == line
    }
  }

  // The top table is made from these, so it's the same as without `--since`.
  claim identical(result.site, @replay(name).site) and result.history == @replay(name).history
  claim result.name == @replay(name).name and result.skipped == @replay(name).skipped

  // With nothing before the start, or no start, there's no cut, so the coverage leaves nothing out.
  claim if result.start is none or is_dated_from(@entries[0].1, since) { result.cut is none }

  // Leaving lines out never carries a site past a batch that the whole log doesn't confirm.
  claim if result.site.current_through() is some(last) {
    every batch in (@lowest_batch() else 0)..=last { is_ever_confirmed(@entries, batch) }
  }

  whole = @replay(name)
  at = @find_start(since) else return whole
  start = @entries[at].0
  if at == 0 { return Replay { ..whole, start } }

  before = Reader { entries: @entries[..at], salvaged: [whole.site.first_batch()] }
  earlier = before.replay(name)
  after = Reader { entries: carried_over(earlier.site, @entries[at..], start) + @entries[at..] }
  later = after.replay(name)
  first_line = first_used_line(@entries[at..], earlier.site, whole.skipped) else start
  rows = whole.history.since(first_line, earlier.site)
  Replay { ..whole, start, cut: Cut { earlier: earlier.site, later: later.site, history: rows } }
}

// The position of the first entry that's dated `since` or later.
fn Reader.find_start(self, since: time.Date) -> Int? {
  @entries.find_where(((_, entry)) => entry.date is some(date) and date >= since)
}

// An acknowledgment of what's kept, for each earlier batch that's unconfirmed or is named again.
fn carried_over(earlier: Site, later: [(Size, Entry)], start: Size) -> List<(Size, Entry)> {
  named = Set.of(later.filter_map(((_, entry)) => entry.event.batch()))
  earlier.efforts.filter_map((batch, effort) => {
    if effort.is_confirmed() and not named.has(batch) { return none }
    (start, Entry { date: none, event: :ack(Ack { batch, size: effort.size, kept: effort.kept }) })
  })
}

// The first of the later lines that the history uses. It uses a skipped one that unconfirms a
// batch.
fn first_used_line(later: [(Size, Entry)], earlier: Site, skipped: [SkippedLine]) -> Size? {
  skipped_lines = Set.of(skipped.map(each => each.line))
  for (line, entry) in later {
    if not skipped_lines.has(line) { return line }
    if entry.event.batch() is some(batch) and earlier.is_confirmed(batch) { return line }
  }

  none
}
