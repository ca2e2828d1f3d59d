// Replays a log for `--since`, whose report leaves out the lines before its start.
part of replay

// A replay is always of the whole log. It says how the site stands, and this says how much of it
// came from the start on.
type Cut {
  earlier: Site,  // The site as it stood at the start.
  later: Site,    // The later lines, replayed on top of just what the server had kept.
  history: History,
}

spec fn is_dated_from(entry: Entry, since: time.Date) -> Bool {
  entry.date is some(date) and not (date < since)
}

pub fn Reader.replay_since(self, name: Str, since: time.Date) -> Replay {
  // The start is the first entry that's dated `since` or later, if there is one.
  claim (result.start is none) == every each in @entries { not is_dated_from(each.1, since) }
  claim every at, (line, entry) in @entries {
    if is_dated_from(entry, since)
        and every before in @entries[..at] { not is_dated_from(before.1, since) } {
      result.start == line
    }
  }

  // The top table is made from these, so it's the same as without `--since`.
  claim identical(result.site, @replay(name).site) and result.history == @replay(name).history
  claim result.name == @replay(name).name and result.skipped == @replay(name).skipped

  // With nothing before the start, or no start, there's no cut, so the coverage leaves nothing out.
  claim if result.start is none or is_dated_from(@entries[0].1, since) { result.cut is none }

  whole = @replay(name)
  at = @find_start(since) else return whole
  start = @entries[at].0
  if at == 0 { return Replay { ..whole, start } }

  cut = Cut.new(whole, @entries[..at], @entries[at..], start)
  Replay { ..whole, start, cut }
}

// The position of the first entry that's dated `since` or later.
fn Reader.find_start(self, since: time.Date) -> Int? {
  @entries.find_where(((_, entry)) => entry.date is some(date) and date >= since)
}

// Takes the whole log's replay, and its entries on each side of the start.
fn Cut.new(whole: Replay, before: [(Size, Entry)], after: [(Size, Entry)], start: Size) -> Cut {
  earlier = replay_part(before, whole.site.first_batch())
  later = replay_part(carried_over(earlier, after, start) + after, whole.site.first_batch())
  first_line = first_used_line(after, earlier, whole.skipped) else start
  rows = whole.history.since(first_line, earlier)
  Cut { earlier, later, history: rows }
}

// The site that part of a log leaves. It needs the whole log's first batch, since a site isn't
// current past a batch that only the rest of the log names.
fn replay_part(entries: [(Size, Entry)], first_batch: BatchNumber) -> Site {
  require every each in entries {
    if each.1.event.batch() is some(batch) { batch >= first_batch }
  }

  var replayed = Replay { name: "", site: Site.new(first_batch), skipped: [] }
  for (line, entry) in entries { replayed.record(entry, line) }
  replayed.site
}

// An acknowledgment of what's kept, for each earlier batch that's unconfirmed or is named again.
fn carried_over(earlier: Site, later: [(Size, Entry)], start: Size) -> List<(Size, Entry)> {
  named = Set.of(later.filter_map(((_, entry)) => entry.event.batch()))
  earlier.efforts.filter_map((batch, effort) => {
    if effort.is_confirmed() and not named.has(batch) { return none }
    (start, Entry { date: none, event: :ack(Ack { batch, size: effort.size, kept: effort.kept }) })
  })
}

// The first of the later lines that the history uses. It uses a skipped one that unconfirms a
// batch.
fn first_used_line(later: [(Size, Entry)], earlier: Site, skipped: [SkippedLine]) -> Size? {
  skipped_lines = Set.of(skipped.map(each => each.line))
  for (line, entry) in later {
    if not skipped_lines.has(line) { return line }
    if entry.event.batch() is some(batch) and earlier.is_confirmed(batch) { return line }
  }

  none
}
