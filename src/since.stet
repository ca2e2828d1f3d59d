// Replays a log for `--since`, whose report leaves out the lines before its start.
part of replay

pub fn Reader.replay_since(self, name: Str, since: time.Date) -> Replay {
  whole = @replay(name)
  at = @find_start(since) else return whole
  start = @entries[at].0
  if at == 0 { return Replay { ..whole, start } }

  earlier = Reader { entries: @entries[..at], salvaged: [whole.site.first_batch()] }.replay(name)
  salvaged = @salvaged.filter(batch => not earlier.site.is_confirmed(batch))
  later = Reader { entries: @entries[at..], salvaged }.replay(name)
  if is_clean_cut(earlier.site, later.site) {
    return Replay { ..later, skipped: whole.skipped, start }
  }

  Replay { ..whole, start }
}

// The position of the first entry that's dated `since` or later.
fn Reader.find_start(self, since: time.Date) -> Int? {
  @entries.find_where(((_, entry)) => entry.date is some(date) and date >= since)
}

// Whether the later lines tell the truth by themselves: the earlier ones leave no backlog, and the
// later ones neither go back to their batches nor skip the next.
fn is_clean_cut(earlier: Site, later: Site) -> Bool {
  earlier.waiting_on() is none
    and (later.newest_batch is none or later.first_batch() == earlier.first_gap())
}
