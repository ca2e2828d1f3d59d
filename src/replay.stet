// Turns the lines of one site's log into all that's known about that site.
part since, coverage

import time
import ./effort { Attempt, Effort, Total }
import ./history { History }
import ./log { Ack, BatchNumber, Entry, Event }
import ./site { Site }

pub data SkippedLine { line: Size, reason: Text }

pub type Replay {
  pub readonly name: Text,
  pub readonly site: Site,
  pub readonly history: History = History.new(),
  pub readonly skipped: List<SkippedLine>,
  pub readonly start: Size? = none,  // The line that `--since` chose, if there is one.
  cut: Cut? = none,
}
  claim @history.is_whole() and @history.ends_with(@site)

fn Replay.record(edit self, entry: Entry, line: Size) {
  proved require if entry.event.batch() is some(batch) { batch >= @site.first_batch() }

  // An entry is either used, or listed as skipped. Then all that it can do is unconfirm its batch.
  spec is_skipped = (old @site).conflicts_with(entry.event)
  claim (old @skipped).is_prefix_of(@skipped)
  claim @skipped.size == old @skipped.size + Int(is_skipped)
  claim if is_skipped { @skipped.last()?.line == line }
  claim if is_skipped and entry.event.batch() is some(batch) {
    if (old @site).is_confirmed(batch) {
      not @site.is_confirmed(batch) and every other: BatchNumber {
        other == batch or @site.efforts.get(other) == (old @site).efforts.get(other)
      }
    } else {
      identical(@site, old @site) and @history == old @history
    }
  }

  // A batch stays confirmed only if the entry doesn't contradict it.
  claim every batch: Int {
    if site.is_kept_whole(@site.efforts, batch) {
      size = @site.efforts[batch].size
      confirms(entry.event, batch, size)
        or (site.is_kept_whole((old @site).efforts, batch)
          and (old @site).efforts[batch].size == size
          and not contradicts(entry.event, batch, size))
    }
  }

  // The most that was ever kept of a batch changes only to what the entry acknowledges.
  claim every batch: BatchNumber {
    @site.high_mark(batch) == (old @site).high_mark(batch)
      or (entry.event is :ack(ack) and ack.batch == batch and ack.kept == @site.high_mark(batch))
  }

  claim Site.record.calls.size == 1 and Site.record(event: entry.event, line: line) called

  // No line changes when a batch first appeared, which the worklist's days behind rely on.
  claim @history.continues(old @history)

  // The history's progress grows only by newly acknowledged bytes, and only in its last row.
  spec gain = if is_skipped { 0 } else { (old @site).gain_from(entry.event) }
  claim every at: Size {
    @history.progress_of_row(at)
      == (old @history).progress_of_row(at) + if at == @history.row_count() - 1 { gain } else { 0 }
  }

  @site.record(entry.event, line) catch changed {
    reason = "batch {changed.batch} had a size of {changed.size} until this line"
    if not @site.is_confirmed(changed.batch) { return @skipped.push(SkippedLine { line, reason }) }

    // Either this line or the confirmation is wrong, and it's safer for a site to look behind.
    @skipped.push(SkippedLine { line, reason: "{reason}, so it's no longer confirmed" })
    @site.withdraw(changed.batch)
  }

  @history.record(entry, line, @site)
}

// Gathers a log's entries. They can't be replayed as they come, because whether a site was current
// depends on the lowest batch number in the whole log.
pub type Reader {
  line_count: Size = 0,
  entries: List<(Size, Entry)> = [],
  skipped: List<SkippedLine> = [],
  salvaged: List<BatchNumber> = [],  // The batches that skipped lines name.
}

pub fn Reader.new() -> Reader { Reader {} }

pub fn Reader.add_line(edit self, line: [u8]) {
  // A line becomes an entry or is listed as skipped, unless the parser finds it blank.
  claim @line_count == old @line_count + 1
  claim (old @entries).is_prefix_of(@entries)
    and (old @skipped).is_prefix_of(@skipped)
    and (old @salvaged).is_prefix_of(@salvaged)
  claim if log.parse_line(line) returns parsed {
    @skipped == old @skipped
      and @salvaged == old @salvaged
      and if parsed is some(entry) {
        @entries == old @entries + [(@line_count, entry)]
      } else {
        @entries == old @entries
      }
  }

  claim if log.parse_line(line) fails _ {
    @entries == old @entries
      and @skipped.last()?.line == @line_count
      and if log.salvage_batch(line) returns some(batch) { @salvaged.has(batch) }
  }

  @line_count += 1
  parsed = log.parse_line(line) catch problem {
    if log.salvage_batch(line) is some(batch) { @salvaged.push(batch) }
    return @skipped.push(SkippedLine { line: @line_count, reason: problem.message })
  }

  if parsed is some(entry) { @entries.push((@line_count, entry)) }
}

// Some line names the batch, even if it's one that can't be used.
spec fn Reader.names(self, batch: Int) -> Bool {
  any each in @salvaged { each == batch }
    or any each in @entries { each.1.event.batch() is some(named) and named == batch }
}

spec fn confirms(event: Event, batch: Int, size: Int) -> Bool {
  event is :ack(ack) and ack.batch == batch and ack.size == size and ack.kept == size
}

// The event says that the server lacks part of the batch, or that the batch has another size.
spec fn contradicts(event: Event, batch: Int, size: Int) -> Bool {
  match event {
    :send(send) => send.batch == batch and send.size != size
    :ack(ack) => ack.batch == batch and (ack.size != size or ack.kept < size)
    :disconnect => false
  }
}

// The server acknowledged all of the batch, and no later entry contradicts it, even a skipped one.
spec fn ends_confirmed(entries: [(Size, Entry)], batch: Int, size: Int) -> Bool {
  any at in 0..entries.size {
    confirms(entries[at].1.event, batch, size) and every later in at + 1..entries.size {
      not contradicts(entries[later].1.event, batch, size)
    }
  }
}

// Some entry says that the server has just this much of the batch, whatever size it gives.
spec fn acknowledges(entries: [(Size, Entry)], batch: Int, kept: Int) -> Bool {
  any each in entries {
    each.1.event is :ack(ack) and ack.batch == batch and ack.kept == kept
  }
}

spec fn lists(skipped: [SkippedLine], line: Size) -> Bool {
  any each in skipped { each.line == line }
}

pub fn Reader.replay(self, name: Str) -> Replay {
  // A site is never current past a batch that the log names, unless the log also confirms it.
  claim if result.site.current_through() is some(last) {
    every batch: Int {
      if batch <= last and (@names(batch) or batch >= result.site.first_batch()) {
        ends_confirmed(@entries, batch, result.site.efforts[batch].size)
      }
    }
  }

  claim result.site.first_batch() == (@lowest_batch() else 0)
  claim result.start is none and result.cut is none

  // No entry is left out or repeated, and no skipped line is forgotten.
  claim every each in @entries { Replay.record(entry: each.1, line: each.0) called }
  claim Replay.record.calls.size == @entries.size
  claim every each in @skipped { lists(result.skipped, each.line) }

  // No position is progress twice: a batch's whole share of the site's progress is what a single
  // acknowledgment covers.
  claim every batch, effort in result.site.efforts {
    effort.progress == 0 or acknowledges(@entries, batch, effort.progress)
  }

  // The history's rows add up to the site's progress.
  claim range_list(0, result.history.row_count()).sum(at => result.history.progress_of_row(at))
    == result.site.progress

  // A log that names no batch has no first one, and any number will do.
  var replayed = Replay { name, site: Site.new(@lowest_batch() else 0), skipped: @skipped }
  for at, (line, entry) in @entries {
    invariant every batch: Int {
      if site.is_kept_whole(replayed.site.efforts, batch) {
        ends_confirmed(@entries[..at], batch, replayed.site.efforts[batch].size)
      }
    }

    replayed.record(entry, line)
  }

  replayed.skipped.sort_by(each => each.line)
  proof history.rows_add_up(replayed.history, replayed.site)
  replayed
}

// Skipped lines count too, or damage to a batch's only line would carry the site past that batch.
fn Reader.lowest_batch(self) -> BatchNumber? {
  claim if result is some(lowest) { @names(lowest) }
  claim every batch: Int {
    if @names(batch) { result is some(lowest) and lowest <= batch }
  }

  (@entries.filter_map(((_, entry)) => entry.event.batch()) + @salvaged).min()
}
