// Turns the lines of one site's log into all that's known about that site.
import ./history { History }
import ./log { BatchNumber, Entry }
import ./site { Site }

pub data SkippedLine { line: Size, reason: Text }

pub data Replay { name: Text, site: Site, history: History, skipped: List<SkippedLine> }

// Gathers a log's entries. They can't be replayed as they come, because whether a site was current
// depends on the lowest batch number in the whole log.
pub type Reader {
  line_count: Size = 0,
  entries: List<(Size, Entry)> = [],
  skipped: List<SkippedLine> = [],
  salvaged: List<BatchNumber> = [],  // The batches that skipped lines name.
}

pub fn Reader.new() -> Reader { Reader {} }

pub fn Reader.add_line(edit self, line: [u8]) {
  @line_count += 1
  parsed = log.parse_line(line) catch problem {
    if log.salvage_batch(line) is some(batch) { @salvaged.push(batch) }
    return @skipped.push(SkippedLine { line: @line_count, reason: problem.message })
  }

  if parsed is some(entry) { @entries.push((@line_count, entry)) }
}

pub fn Reader.replay(self, name: Str) -> Replay {
  // A log that names no batch has no first one, and any number will do.
  var state = Site.new(@lowest_batch() else 0), periods = History.new(), skipped = copy @skipped
  for (line, entry) in @entries {
    state.record(entry.event, line) catch changed {
      reason = "batch {changed.batch} had a size of {changed.size} until this line"
      skipped.push(SkippedLine { line, reason })
      continue
    }

    periods.record(entry, line, state)
  }

  skipped.sort_by(each => each.line)
  Replay { name, site: state, history: periods, skipped }
}

// Skipped lines count too, or damage to a batch's only line would carry the site past that batch.
fn Reader.lowest_batch(self) -> BatchNumber? {
  (@entries.filter_map(((_, entry)) => entry.event.batch()) + @salvaged).min()
}
