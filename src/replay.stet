// Turns the lines of one site's log into all that's known about that site.
import ./history { History }
import ./log { BatchNumber, Entry }
import ./site { Site }

pub data SkippedLine { line: Size, reason: Text }

pub type Replay {
  pub readonly name: Text,
  pub readonly site: Site,
  pub readonly history: History = History.new(),
  pub readonly skipped: List<SkippedLine>,
}
  claim @history.ends_with(@site)

fn Replay.record(edit self, entry: Entry, line: Size) {
  // An entry is either used, or listed as skipped and changes nothing else.
  spec is_skipped = (old @site).conflicts_with(entry.event)
  claim (old @skipped).is_prefix_of(@skipped)
  claim @skipped.size == old @skipped.size + Int(is_skipped)
  claim if is_skipped {
    @skipped.last()?.line == line and identical(@site, old @site) and @history == old @history
  }

  // The history's progress grows only by newly acknowledged bytes, and only in its last row.
  spec gain = if is_skipped { 0 } else { (old @site).gain_from(entry.event) }
  claim every at: Size {
    @history.progress_of_row(at)
      == (old @history).progress_of_row(at) + if at == @history.row_count() - 1 { gain } else { 0 }
  }

  @site.record(entry.event, line) catch changed {
    reason = "batch {changed.batch} had a size of {changed.size} until this line"
    return @skipped.push(SkippedLine { line, reason })
  }

  @history.record(entry, line, @site)
}

// Gathers a log's entries. They can't be replayed as they come, because whether a site was current
// depends on the lowest batch number in the whole log.
pub type Reader {
  line_count: Size = 0,
  entries: List<(Size, Entry)> = [],
  skipped: List<SkippedLine> = [],
  salvaged: List<BatchNumber> = [],  // The batches that skipped lines name.
}

pub fn Reader.new() -> Reader { Reader {} }

pub fn Reader.add_line(edit self, line: [u8]) {
  @line_count += 1
  parsed = log.parse_line(line) catch problem {
    if log.salvage_batch(line) is some(batch) { @salvaged.push(batch) }
    return @skipped.push(SkippedLine { line: @line_count, reason: problem.message })
  }

  if parsed is some(entry) { @entries.push((@line_count, entry)) }
}

pub fn Reader.replay(self, name: Str) -> Replay {
  // The history's rows add up to the site's progress.
  claim range_list(0, result.history.row_count()).sum(at => result.history.progress_of_row(at))
    == result.site.progress

  // A log that names no batch has no first one, and any number will do.
  var replayed = Replay { name, site: Site.new(@lowest_batch() else 0), skipped: @skipped }
  for (line, entry) in @entries { replayed.record(entry, line) }
  replayed.skipped.sort_by(each => each.line)
  proof history.rows_add_up(replayed.history, replayed.site)
  replayed
}

// Skipped lines count too, or damage to a batch's only line would carry the site past that batch.
fn Reader.lowest_batch(self) -> BatchNumber? {
  (@entries.filter_map(((_, entry)) => entry.event.batch()) + @salvaged).min()
}
