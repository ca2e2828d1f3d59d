// How the report writes numbers and batches.
import ./effort { Total }

pub fn number(total: Total) -> Text { "{total}".with_commas() }

pub fn bytes(total: Total) -> Text {
  if total == 1 { "1 byte" } else { "{number(total)} bytes" }
}

// Unlike other counts, these have no commas.
pub fn days(count: Total) -> Text {
  if count == 1 { "1 day" } else { "{count} days" }
}

pub fn batch_or_none(batch: Int?) -> Text {
  if batch is some(known) { "{known}" } else { "none" }
}

pub fn batch_run(first: Int, last: Int) -> Text {
  if first == last { "batch {first}" } else { "batches {first} to {last}" }
}

// What follows a site's status, if any of its lines were skipped.
pub fn skipped_note(line_count: Size) -> Text {
  if line_count == 0 { "" } else { " ({line_count.with_noun("line", "lines")} skipped)" }
}

expect bytes(1) == "1 byte"
expect bytes(i128(1) << 70) == "1,180,591,620,717,411,303,424 bytes"
