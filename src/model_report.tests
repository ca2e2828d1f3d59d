// The report that the model expects from `syncs --all -`, with no blank lines and no alignment.
import ./model { Model, ModelBatch, UsedLine }
import ./model_since { Excerpt }
import ./verdict { Rules, Verdict }

pub fn render(site: Model, rules: Rules) -> List<Text> {
  render_part(site, model_since.everything(site), rules)
}

pub fn render_since(site: Model, found: Excerpt?, since: Str, rules: Rules) -> List<Text> {
  var lines = render_part(site, found else model_since.everything(site), rules)
  lines.insert(3, match found {
    none => "No line is dated {since} or later, so this is the whole log."
    some(part) => "Since {since}, from line {part.start}."
  })

  lines
}

fn render_part(site: Model, part: Excerpt, rules: Rules) -> List<Text> {
  var lines: List<Text> = [
    "Site Current through Newest Backlog Last heard Status",
    overview_row(site, rules),
    "== stdin ==",
  ]

  lines += details(site, part, rules)
  lines + history(site, part.start)
}

fn or_none(batch: Int?) -> Text { batch.map(number => "{number}") else "none" }

fn overview_row(site: Model, rules: Rules) -> Text {
  standing = site.standing()
  current = or_none(standing.current_through(site.first_batch()))
  backlog = standing.backlog(site.first_batch()).with_noun("batch", "batches")
  heard = site.used.last()?.date else "unknown"
  row = "stdin {current} {or_none(standing.newest)} {backlog} {heard} {status(site, rules)}"
  if site.skipped.is_empty() { return row }
  "{row} ({site.skipped.size.with_noun("line", "lines")} skipped)"
}

fn status(site: Model, rules: Rules) -> Text {
  if site.batches.is_empty() { return "no batches in the log" }
  for wanted in [Verdict.stuck, :repeating, :slow, :unfinished] {
    if wanted is :unfinished and gaps(site).first() is some((first, last)) {
      return "{name_run(first, last)}: not in the log"
    }

    found = site.batches.keys().filter(number => site.batches[number].verdict(rules) == wanted)
    if found.min() is some(number) { return "batch {number}: {wanted.label}" }
  }

  "all confirmed"
}

// The first and last of each run of batches that no usable line names.
fn gaps(site: Model) -> List<(Int, Int)> {
  var runs = List<(Int, Int)>()
  newest = site.standing().newest else return runs
  for number in site.first_batch()..newest {
    if site.batches.has(number) { continue }
    if runs.last() is some((_, last)) and last == number - 1 {
      runs[runs.size - 1].1 = number
    } else {
      runs.push((number, number))
    }
  }

  runs
}

fn name_run(first: Int, last: Int) -> Text {
  if first == last { "batch {first}" } else { "batches {first} to {last}" }
}

fn cells(numbers: [Int]) -> Text { numbers.map(number => number.with_commas()).join(" ") }

fn details(site: Model, part: Excerpt, rules: Rules) -> List<Text> {
  newest = site.standing().newest else return ["No usable line mentions a batch."]
  if part.later.batches.is_empty() and gaps(site).is_empty() {
    return ["No usable line from there on mentions a batch."]
  }

  disconnects =
    part.later.used.count(each => each.is_disconnect()).with_noun("disconnect", "disconnects")
  var lines: List<Text> = [
    "The log covers {name_run(part.first_batch(site), newest)}, with {disconnects}.",
  ]
  for (first, last) in gaps(site) {
    lines.push("No usable line mentions {name_run(first, last)}.")
  }

  numbers = part.later.batches.keys().sorted()
  lines.push(totals(part.later.batches.values(), numbers.sum(number => part.resent(site, number))))
  if numbers.is_empty() { return lines }

  lines.push("Batch Size Kept Sent Resent Discarded Attempts Verdict")
  for number in numbers {
    (batch, counted) = (site.batches[number], part.later.batches[number])
    counts = cells([
      batch.size,
      batch.held.size,
      counted.sent,
      part.resent(site, number),
      counted.wasted(),
      part.attempts(site, number).size,
    ])
    lines.push("{number} {counts} {batch.verdict(rules).label}")
  }

  lines + numbers.flat_map(number => explanation(site, part, number, rules))
}

fn totals(batches: [ModelBatch], resent: Int) -> Text {
  sent = batches.sum(batch => batch.sent)
  unlogged = batches.sum(batch => batch.seen.size - (batch.sent - batch.resent))
  awaiting = batches.sum(batch => batch.awaiting())

  var text = "Bytes sent: {sent.with_commas()} ({resent.with_commas()} resent)"
  if unlogged != 0 {
    text += ", and {unlogged.with_commas()} that the log doesn't show"
  }

  text += ". Kept: {batches.sum(batch => batch.held.size).with_commas()}."
  text += " Discarded: {batches.sum(batch => batch.wasted()).with_commas()}."
  if awaiting != 0 { text += " Awaiting an answer: {awaiting.with_commas()}." }
  text
}

fn explanation(site: Model, part: Excerpt, number: Int, rules: Rules) -> List<Text> {
  batch = site.batches[number]
  var lines: List<Text> = match batch.verdict(rules) {
    :confirmed => return []
    :unfinished => ["Batch {number} is unfinished, and it's too early to say why."]
    :slow => explain_slow(number, batch)
    :repeating | :stuck => explain_stalls(site, number, rules)
  }

  left_out = batch.attempts.size - part.attempts(site, number).size
  if left_out > 0 {
    lines.push("This verdict also counts {left_out.with_noun("attempt")} before line {part.start}.")
  }

  if batch.dropped > 0 {
    amount = batch.dropped.with_noun("byte", "bytes")
    lines.push("The server dropped at least {amount} that it had acknowledged.")
  }

  if batch.size_changes > 0 {
    noun = if batch.size_changes == 1 { "time" } else { "times" }
    lines.push(
      "Its size changed {batch.size_changes} {noun}, last on line {batch.last_change_line}."
    )
  }

  lines
}

fn explain_slow(number: Int, batch: ModelBatch) -> List<Text> {
  var lines: List<Text> = [
    "Batch {number} is slow, as on a weak link.",
    "{batch.advanced.size} of its {batch.attempts.size} attempts got farther than any before.",
  ]

  stalled = batch.stalls().size
  if stalled > 0 {
    lines.push("Since then, {stalled} failed without getting farther.")
  }

  lines
}

fn explain_stalls(site: Model, number: Int, rules: Rules) -> List<Text> {
  batch = site.batches[number]
  stalls = batch.stalls()
  recent = stalls.last_items(4 * rules.stuck_after)
  sent = recent.map(stall => stall.sent_to()).sorted()
  kept = recent.map(stall => stall.kept).sorted()
  since =
    "Since line {stalls[0].line}, {stalls.size} attempts have failed without getting any farther."
  if batch.verdict(rules) is :repeating {
    var lines: List<Text> = [
      "Batch {number} is getting nowhere, but fails at different places, as on a weak link.",
      since,
      "The last {recent.size} broke off at byte {spread(sent)}, with {spread(kept)} kept.",
    ]

    if batch.open_attempt() is some(open) {
      lines.push("The open attempt is at byte {open.sent_to()}, with {open.kept} kept.")
    }

    return lines
  }

  (wall, most_kept) = batch.wall(rules)

  [
    "Batch {number} is stuck at byte {wall}, with {most_kept} kept.",
    since,
    "{batch.count_at_wall(rules)} of the last {recent.size} broke off there, and none got past it.",
    if is_suspected(site, number, rules) {
      "Other batches made progress meanwhile, so suspect this batch and not the link."
    } else {
      "No other batch made progress meanwhile, so a link that's down could look the same."
    },
  ]
}

pub fn is_suspected(site: Model, number: Int, rules: Rules) -> Bool {
  batch = site.batches[number]
  recent = batch.stalls().last_items(4 * rules.stuck_after)
  last = recent[recent.size - 1]
  has_other_progress(site, number, recent[0].line, last.line) or any at, first in batch.attempts {
    batch.fails_at_wall_from(at, rules) and has_other_progress(site, number, first.line, last.line)
  }
}

fn has_other_progress(site: Model, number: Int, first_line: Int, last_line: Int) -> Bool {
  meanwhile = site.used.filter(each => first_line <= each.line <= last_line)
  any at in 1..meanwhile.size {
    meanwhile[at].batch != number
      and meanwhile[at].after.progress > meanwhile[at - 1].after.progress
  }
}

fn spread(sorted: [Int]) -> Text {
  (low, high) = (sorted[0], sorted[sorted.size - 1])
  if low == high { "{low}" } else { "{low} to {high}" }
}

// The first and last of the used lines in each row of the history, by position.
fn periods(used: [UsedLine], first_line: Int) -> List<(Int, Int)> {
  var found = List<(Int, Int)>(), start = 0
  for at, each in used {
    if each.line < first_line {
      start = at + 1
      continue
    }

    ends_connection = each.date is none and each.is_disconnect()
    if at + 1 == used.size or used[at + 1].date != each.date or ends_connection {
      found.push((start, at))
      start = at + 1
    }
  }

  found
}

fn history(site: Model, start: Int) -> List<Text> {
  if site.used.all(each => each.line < start) { return [] }

  var lines: List<Text> = [
    "Backlog history",
    "When Current through Progress Resent Disconnects Bytes left Backlog",
  ]
  for (from, to) in periods(site.used, start) {
    (first, last) = (site.used[from], site.used[to])
    before = site.used.get(from - 1)?.after
    span = if from == to { "line {last.line}" } else { "lines {first.line}-{last.line}" }
    backlog = last.after.backlog(site.first_batch())
    counts = cells([
      last.after.progress - (before?.progress else 0),
      last.after.resent - (before?.resent else 0),
      site.used[from..to + 1].count(each => each.is_disconnect()),
      last.after.bytes_left,
      backlog,
    ])

    current = or_none(last.after.current_through(site.first_batch()))
    row = "{last.date else span} {current} {counts} {"#".repeat(backlog)}"
    lines.push(row.trim())
  }

  lines
}
