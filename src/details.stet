// A site's part of the report: where its bytes went, what's wrong with each unconfirmed batch, and
// its history.
import unicode
import ./effort { Attempt, Effort }
import ./replay { Coverage, CoveredBatch, Replay }
import ./site { Site }
import ./suspicion
import ./verdict { Impasse, Rules }
import ./wording { bytes, number }

pub fn render(replayed: Replay, rules: Rules, lists_all: Bool) -> Text {
  covered = replayed.coverage()
  history = covered.history.render(lists_all)
  describe_batches(replayed, covered, rules, lists_all) + history
}

fn describe_batches(
  replayed: Replay,
  take covered: Coverage,
  rules: Rules,
  lists_all: Bool,
) -> Text {
  state = replayed.site
  newest = state.newest_batch else return "No usable line mentions a batch.\n"
  if covered.first_batch > newest { return "No usable line from there on mentions a batch.\n" }

  var text = "The log covers {wording.batch_run(covered.first_batch, newest)}"
  text += ", with {covered.disconnects.with_noun("disconnect", "disconnects")}.\n"
  for (first, last) in state.missing_batches() {
    text += "No usable line mentions {wording.batch_run(first, last)}.\n"
  }

  text += describe_totals(covered.batches)
  var listed = take covered.batches
  listed.retain(batch => lists_all or not state.is_confirmed(batch.number))
  if listed.is_empty() { return text }

  listed.sort_by_int(batch => batch.number)
  text += "\n" + batch_table(state, listed, rules)
  for batch in listed {
    if state.is_confirmed(batch.number) { continue }
    text += "\n" + explain(replayed, batch, rules).join("\n  ") + "\n"
  }

  text
}

fn describe_totals(batches: [CoveredBatch]) -> Text {
  sent = batches.sum(batch => batch.sent)
  resent = batches.sum(batch => batch.resent)
  unlogged = batches.sum(batch => batch.unlogged)
  kept = batches.sum(batch => i128(batch.kept))
  discarded = batches.sum(batch => batch.discarded)
  awaiting = batches.sum(batch => i128(batch.awaiting))

  var text = "Bytes sent: {number(sent)} ({number(resent)} resent)"
  if unlogged > 0 { text += ", and {number(unlogged)} that the log doesn't show" }
  text += ". Kept: {number(kept)}. Discarded: {number(discarded)}."
  if awaiting > 0 { text += " Awaiting an answer: {number(awaiting)}." }
  text + "\n"
}

fn batch_table(state: Site, batches: [CoveredBatch], rules: Rules) -> Text {
  var rows: List<List<Text>> = [
    ["Batch", "Size", "Kept", "Sent", "Resent", "Discarded", "Attempts", "Verdict"],
  ]

  for batch in batches {
    rows.push([
      "{batch.number}",
      number(batch.size),
      number(batch.kept),
      number(batch.sent),
      number(batch.resent),
      number(batch.discarded),
      number(batch.attempts.size),
      verdict.judge(state.efforts[batch.number], rules).label,
    ])
  }

  unicode.format_table(rows, List.filled(7, unicode.Align.right))
}

// Gives the evidence for a batch's verdict, a sentence to a line.
pub fn explain(replayed: Replay, covered: CoveredBatch, rules: Rules) -> List<Text> {
  effort = replayed.site.efforts[covered.number]
  var lines = explain_verdict(replayed.site, covered.number, effort, rules)
  left_out = effort.attempts.size - covered.attempts.size
  if left_out > 0 and not effort.is_confirmed() and replayed.start is some(start) {
    lines.push(
      "This verdict also counts {left_out.with_noun("attempt", "attempts")} before line {start}."
    )
  }

  if effort.dropped > 0 {
    lines.push("The server dropped at least {bytes(effort.dropped)} that it had acknowledged.")
  }

  if effort.rebuilt_on.last() is some(line) {
    times = effort.rebuilt_on.size.with_noun("time", "times")
    lines.push("Its size changed {times}, last on line {line}.")
  }

  lines
}

fn explain_verdict(state: Site, batch: Size, effort: Effort, rules: Rules) -> List<Text> {
  match verdict.judge(effort, rules) {
    :confirmed => ["Batch {batch} is confirmed."]
    :unfinished => ["Batch {batch} is unfinished, and it's too early to say why."]
    :slow => explain_slow(batch, effort)
    :repeating => explain_repeating(batch, effort, impasse_of(effort, rules))
    :stuck => explain_stuck(state, batch, impasse_of(effort, rules))
  }
}

fn impasse_of(effort: Effort, rules: Rules) -> Impasse {
  verdict.find_impasse(effort, rules) else panic("a stuck or repeating batch is at an impasse")
}

fn explain_slow(batch: Size, effort: Effort) -> List<Text> {
  var lines: List<Text> = [
    "Batch {batch} is slow, as on a weak link.",
    "{effort.advances()} of its {effort.attempts.size} attempts got farther than any before.",
  ]

  stalled = verdict.stalls(effort.attempts).size
  if stalled > 0 {
    lines.push("Since then, {stalled} failed without getting farther.")
  }

  lines
}

fn explain_repeating(batch: Size, effort: Effort, impasse: Impasse) -> List<Text> {
  recent = impasse.recent
  sent = describe_spread(recent.map(attempt => attempt.sent_to))
  kept = describe_spread(recent.map(attempt => attempt.kept))
  var lines: List<Text> = [
    "Batch {batch} is getting nowhere, but fails at different places, as on a weak link.",
    describe_stalls(impasse.stalls),
    "The last {recent.size} broke off at byte {sent}, with {kept} kept.",
  ]

  if effort.attempts.last() is some(last) and last.outcome is :open {
    lines.push("The open attempt is at byte {number(last.sent_to)}, with {number(last.kept)} kept.")
  }

  lines
}

fn explain_stuck(state: Site, batch: Size, impasse: Impasse) -> List<Text> {
  place = impasse.place
  evidence = if suspicion.is_suspected(state, batch, impasse) {
    "Other batches made progress meanwhile, so suspect this batch and not the link."
  } else {
    "No other batch made progress meanwhile, so a link that's down could look the same."
  }

  [
    "Batch {batch} is stuck at byte {number(place.sent_to)}, with {number(place.kept)} kept.",
    describe_stalls(impasse.stalls),
    "{impasse.reached} of the last {impasse.recent.size} broke off there, and none got past it.",
    evidence,
  ]
}

fn describe_stalls(stalls: [Attempt]) -> Text {
  "Since line {stalls[0].line}, {stalls.size} attempts have failed without getting any farther."
}

fn describe_spread(positions: [Size]) -> Text {
  low = positions.min() else panic("a repeating batch has stalls")
  high = positions.max() else panic("a repeating batch has stalls")
  if low == high { number(low) } else { "{number(low)} to {number(high)}" }
}
