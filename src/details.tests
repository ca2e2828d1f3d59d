import ./helpers { date_of, reader_of, replay_of }
import ./model { Model, Offset, Step }

fn explanation(lines: Str) -> List<Text> {
  replayed = replay_of(lines)
  explain(replayed, replayed.covered_batch(1) else panic("the log has batch 1"), Rules {})
}

test "the totals add up, and only unconfirmed batches are listed" {
  replayed = replay_of(
    "ack 1 900/900; send 3 0-1999/5000; ack 3 1500/5000; disconnect; " + "send 3 1500-2499/5000"
  )

  expect describe_batches(replayed, replayed.coverage(), Rules {}, false) == """
    The log covers batches 1 to 3, with 1 disconnect.
    No usable line mentions batch 2.
    Bytes sent: 3,000 (500 resent), and 900 that the log doesn't show. Kept: 2,400. Discarded: 500. Awaiting an answer: 1,000.

    Batch   Size   Kept   Sent  Resent  Discarded  Attempts  Verdict
        3  5,000  1,500  3,000     500        500         2  weak link, slow

    Batch 3 is slow, as on a weak link.
      2 of its 2 attempts got farther than any before.

    """

  expect describe_batches(replayed, replayed.coverage(), Rules {}, true)
    .contains("    1    900    900      0       0          0         0  confirmed\n")
}

test "all of a batch's old version is discarded" {
  replayed = replay_of("send 1 0-9/20; ack 1 6/20; send 1 0-7/8; ack 1 8/8")
  expect describe_totals(replayed.coverage().batches)
    == "Bytes sent: 18 (8 resent). Kept: 8. Discarded: 10.\n"
}

test "a stuck batch says where, and whether the link carried anything else" {
  failures = "ack 2 5/5; send 1 0-49/90; ack 1 40/90; disconnect;"
    + "send 1 40-49/90; disconnect;".repeat(3)
    + "send 1 40-44/90; disconnect;"

  expect explanation(failures) == [
    "Batch 1 is stuck at byte 50, with 40 kept.",
    "Since line 5, 4 attempts have failed without getting any farther.",
    "3 of the last 4 broke off there, and none got past it.",
    "No other batch made progress meanwhile, so a link that's down could look the same.",
  ]

  retry = "send 1 40-49/90; disconnect"
  expect explanation(failures + "ack 2 5/5;" + retry)[3].starts_with("No other batch")
  expect explanation(failures + "ack 3 5/5")[3].starts_with("No other batch")
  expect explanation(failures + "ack 3 5/5;" + retry)[3].starts_with("Other batches made progress")
}

test "a batch's failures outlast another size, at which only old bytes were kept" {
  failure = "send 1 0-49/90; ack 1 40/90; disconnect;"
  lines = explanation(failure.repeat(2) + "send 1 0-4/9; ack 1 5/9;" + failure.repeat(2))
  expect lines[0] == "Batch 1 is stuck at byte 50, with 40 kept."
  expect lines[3].starts_with("No other batch")
}

test "getting farther at another size ends a run of failures" {
  failure = "send 1 0-49/90; disconnect;"
  expect explanation(failure.repeat(2) + "send 1 0-4/9; ack 1 5/9;" + failure.repeat(2)) == [
    "Batch 1 is slow, as on a weak link.",
    "2 of its 5 attempts got farther than any before.",
    "Since then, 2 failed without getting farther.",
    "Its size changed 2 times, last on line 7.",
  ]
}

test "a rebuild isn't a drop, and is mentioned last" {
  expect explanation("ack 1 40/90; ack 1 30/90; ack 1 0/95; ack 1 0/90")[1..] == [
    "The server dropped at least 10 bytes that it had acknowledged.",
    "Its size changed 2 times, last on line 4.",
  ]
}

test "the default tolerance goes by the latest size" {
  stalls = [49, 49, 44, 39].map(last => "send 1 0-{last}/1000; disconnect;").join("")
  expect explanation(stalls + "ack 1 0/999")[0].contains("fails at different places")
  expect explanation(stalls + "ack 1 0/999; ack 1 0/1001")[0].contains("is stuck")
}

test "a repeating batch says where it failed, and what the server dropped" {
  retries = [29, 9, 19].map(last => "ack 1 0/90; send 1 0-{last}/90; disconnect;").join("")
  expect explanation("send 1 0-49/90; ack 1 40/90; disconnect;" + retries) == [
    "Batch 1 is getting nowhere, but fails at different places, as on a weak link.",
    "Since line 5, 3 attempts have failed without getting any farther.",
    "The last 3 broke off at byte 10 to 30, with 0 kept.",
    "The server dropped at least 40 bytes that it had acknowledged.",
  ]
}

test "a repeating batch says how far its open attempt has got" {
  stalls = "send 1 0-79/90; disconnect;" + "send 1 0-19/90; disconnect;".repeat(3)
  expect explanation(stalls + "send 1 0-69/90")[2..] == [
    "The last 3 broke off at byte 20, with 0 kept.",
    "The open attempt is at byte 70, with 0 kept.",
  ]
}

test "one failure isn't enough to go on" {
  expect explanation("send 1 0-9/90; disconnect")
    == ["Batch 1 is unfinished, and it's too early to say why."]
}

test "a lost acknowledgment doesn't make the same place look different" {
  answered = "send 1 0-49/90; ack 1 40/90; disconnect;"
  unanswered = "send 1 0-49/90; disconnect;"
  lines = explanation(answered + each(answered, unanswered) + unanswered.repeat(2))
  expect lines[0] == "Batch 1 is stuck at byte 50, with 40 kept."
}

test "old progress doesn't count against a batch that has since been confirmed at another size" {
  failures = "send 1 0-49/90; disconnect;".repeat(3) + "ack 2 5/5; ack 1 90/90;"
  lines = explanation(failures + "send 1 0-49/91; disconnect;".repeat(3))
  expect lines[0].contains("is stuck") and lines[3].starts_with("No other batch")
}

// Nothing here ends an attempt but going back, so one is nearly always open at the start.
type Exchange = send(Offset, Offset) | ack(Offset)
type Exchanges = List<Exchange> where it.size <= 50  // The log is replayed after each.

fn Exchange.step(self) -> Step {
  match self {
    :send(first, last) => :send(0, first, last)
    :ack(kept) => :ack(0, kept)
  }
}

test "the bytes that await an answer since a date are the whole log's that were sent since" (
  before: List<Exchange>,
  after: Exchanges,
) {
  // Batch 1's line is the start.
  var whole = Model.new(:tiny)
  for exchange in before { whole.step(exchange.step()) }
  earlier = whole.batches.get(0)?.open_attempt()
  whole.step(:date(:monday))
  whole.step(:ack(1, 0))

  var sent = 0
  for exchange in after {
    whole.step(exchange.step())
    if exchange is :send(first, last) { sent += (last - first).abs() + 1 }

    batch = whole.batches[0]
    var awaited = batch.traveling.difference(batch.held)
    if earlier is some(attempt) and batch.open_attempt()?.line == attempt.line {
      awaited = awaited.difference(attempt.bytes)
    }

    replayed = reader_of(whole.lines).replay_since("clinic", date_of("2027-01-04"))
    totals = describe_totals(replayed.coverage().batches)
    (_, awaiting) = totals.cut_text(" Awaiting an answer: ")
    expect totals.starts_with("Bytes sent: {sent.with_commas()} (")
    expect (awaiting else "0.\n") == "{awaited.size}.\n"
  }
}
