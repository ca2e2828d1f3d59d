fn Effort.send_bytes(edit self, start: Size, end: Size) { _ = @send(Span { start, end }, 1) }

fn Effort.outcomes(self) -> List<Outcome> { @attempts.map(attempt => attempt.outcome) }

test "a resumed upload is one effort" {
  var effort = Effort.new(100)
  effort.send_bytes(0, 60)
  expect effort.acknowledge(40) == 40
  expect (effort.awaiting(), effort.discarded()) == (20, 0)
  effort.disconnect()
  expect (effort.awaiting(), effort.discarded()) == (0, 20)

  effort.send_bytes(40, 100)
  expect not effort.is_confirmed()
  expect effort.acknowledge(100) == 60
  expect effort.is_confirmed()
  expect effort.outcomes() == [:disconnected, :confirmed]
  expect (effort.sent(), effort.resent(), effort.discarded()) == (120, 20, 20)
}

test "winning back what the server dropped isn't progress" {
  var effort = Effort.new(100)
  effort.send_bytes(0, 60)
  _ = effort.acknowledge(60)
  effort.disconnect()
  expect effort.acknowledge(0) == 0
  expect (effort.kept, effort.dropped, effort.discarded()) == (0, 60, 60)

  effort.send_bytes(0, 60)
  expect effort.acknowledge(60) == 0
  expect (effort.kept, effort.progress, effort.resent()) == (60, 60, 60)
  expect not effort.attempts[1].got_farther
}

test "an acknowledgment after a disconnect counts for the attempt that sent the bytes" {
  var effort = Effort.new(100)
  for _ in 0..2 {
    effort.send_bytes(0, 100)
    effort.disconnect()
  }

  expect not effort.attempts[1].got_farther
  _ = effort.acknowledge(30)
  expect effort.attempts[1].got_farther and effort.attempts[1].kept == 30
  _ = effort.acknowledge(100)
  expect effort.outcomes() == [:disconnected, :confirmed]
}

test "going back starts a new attempt, but sending out of order doesn't" {
  var effort = Effort.new(100)
  effort.send_bytes(50, 100)
  effort.send_bytes(0, 50)
  expect effort.outcomes() == [:open] and effort.resent() == 0
  effort.send_bytes(40, 60)
  expect effort.outcomes() == [:restarted, :open] and effort.resent() == 20
}

test "bytes that the server had before the log began count as sent before" {
  var effort = Effort.new(100)
  _ = effort.acknowledge(70)
  effort.send_bytes(0, 70)
  expect (effort.unlogged, effort.resent(), effort.discarded()) == (70, 70, 70)
  expect not effort.attempts[0].got_farther
}

test "a duplicate on its way awaits an answer once the server has dropped its own copy" {
  var effort = Effort.new(100)
  _ = effort.acknowledge(60)
  effort.send_bytes(0, 10)
  expect (effort.awaiting(), effort.discarded()) == (0, 10)
  _ = effort.acknowledge(0)
  expect (effort.awaiting(), effort.discarded()) == (10, 60)
}

test "an acknowledgment doesn't answer for bytes that are sent after it" {
  var effort = Effort.new(100)
  effort.send_bytes(40, 60)
  _ = effort.acknowledge(60)
  _ = effort.acknowledge(0)
  effort.send_bytes(0, 20)
  expect (effort.awaiting(), effort.discarded()) == (20, 60)
}

test "resending a confirmed batch doesn't fail, but the server can take a confirmation back" {
  var effort = Effort.new(100)
  _ = effort.acknowledge(100)
  effort.send_bytes(0, 10)
  effort.disconnect()
  expect effort.is_confirmed() and effort.failures() == 0
  _ = effort.acknowledge(0)
  expect not effort.is_confirmed()
}

test "an attempt that only resent a confirmed batch stays needless" {
  var effort = Effort.new(100)
  for _ in 0..2 {
    effort.send_bytes(0, 100)
    _ = effort.acknowledge(100)
  }

  expect effort.outcomes() == [:confirmed, :needless]
  for kept in [0, 100, 0] {
    _ = effort.acknowledge(kept)
    expect effort.outcomes() == [:dropped, :needless]
  }
}

test "a batch has been sent whole as soon as its last byte is, and a rebuild doesn't undo that" {
  var effort = Effort.new(100)
  effort.send_bytes(0, 99)
  expect not effort.was_sent_whole()
  effort.send_bytes(99, 100)
  expect effort.was_sent_whole()
  effort.rebuild(200, 1)
  expect effort.was_sent_whole()
}
