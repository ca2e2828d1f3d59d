import ./helpers { DrawnRules, reader_of }
import ./model { Bulk, Model, Step }
import ./verdict { Rules }

fn compare(expected: Model, rules: Rules) {
  replayed = reader_of(expected.lines).replay("clinic")
  expect replayed.skipped.map(each => Int(each.line)) == expected.skipped

  state = replayed.site
  standing = expected.standing()
  expect state.current_through() == standing.current_through(expected.first_batch())
  expect state.backlog().batches == standing.backlog(expected.first_batch())
  expect state.backlog().bytes == standing.bytes_left
  expect state.progress == standing.progress and state.resent == standing.resent

  expect state.efforts.size == expected.batches.size
  for number, batch in expected.batches {
    effort = state.efforts[number]
    expect effort.kept == batch.held.size and effort.attempts.size == batch.attempts.size
    expect effort.sent() == batch.sent and effort.resent() == batch.resent
    expect effort.awaiting() == batch.awaiting()
    expect effort.discarded() == batch.wasted() and batch.discarded >= 0
    for at, attempt in effort.attempts { expect attempt.outcome.is_failure == batch.has_failed(at) }
    expect verdict.judge(effort, rules) == batch.verdict(rules)
  }
}

test "a replay agrees with the model after every step" (
  steps: List<Step>,
  bulk: Bulk,
  drawn: DrawnRules,
) {
  var expected = Model.new(bulk)
  for step in steps {
    expected.step(step)
    compare(expected, drawn.rules())
  }
}

// With just one batch, it's often confirmed, resent, dropped and rebuilt in the same log.
table OneBatchStep | step: Step {
  send             | :send(0, 0, 3)
  confirm          | :confirm(0)
  drop             | :ack(0, 0)
  drop_one         | :ack(0, 3)
  disconnect       | :disconnect
  shrink           | :resize(0, :tiny)
  grow             | :resize(0, :medium)
}

test "a batch that's confirmed and dropped agrees with the model after every step" (
  steps: List<OneBatchStep>,
) {
  var expected = Model.new(:tiny)
  for each in steps {
    expected.step(each.step)
    compare(expected, Rules { stuck_after: 2 })
  }
}

test "a site isn't current through a batch that turns out to have another size" {
  contradiction = each("ack 7 300/1000", "send 7 100-499/1000")
  replayed = reader_of(["ack 6 5/5", "ack 7 100/100", contradiction, "ack 8 5/5"]).replay("clinic")
  expect replayed.site.current_through() == 6
  expect replayed.site.progress == 110 and replayed.skipped.size == 1
}
