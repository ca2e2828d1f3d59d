import ./helpers { replay_of }
import ./model { Bulk, Kept, Model, Offset, Within }
import ./model_report

fn is_stuck_batch_suspected(state: Site, batch: BatchNumber, rules: Rules) -> Bool {
  impasse = verdict.find_impasse(state.efforts[batch], rules) else panic("the batch is stuck")
  is_suspected(state, batch, impasse)
}

type Retries = Int where 1 <= it <= 40
type StuckAfter = Int where 2 <= it <= 5

test "a suspected batch that always fails at the very same place stays suspected" (
  before: Retries,
  after: Retries,
  kept: Kept?,
  stuck_after: StuckAfter,
  within: Within?,
) {
  rules = Rules { stuck_after, within }
  answer = kept.map(count => "ack 1 {count}/90;") else ""
  failure = "send 1 0-49/90; {answer} disconnect;"
  var lines = failure.repeat(1 + before) + "ack 2 5/5;"
  for _ in 0..after {
    lines += failure
    state = replay_of(lines).site
    if verdict.judge(state.efforts[1], rules) is :stuck {
      expect is_stuck_batch_suspected(state, 1, rules)
    }
  }
}

// Other generated logs seldom have more failures in a row than are compared, so these end with that
// many. Each earlier attempt has a stop, perhaps an answer, and perhaps progress on another batch.
test "a batch that has failed for a long time is suspected just when the model says" (
  earlier: List<(Offset, Kept?, Bool)>,
  stop: Offset,
  bulk: Bulk,
  within: Within?,
) {
  if bulk is :empty { return }

  rules = Rules { stuck_after: 2, within }
  var expected = Model.new(bulk), other_steps = 0
  for (last, kept, has_other_progress) in earlier.first_items(12) {
    expected.step(:send(0, 0, last))
    if kept is some(amount) { expected.step(:ack(0, amount)) }
    expected.step(:disconnect)
    if has_other_progress {
      expected.step(:ack(1 + other_steps / 4, 1 + other_steps % 4))
      other_steps += 1
    }
  }

  for _ in 0..10 {
    expected.step(:retry(0, 0, stop, 1))
    if expected.batches[0].verdict(rules) is not :stuck { continue }
    expect is_stuck_batch_suspected(replay_of(expected.lines.join(";")).site, 0, rules)
      == model_report.is_suspected(expected, 0, rules)
  }
}
