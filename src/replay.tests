// Compares a replay with a slow model that follows every copy of every byte. The model follows
// the definitions in README.md, and calls none of the program's code.
import ./verdict { Rules, Verdict }

const batch_size = 4
const batch_count = 4

type Number = Int where 0 <= it < batch_count
type Offset = Int where 0 <= it < batch_size
type Kept = Int where 0 <= it <= batch_size
type Times = Int where 1 <= it <= 4

// `retry` sends a range and disconnects several times over, so that batches often get stuck.
type Step =
  | send(Number, Offset, Offset)
  | retry(Number, Offset, Offset, Times)
  | ack(Number, Kept)
  | confirm(Number)
  | disconnect

data ModelAttempt { bytes: Set<Int>, kept: Int, is_open: Bool = true }

data ModelBatch {
  is_mentioned: Bool = false,
  acks: List<Int> = [],
  seen: Set<Int> = Set(),
  sent: Int = 0,
  resent: Int = 0,
  held: Set<Int> = Set(),       // The bytes that the server has a copy of.
  traveling: Set<Int> = Set(),  // The bytes of which a copy awaits an answer.
  discarded: Int = 0,
  attempts: List<ModelAttempt> = [],
  advanced: Set<Int> = Set(),  // The attempts that got farther, by position.
  succeeded: Set<Int> = Set(),
}

fn ModelBatch.is_confirmed(self) -> Bool { @held.size == batch_size }

fn ModelBatch.is_sending(self) -> Bool { @attempts.last() is some(last) and last.is_open }

fn ModelBatch.stop(edit self) {
  if not @is_sending() { return }
  @attempts[@attempts.size - 1].is_open = false
  if @is_confirmed() { @succeeded.add(@attempts.size - 1) }
  @discarded += @traveling.size
  @traveling = Set()
}

fn ModelBatch.send(edit self, first: Int, last: Int) {
  @is_mentioned = true
  if @is_sending() and @attempts[@attempts.size - 1].bytes.any(byte => first <= byte <= last) {
    @stop()
  }

  if not @is_sending() {
    @attempts.push(ModelAttempt { bytes: Set(), kept: min(@held.size, first) })
  }

  latest = @attempts.size - 1
  for byte in first..=last {
    @sent += 1
    if @seen.has(byte) { @resent += 1 } else { @advanced.add(latest) }
    @seen.add(byte)
    @attempts[latest].bytes.add(byte)
    @traveling.add(byte)
  }
}

fn ModelBatch.acknowledge(edit self, kept: Int) {
  @is_mentioned = true
  for byte in 0..batch_size {
    if byte >= kept {
      if @held.swap_remove(byte) { @discarded += 1 }
      continue
    }

    // With no copy on its way, the server had one that was given up on, or one that wasn't logged.
    has_arrived = @traveling.swap_remove(byte)
    if not has_arrived and not @held.has(byte) and @seen.has(byte) { @discarded -= 1 }
    if has_arrived and @held.has(byte) { @discarded += 1 }

    @held.add(byte)
    @seen.add(byte)
  }

  if not @attempts.is_empty() {
    latest = @attempts.size - 1
    @attempts[latest].kept = max(@attempts[latest].kept, kept)
    if kept > 0 and @acks.all(earlier => earlier < kept) { @advanced.add(latest) }
    if @is_confirmed() { @succeeded.add(latest) }
  }

  @acks.push(kept)
  if @is_confirmed() { @stop() }
}

fn ModelBatch.verdict(self, stuck_after: Int) -> Verdict {
  if @is_confirmed() { return :confirmed }

  var places = List<(Int, Int)>(), has_failed = false
  for at, attempt in @attempts {
    is_failure = not attempt.is_open and not @succeeded.has(at)
    if is_failure { has_failed = true }
    if @advanced.has(at) or @succeeded.has(at) {
      places.clear()
    } else if is_failure {
      places.push((attempt.bytes.keys().max() else panic("an attempt sends"), attempt.kept))
    }
  }

  recent = places.last_items(4 * stuck_after)
  is_stuck = recent.any(
    place => recent.count(other => other == place) >= stuck_after
      and recent.all(other => other.0 <= place.0 and other.1 <= place.1)
  )

  if is_stuck { return :stuck }
  if places.size >= stuck_after { return :repeating }
  if has_failed and @advanced.size >= 2 { :slow } else { :unfinished }
}

data Model { batches: List<ModelBatch>, lines: List<Text> = [] }

fn Model.step(edit self, step: Step) {
  match step {
    :send(batch, a, b) => {
      @lines.push("send {batch} {min(a, b)}-{max(a, b)}/{batch_size}")
      @batches[batch].send(min(a, b), max(a, b))
    }
    :retry(batch, a, b, times) => for _ in 0..times {
      @step(:send(batch, a, b))
      @step(:disconnect)
    }
    :ack(batch, kept) => {
      @lines.push("ack {batch} {kept}/{batch_size}")
      @batches[batch].acknowledge(kept)
    }
    :confirm(batch) => @step(:ack(batch, batch_size))
    :disconnect => {
      @lines.push("disconnect")
      for edit batch in @batches { batch.stop() }
    }
  }
}

fn Model.check(self, stuck_after: Int) {
  var reader = Reader.new()
  for line in @lines { reader.add_line(line) }
  state = reader.replay("clinic").site
  first = @batches.find_where(batch => batch.is_mentioned) else return
  last = @batches.find_last_where(batch => batch.is_mentioned) else return

  confirmed_run =
    @batches[first..].find_where(batch => not batch.is_confirmed()) else (batch_count - first)
  expect state.current_through()
    == if confirmed_run == 0 { none } else { first + confirmed_run - 1 }
  expect state.backlog().batches
    == @batches[first..last + 1].count(batch => not batch.is_confirmed())
  expect state.backlog().bytes
    == @batches.sum(batch => if batch.is_mentioned { batch_size - batch.held.size } else { 0 })
  expect state.progress == @batches.sum(batch => batch.acks.max() else 0)
  expect state.resent == @batches.sum(batch => batch.resent)

  for number, batch in @batches {
    expect state.efforts.has(number) == batch.is_mentioned
    effort = state.efforts.get(number) else continue
    expect effort.kept == batch.held.size and effort.attempts.size == batch.attempts.size
    expect effort.sent() == batch.sent and effort.resent() == batch.resent

    // A copy on its way is a duplicate only for as long as the server has another.
    duplicates = batch.traveling.intersection(batch.held).size
    expect effort.awaiting() == batch.traveling.size - duplicates
    expect effort.discarded() == batch.discarded + duplicates and batch.discarded >= 0
    expect verdict.judge(effort, Rules { stuck_after }) == batch.verdict(stuck_after)
  }
}

test "a replay agrees with the model after every step" (steps: List<Step>, is_strict: Bool) {
  var model = Model { batches: List.filled(batch_count, ModelBatch {}) }
  for step in steps {
    model.step(step)
    model.check(if is_strict { 2 } else { 3 })
  }
}
