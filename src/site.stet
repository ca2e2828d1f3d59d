// Replays one site's log, and works out how current the site is.
import ./confirmations { Confirmations }
import ./effort { Effort, Total, total_resent }
import ./log { Ack, BatchNumber, Event, Send }

// A line gave a batch another size, without starting it again from its first byte.
pub data SizeChanged { batch: BatchNumber, size: Size }

// What a site still has to upload. A batch that the log skips has no known size, so it adds no
// bytes.
pub data Backlog { batches: Int, bytes: Total }

// A line on which a batch made progress.
data Gain { line: Size, batch: BatchNumber }

pub type Site {
  pub readonly newest_batch: BatchNumber? = none,
  pub readonly efforts: Map<BatchNumber, Effort> = Map(),
  pub readonly progress: Total = 0,
  pub readonly resent: Total = 0,
  pub readonly disconnects: Int = 0,
  gains: List<Gain> = [],
  confirmed: Confirmations,
  bytes_left: Total = 0,
  on_connection: Set<BatchNumber> = Set(),  // The batches that were sent since the last disconnect.
}
  claim every batch: Int {
    @confirmed.batches.has(batch) == is_kept_whole(@efforts, batch)
  }
  claim @bytes_left == @efforts.values().sum(effort => effort.size - effort.kept)
  // A site's totals are those of its efforts.
  claim @progress == @efforts.values().sum(effort => effort.progress)
  claim @resent == @efforts.values().sum(effort => total_resent(effort.attempts))
  // The newest batch is the highest that has an effort.
  claim every batch, _ in @efforts {
    @newest_batch is some(newest) and @confirmed.first_batch <= batch <= newest
  }
  claim if @newest_batch is some(newest) { @efforts.has(newest) }
  // A disconnect will reach every open attempt.
  claim every batch, effort in @efforts {
    if effort.has_open_attempt() { @on_connection.has(batch) }
  }

// The server's latest word on this batch is that it has all of it.
pub spec fn is_kept_whole(efforts: Map<BatchNumber, Effort>, batch: Int) -> Bool {
  BatchNumber.of(batch) is some(number)
    and efforts.get(number) is some(effort)
    and effort.kept == effort.size
}

// `first_batch` is the lowest number in the log. Nothing is known of the batches before it.
pub fn Site.new(first_batch: BatchNumber) -> Site {
  Site { confirmed: Confirmations.new(first_batch) }
}

pub fn Site.first_batch(self) -> BatchNumber { @confirmed.first_batch }

pub fn Site.is_confirmed(self, batch: Int) -> Bool { @confirmed.batches.has(batch) }

// The lowest batch that isn't confirmed, which may be one past the newest.
pub fn Site.first_gap(self) -> Int { @confirmed.first_gap() }

// The last batch with no unconfirmed batch before it, or none if even the first is unconfirmed.
pub fn Site.current_through(self) -> Int? {
  spec last = result else (@first_batch() - 1)
  claim every batch in @first_batch()..=last { is_kept_whole(@efforts, batch) }
  claim not is_kept_whole(@efforts, last + 1)
  claim if result is some(batch) { batch >= @first_batch() }

  gap = @confirmed.first_gap()
  if gap == @first_batch() { none } else { gap - 1 }
}

pub fn Site.backlog(self) -> Backlog {
  claim result.bytes == @efforts.values().sum(effort => effort.size - effort.kept)

  covered = if @newest_batch is some(newest) { newest - @first_batch() + 1 } else { 0 }
  Backlog { batches: covered - @confirmed.batches.size, bytes: @bytes_left }
}

pub spec fn Site.has_in_backlog(self, batch: Int) -> Bool {
  @newest_batch is some(newest)
    and @first_batch() <= batch <= newest
    and not is_kept_whole(@efforts, batch)
}

// The backlog's lowest batch, or none if there's no backlog.
pub fn Site.waiting_on(self) -> Int? {
  claim if result is some(lowest) { @has_in_backlog(lowest) }
  claim every batch: Int {
    if @has_in_backlog(batch) { result is some(lowest) and lowest <= batch }
  }

  gap = @confirmed.first_gap()
  if gap <= try @newest_batch { gap } else { none }
}

// The runs of numbers below the newest that no usable line mentions, as their first and last.
pub fn Site.missing_batches(self) -> List<(Int, Int)> {
  claim if result.is_empty() {
    every batch: BatchNumber {
      if @has_in_backlog(batch) { @efforts.has(batch) }
    }
  }

  var runs = List<(Int, Int)>(), expected: Int = @first_batch()
  logged = @efforts.keys().sorted()
  for at, batch in logged {
    invariant every each in logged[..at] { each < expected }
    invariant every each: BatchNumber {
      if runs.is_empty() and @first_batch() <= each < expected { @efforts.has(each) }
    }

    if batch > expected { runs.push((expected, batch - 1)) }
    expected = batch + 1
  }

  runs
}

pub fn Site.has_other_progress(self, batch: BatchNumber, after: Size, before: Size) -> Bool {
  later = @gains[@gains.partition_point(gain => gain.line <= after)..]
  later.first_where(gain => gain.batch != batch) is some(next) and next.line < before
}

pub fn Site.last_progress_line(self, batch: Int) -> Size? {
  @gains.last_where(gain => gain.batch == batch)?.line
}

// The event gives a batch that has bytes another size, without starting it again from the first.
pub spec fn Site.conflicts_with(self, event: Event) -> Bool {
  match event {
    :send(send) => @has_other_size(send.batch, send.size) and send.span.start > 0
    :ack(ack) => @has_other_size(ack.batch, ack.size) and (ack.kept > 0 or ack.size == 0)
    :disconnect => false
  }
}

spec fn Site.has_other_size(self, batch: BatchNumber, size: Size) -> Bool {
  @efforts.get(batch) is some(effort) and effort.size != size and effort.size > 0
}

// The most that the server has ever acknowledged of a batch, at any size.
pub spec fn Site.high_mark(self, batch: BatchNumber) -> Int { @efforts.get(batch)?.progress else 0 }

// How far an event takes a batch beyond that.
pub spec fn Site.gain_from(self, event: Event) -> Int {
  :ack(ack) = event else return 0
  max(ack.kept - @high_mark(ack.batch), 0)
}

spec fn are_cut_off(efforts: Map<BatchNumber, Effort>, earlier: Map<BatchNumber, Effort>) -> Bool {
  every batch: BatchNumber {
    if earlier.get(batch) is some(was) {
      efforts.get(batch) is some(now) and now.is_cut_off(was)
    } else {
      not efforts.has(batch)
    }
  }
}

// These three are only for the claims on `record`, which can't call a method that edits.
fn Site.effort_with_size(self, batch: BatchNumber, size: Size, line: Size) -> Effort {
  var effort = @efforts.get(batch) else Effort.new(size)
  if effort.size != size { effort.rebuild(size, line) }
  effort
}

fn Site.effort_after_send(self, send: Send, line: Size) -> Effort {
  var effort = @effort_with_size(send.batch, send.size, line)
  _ = effort.send(send.span, line)
  effort
}

fn Site.effort_after_ack(self, ack: Ack, line: Size) -> Effort {
  var effort = @effort_with_size(ack.batch, ack.size, line)
  _ = effort.acknowledge(ack.kept)
  effort
}

pub fn Site.record(edit self, event: Event, line: Size) {
  proved require if event.batch() is some(batch) { batch >= @first_batch() }

  claim fails == (old self).conflicts_with(event)
  claim if fails { identical(self, old self) }
  claim @first_batch() == (old self).first_batch()
  claim ((old @newest_batch) else -1) <= (@newest_batch else -1)

  // A send or an acknowledgment reaches its own batch, and changes no other.
  claim if succeeds and event is :send(send) {
    @efforts.get(send.batch) == (old self).effort_after_send(send, line)
  }

  claim if succeeds and event is :ack(ack) {
    @efforts.get(ack.batch) == (old self).effort_after_ack(ack, line)
  }

  claim if event.batch() is some(batch) {
    every other: BatchNumber {
      other == batch or @efforts.get(other) == (old @efforts).get(other)
    }
  }

  // A disconnect ends every open attempt.
  claim if event is :disconnect { are_cut_off(@efforts, old @efforts) }

  // Only an acknowledgment is progress, and only for bytes that no earlier one covered.
  claim if succeeds { @progress == old @progress + (old self).gain_from(event) }

  // What was acknowledged is never forgotten, even if the batch's size changes.
  claim if succeeds {
    every batch: BatchNumber {
      gain = if event.batch() == batch { (old self).gain_from(event) } else { 0 }
      @high_mark(batch) == (old self).high_mark(batch) + gain
    }
  }

  // Only the server can confirm a batch, and any lower acknowledgment takes that back.
  claim if succeeds {
    every batch: Int {
      if event is :ack(ack) and ack.batch == batch {
        is_kept_whole(@efforts, batch) == (ack.kept == ack.size)
      } else if is_kept_whole(@efforts, batch) {
        is_kept_whole(old @efforts, batch)
      }
    }
  }

  match event {
    :send(send) => @send(send, line)
    :ack(ack) => @acknowledge(ack, line)
    :disconnect => @disconnect()
  }
}

// Counts none of a batch as kept, until the server acknowledges it again.
pub fn Site.withdraw(edit self, batch: BatchNumber) {
  require batch >= @first_batch() and @efforts.get(batch) is some(known) and known.size > 0

  claim not is_kept_whole(@efforts, batch)
  claim every each: BatchNumber { @high_mark(each) == (old self).high_mark(each) }
  claim @progress == old @progress and @first_batch() == (old self).first_batch()
  claim every other: BatchNumber {
    other == batch or @efforts.get(other) == (old @efforts).get(other)
  }

  @bytes_left += @efforts[batch].kept
  @efforts[batch].abandon()
  @confirmed.mark(batch, false)
}

fn Site.send(edit self, send: Send, line: Size) {
  @ensure_effort(send.batch, send.size, line, is_at_start: send.span.start == 0)
  @resent += @efforts[send.batch].send(send.span, line)
  @on_connection.add(send.batch)
}

fn Site.acknowledge(edit self, ack: Ack, line: Size) {
  @ensure_effort(ack.batch, ack.size, line, is_at_start: ack.kept == 0 and ack.size > 0)

  edit effort = @efforts[ack.batch]
  @bytes_left += effort.kept - ack.kept
  gained = effort.acknowledge(ack.kept)
  @progress += gained
  if gained > 0 { @gains.push(Gain { line, batch: ack.batch }) }
  @confirmed.mark(ack.batch, effort.is_confirmed())
}

fn Site.disconnect(edit self) {
  claim are_cut_off(@efforts, old @efforts)

  for batch in @on_connection {
    invariant every number: BatchNumber {
      if (old @efforts).get(number) is some(was) {
        @efforts.get(number) is some(now)
          and if @on_connection.has(number) and not _rest.has(number) {
            now.is_cut_off(was)
          } else {
            identical(now, was)
          }
      } else {
        not @efforts.has(number)
      }
    }

    @efforts[batch].disconnect()
  }

  @on_connection = Set()
  @disconnects += 1
}

// Begins an effort if the batch is new, and rebuilds the batch if it has another size. A changed
// size anywhere but at the batch's start is more likely a damaged line, which mustn't confirm it.
// An empty batch is the exception, since there's no other way for it to stop being confirmed.
fn Site.ensure_effort(edit self, batch: BatchNumber, size: Size, line: Size, is_at_start: Bool) {
  require batch >= @first_batch()

  if @efforts.get(batch) is some(earlier) {
    if earlier.size == size { return }
    if not is_at_start and earlier.size > 0 { fail SizeChanged { batch, size: earlier.size } }
    @bytes_left -= earlier.size - earlier.kept
    @efforts[batch].rebuild(size, line)
  } else {
    @efforts[batch] = Effort.new(size)
  }

  @bytes_left += size
  @newest_batch = max(@newest_batch else batch, batch)
  @confirmed.mark(batch, @efforts[batch].is_confirmed())
}
