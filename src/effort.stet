// Joins all the attempts to upload one batch into an effort, and accounts for their bytes. A byte
// is known by its position, even if the batch is rebuilt with another size.
import ./byte_set { ByteSet }
import ./log { Span }

// A sum of bytes over many sends or batches, which may not fit in an Int.
pub type Total = i128

// A `needless` attempt only resent a batch that was already confirmed. That's a waste, but it can't
// fail, and the report doesn't tell it from one that confirmed the batch.
pub table Outcome | is_failure: Bool | description: Str {
  open            | false            | "still open"
  confirmed       | false            | "confirmed"
  needless        | false            | "confirmed"
  disconnected    | true             | "disconnected"
  restarted       | true             | "went back"
  dropped         | true             | "dropped"
}

// One run of sends, in which no byte is sent twice.
pub data Attempt {
  line: Size,  // The line of the log that has its first send.
  sent_from: Size,
  sent_to: Size,
  kept: Size,  // How far the server's copy reached, going by what it said before the next attempt.
  sent: Total = 0,
  resent: Total = 0,
  // The server kept more than it ever had, or it sent a new byte before the batch was sent whole.
  got_farther: Bool = false,
  outcome: Outcome = :open,
}

// The attempt once it has been cut off. That's a failure, unless the server has the whole batch.
pub spec fn Attempt.ended_by(self, failure: Outcome, effort: Effort) -> Attempt {
  if @outcome is not :open { return self }
  Attempt { ..self, outcome: if effort.kept == effort.size { :needless } else { failure } }
}

pub type Effort {
  pub readonly size: Size,           // The latest, so earlier attempts may have gone beyond it.
  pub readonly kept: Size = 0,       // What the server last said that it has.
  pub readonly progress: Size = 0,   // The most that the server has ever said that it has.
  pub readonly dropped: Total = 0,   // Bytes that the server acknowledged, and later didn't have.
  pub readonly unlogged: Total = 0,  // Bytes that the server acknowledged with no send in the log.
  // The lines on which its size changed.
  pub readonly rebuilt_on: List<Size> = [],
  pub readonly attempts: List<Attempt> = [],
  pub readonly ever_sent: ByteSet = ByteSet.new(),
  // It was sent whole at an earlier size. `was_sent_whole` counts the latest size too.
  pub readonly was_whole_earlier: Bool = false,
  in_flight: ByteSet = ByteSet.new(),   // What the open attempt has sent, if there is one.
  unanswered: ByteSet = ByteSet.new(),  // The part of that which no later acknowledgment covered.
  answered: Size = 0,                   // How many attempts had begun by the latest acknowledgment.
  confirmed_by: Size? = none,           // Which attempt last confirmed it, if one did.
}
  claim @kept <= @progress and @kept <= @size
  claim @answered <= @attempts.size
  claim if @confirmed_by is some(at) {
    at < @answered and @attempts[at].outcome is :confirmed | :dropped
  }
  claim if @attempts.last()?.outcome == Outcome.confirmed { @confirmed_by == @attempts.size - 1 }
  // The latest attempt never has less kept than the server's last word.
  claim if @attempts.last() is some(last) { last.kept >= @kept }
  // Only the latest attempt can be open, and only an open one has bytes on their way.
  claim every at in 0..@attempts.size - 1 { @attempts[at].outcome is not :open }
  claim every byte: Int {
    if @in_flight.has(byte) { @attempts.last() is some(last) and last.outcome is :open }
  }
  claim every byte: Int {
    if @unanswered.has(byte) { @in_flight.has(byte) }
  }
  claim every byte: Int {
    if @in_flight.has(byte) { byte < @size }
  }
  // Whatever is kept or on its way has been sent, and each byte was new just once.
  claim every byte: Int {
    if 0 <= byte < @progress or @in_flight.has(byte) { @ever_sent.has(byte) }
  }
  claim total_resent(@attempts) >= 0
  claim total_sent(@attempts) + @unlogged == total_resent(@attempts) + @ever_sent.member_count()

pub spec fn total_sent(attempts: [Attempt]) -> Int { attempts.sum(attempt => attempt.sent) }

pub spec fn total_resent(attempts: [Attempt]) -> Int { attempts.sum(attempt => attempt.resent) }

pub fn Effort.new(size: Size) -> Effort { Effort { size } }

pub fn Effort.is_confirmed(self) -> Bool { @kept == @size }

// At some size that wasn't 0, every one of its bytes had been sent or acknowledged.
fn Effort.was_sent_whole(self) -> Bool {
  claim result
    == (@was_whole_earlier or (@size > 0 and every byte in 0..@size { @ever_sent.has(byte) }))

  @was_whole_earlier or (@size > 0 and @ever_sent.has_all_below(@size))
}

// Records a send, and returns how many of its bytes had been sent before.
pub fn Effort.send(edit self, span: Span, line: Size) -> Size {
  require span.end <= @size

  // Sending is never progress, and confirms and answers nothing.
  claim @progress == old @progress and @kept == old @kept and @size == old @size
  claim @answered == old @answered and @confirmed_by == old @confirmed_by
  claim @was_whole_earlier == old @was_whole_earlier
  claim result == (old @ever_sent).members_between(span.start, span.end)
  claim every byte: Int {
    @ever_sent.has(byte) == ((old @ever_sent).has(byte) or span.start <= byte < span.end)
  }

  // Each of its bytes counts as sent, and awaits an answer.
  claim total_sent(@attempts) == total_sent(old @attempts) + span.end - span.start
  claim total_resent(@attempts) == total_resent(old @attempts) + result
  claim every byte: Int {
    @unanswered.has(byte)
      == (span.start <= byte < span.end or (@in_flight.has(byte) and (old @unanswered).has(byte)))
  }

  // An attempt gets farther just when it sends a new byte of a batch that was never sent whole.
  spec gets_farther = not (old self).was_sent_whole()
    and not every byte in span.start..span.end { (old @ever_sent).has(byte) }

  claim @advances() >= (old self).advances()
  claim if gets_farther {
    @attempts.last() is some(last) and last.got_farther
  } else {
    @advances() == (old self).advances()
  }

  // A send begins an attempt just when none is open, or it repeats a byte of the open one.
  spec before = old @attempts
  spec goes_on = (old self).has_open_attempt()
    and every byte in span.start..span.end { not (old @in_flight).has(byte) }

  claim @attempts.size == before.size + if goes_on { 0 } else { 1 }
  claim every at in 0..@attempts.size - 1 { @attempts[at] == before[at].ended_by(:restarted, self) }
  claim every byte: Int {
    @in_flight.has(byte)
      == (span.start <= byte < span.end or (goes_on and (old @in_flight).has(byte)))
  }

  // The open attempt starts and ends where its sends did.
  claim @attempts.last() is some(now)
    and now.outcome is :open
    and if goes_on {
      before.last() is some(was)
        and now.sent_from == min(was.sent_from, span.start)
        and now.sent_to == max(was.sent_to, span.end)
        and now.kept == was.kept
        and now.got_farther == (was.got_farther or gets_farther)
    } else {
      now.sent_from == span.start
        and now.sent_to == span.end
        and now.kept == @kept
        and now.got_farther == gets_farther
    }

  // A client that goes back over its own bytes has given up on that attempt, even if no disconnect
  // was logged, as after a power cut.
  if @in_flight.count_between(span.start, span.end) > 0 { @end_attempt(:restarted) }
  if not @has_open_attempt() {
    @attempts.push(Attempt { line, sent_from: span.start, sent_to: span.end, kept: @kept })
  }

  resent = @ever_sent.count_between(span.start, span.end)
  is_advance = resent < span.end - span.start and not @was_sent_whole()
  @ever_sent.add(span)
  proof byte_set.count_after_adding(old @ever_sent, @ever_sent, span.start, span.end)
  @in_flight.add(span)
  @unanswered.add(span)

  edit attempt = @attempts[@attempts.size - 1]
  attempt.sent_from = min(attempt.sent_from, span.start)
  attempt.sent_to = max(attempt.sent_to, span.end)
  attempt.sent += span.end - span.start
  attempt.resent += resent
  if is_advance { attempt.got_farther = true }
  resent
}

// An attempt as it's seen once the server says `kept`. A drop may have come before any unanswered
// one, and a drop of a confirmed batch fails the one that confirmed it.
spec fn Effort.revised(self, at: Int, kept: Size) -> Attempt {
  attempt = @attempts[at]
  if kept >= @kept { return attempt }
  Attempt {
    ..attempt,
    kept: if at < @answered { attempt.kept } else { min(attempt.kept, attempt.sent_from) },
    outcome: if @kept == @size and @confirmed_by == at { :dropped } else { attempt.outcome },
  }
}

// Records that the server has the first `kept` bytes, and returns how many of them are progress.
pub fn Effort.acknowledge(edit self, kept: Size) -> Size {
  require kept <= @size

  claim @kept == kept and @size == old @size and @was_whole_earlier == old @was_whole_earlier
  claim every byte: Int {
    @ever_sent.has(byte) == ((old @ever_sent).has(byte) or 0 <= byte < kept)
  }

  // A byte is progress only the first time that the server has it.
  claim @progress == max(old @progress, kept) and result == @progress - old @progress
  claim if kept <= old @progress { @advances() == (old self).advances() }
  claim if kept > old @progress and @attempts.last() is some(last) { last.got_farther }

  // It begins no attempt, and fails one only by a drop. It counts for the latest, and ends that
  // only if the server has the whole batch.
  claim @attempts.size == old @attempts.size and @answered == @attempts.size
  claim every at in 0..@attempts.size - 1 { @attempts[at] == (old self).revised(at, kept) }
  claim if not @attempts.is_empty() {
    was = (old self).revised(@attempts.size - 1, kept)
    @attempts.last() == Attempt {
      ..was,
      kept: max(was.kept, kept),
      got_farther: was.got_farther or kept > old @progress,
      outcome: if kept < @size {
        was.outcome
      } else if @confirmed_by == @attempts.size - 1 {
        :confirmed
      } else {
        :needless
      },
    }
  }

  // The attempt that confirms a batch is the latest, unless that one only resent a confirmed batch.
  claim @confirmed_by
    == if kept < @size or old @kept == @size {
      old @confirmed_by
    } else if @attempts.is_empty() or (old @attempts).last()?.outcome == Outcome.needless {
      none
    } else {
      Size.of(@attempts.size - 1)
    }

  claim if kept < @size { @in_flight == old @in_flight }
  claim every byte: Int {
    @unanswered.has(byte) == (kept < @size and byte >= kept and (old @unanswered).has(byte))
  }

  gained = max(kept - @progress, 0)
  was_confirmed = @is_confirmed()
  @add_unlogged(kept)
  if kept < @kept { @record_drop(kept) }
  @credit(kept)
  if kept == @size { @confirm(was_confirmed) }
  gained
}

// What the server has must have been sent, perhaps before the log began.
fn Effort.add_unlogged(edit self, kept: Size) {
  if kept == 0 { return }

  @unlogged += kept - @ever_sent.count_between(0, kept)
  @ever_sent.add(Span { start: 0, end: kept })
  proof byte_set.count_after_adding(old @ever_sent, @ever_sent, 0, kept)
}

// Takes back the server's last word, and all that rested on it, since it now has only `kept`.
fn Effort.record_drop(edit self, kept: Size) {
  @dropped += @kept - kept
  if @is_confirmed() and @confirmed_by is some(at) { @attempts[at].outcome = :dropped }

  // The attempts since the last answer were credited with a copy that may already have been gone.
  for at in @answered..@attempts.size {
    @attempts[at].kept = min(@attempts[at].kept, @attempts[at].sent_from)
  }

  @kept = 0
}

// Takes the server's new word. The latest attempt gets the credit even if it has ended, since a
// client often learns what the server kept only when it connects again.
fn Effort.credit(edit self, kept: Size) {
  proved require kept <= @size and every byte in 0..kept { @ever_sent.has(byte) }

  if not @attempts.is_empty() {
    edit attempt = @attempts[@attempts.size - 1]
    attempt.kept = max(attempt.kept, kept)
    if kept > @progress { attempt.got_farther = true }
  }

  @answered = @attempts.size
  @kept = kept
  @progress = max(@progress, kept)
  @unanswered.remove_below(kept)
}

// Ends the latest attempt, now that the server has acknowledged the whole batch.
fn Effort.confirm(edit self, was_confirmed: Bool) {
  proved require @answered == @attempts.size

  if @attempts.is_empty() { return }

  latest = @attempts.size - 1
  if not was_confirmed {
    @confirmed_by = if @attempts[latest].outcome is :needless { none } else { latest }
  }

  @attempts[latest].outcome = if @confirmed_by == latest { :confirmed } else { :needless }
  @in_flight = ByteSet.new()
  @unanswered = ByteSet.new()
}

// It's the same as `earlier`, except that a disconnect has ended any attempt that was open.
pub spec fn Effort.is_cut_off(self, earlier: Effort) -> Bool {
  (@size, @kept, @progress) == (earlier.size, earlier.kept, earlier.progress)
    and (@answered, @confirmed_by) == (earlier.answered, earlier.confirmed_by)
    and @ever_sent == earlier.ever_sent
    and @was_whole_earlier == earlier.was_whole_earlier
    and @attempts.size == earlier.attempts.size
    and every at, attempt in earlier.attempts {
      @attempts[at] == attempt.ended_by(:disconnected, earlier)
    }
}

pub fn Effort.disconnect(edit self) {
  claim @advances() == (old self).advances() and not @has_open_attempt()
  claim @is_cut_off(old self) and total_resent(@attempts) == total_resent(old @attempts)

  @end_attempt(:disconnected)
}

// Gives up what the server kept, because the batch has turned up with another size.
pub fn Effort.abandon(edit self) {
  claim @kept == 0 and not @has_open_attempt()
  claim @was_whole_earlier == old @was_whole_earlier and @confirmed_by == old @confirmed_by
  claim @progress == old @progress and total_resent(@attempts) == total_resent(old @attempts)

  @end_attempt(:restarted)
  @kept = 0
}

// Starts the batch again with another size.
pub fn Effort.rebuild(edit self, size: Size, line: Size) {
  // Nothing is kept, but the server hasn't dropped anything, and no byte is new again.
  claim @size == size and @kept == 0 and @dropped == old @dropped
  claim @progress == old @progress and @ever_sent == old @ever_sent

  // Once a batch with bytes has been sent whole, no other size undoes that.
  claim @was_whole_earlier == (old self).was_sent_whole()

  // The attempts stay as they were, except that an open one ends.
  claim @attempts.size == old @attempts.size and @confirmed_by == old @confirmed_by
  claim every at, attempt in old @attempts {
    @attempts[at] == attempt.ended_by(:restarted, old self)
  }

  @was_whole_earlier = @was_sent_whole()
  @abandon()
  @size = size
  @rebuilt_on.push(line)
}

pub fn Effort.has_open_attempt(self) -> Bool { @attempts.last()?.outcome == Outcome.open }

fn Effort.end_attempt(edit self, failure: Outcome) {
  require failure.is_failure

  if not @has_open_attempt() { return }

  @attempts[@attempts.size - 1].outcome = if @is_confirmed() { :needless } else { failure }
  @in_flight = ByteSet.new()
  @unanswered = ByteSet.new()
}

pub fn Effort.failures(self) -> Size { @attempts.count(attempt => attempt.outcome.is_failure) }

pub fn Effort.advances(self) -> Size { @attempts.count(attempt => attempt.got_farther) }

pub fn Effort.sent(self) -> Total {
  claim result == total_sent(@attempts)

  @attempts.sum(attempt => attempt.sent)
}

pub fn Effort.resent(self) -> Total {
  claim result == total_resent(@attempts)

  @attempts.sum(attempt => attempt.resent)
}

spec fn Effort.is_awaited(self, byte: Int) -> Bool { byte >= @kept and @unanswered.has(byte) }

// The byte was sent, but the server doesn't have it, and no copy is on its way.
spec fn Effort.is_lost(self, byte: Int) -> Bool {
  @ever_sent.has(byte) and byte >= @kept and not @unanswered.has(byte)
}

// The bytes of the open attempt that the server hasn't answered for yet.
pub fn Effort.awaiting(self) -> Size {
  claim result == range_list(0, @size).count(byte => @is_awaited(byte))

  proof each_byte_has_one_fate(self, @size)
  @unanswered.count_between(@kept, @size)
}

// The bytes that were sent for nothing: lost on the way, duplicates, or dropped by the server.
pub fn Effort.discarded(self) -> Total {
  // The remainder is just the extra copies of each byte, and one more of each byte that's lost.
  claim result
    == total_resent(@attempts) + range_list(0, Size.largest()).count(byte => @is_lost(byte))
  claim result >= 0

  proof each_byte_has_one_fate(self, Size.largest())
  @sent() + @unlogged - @kept - @awaiting()
}

// Each byte below `end` that was ever sent is kept, awaited or lost.
proof fn each_byte_has_one_fate(effort: Effort, end: Int) {
  require end >= 0
  decreases end

  spec awaited = range_list(0, end).count(byte => effort.is_awaited(byte))
  spec lost = range_list(0, end).count(byte => effort.is_lost(byte))
  claim effort.ever_sent.members_between(0, end) == min(effort.kept, end) + awaited + lost
  claim awaited == effort.unanswered.members_between(min(effort.kept, end), end)
  claim awaited == range_list(0, min(end, effort.size)).count(byte => effort.is_awaited(byte))

  if end > 0 { each_byte_has_one_fate(effort, end - 1) }
}
