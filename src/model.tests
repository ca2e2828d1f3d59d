// A slow model that writes a log, and follows every copy of every byte in it. It follows the
// definitions in README.md and NOTES.md, and calls none of the program's code.
import ./verdict { Rules, Verdict }

const batch_count = 4

type Number = Int where 0 <= it < batch_count
pub type Offset = Int where 0 <= it < 4
pub type Kept = Int where 0 <= it <= 4
type Times = Int where 1 <= it <= 4
pub type Within = Int where 0 <= it <= 3

// Their default tolerances are 0, 1 and 2 bytes.
pub table Bulk | size: Int {
  tiny         | 4
  medium       | 100
  under_large  | 199
  large        | 200
  empty        | 0
}

// Offsets are a batch's start and its last few bytes, so that failures often land near each other.
fn position(offset: Int, size: Int) -> Int {
  if offset == 0 or size == 0 { 0 } else { size - 4 + offset }
}

type Damage = cut_short | too_long | bad_date | misspelled

// A day is drawn in any order, as from a clock that jumps, and dates just the next line.
pub table Day  | stamp: Str                  | label: Str {
  monday       | "2027-01-04"                | "2027-01-04"
  monday_night | "2027-01-04T23:59:00-08:00" | "2027-01-04"
  tuesday      | "2027-01-05T00:30:00+03:00" | "2027-01-05"
  tuesday_noon | "2027-01-05 12:00:00,250"   | "2027-01-05"
  friday       | "2027-01-08"                | "2027-01-08"
  next_monday  | "2027-01-11"                | "2027-01-11"
  long_ago     | "1999-12-31"                | "1999-12-31"
  far_off      | "9999-12-31"                | "9999-12-31"
}

// `retry` and `scatter` send and disconnect several times over, so that batches often get stuck.
// `resize` changes the size that later lines give, so they either rebuild the batch or are skipped.
pub type Step =
  | send(Number, Offset, Offset)
  | retry(Number, Offset, Offset, Times)
  | scatter(Number, Offset, Offset, Offset)
  | ack(Number, Kept)
  | confirm(Number)
  | disconnect
  | resize(Number, Bulk)
  | damaged(Number, Damage)
  | noise
  | comment
  | date(Day)

pub data ModelAttempt {
  line: Int,
  bytes: Set<Int>,
  kept: Int,
  is_open: Bool = true,
  is_answered: Bool = false,
}

pub fn ModelAttempt.sent_to(self) -> Int {
  (@bytes.keys().max() else panic("an attempt sends")) + 1
}

pub data ModelBatch {
  size: Int,
  size_changes: Int = 0,
  last_change_line: Int = 0,
  acks: List<Int> = [],
  seen: Set<Int> = Set(),
  was_seen_whole: Bool = false,  // At some time it had bytes, and all of them had been seen.
  sent: Int = 0,
  resent: Int = 0,
  held: Set<Int> = Set(),       // The bytes that the server has a copy of.
  traveling: Set<Int> = Set(),  // The bytes of which a copy awaits an answer.
  discarded: Int = 0,
  dropped: Int = 0,
  attempts: List<ModelAttempt> = [],
  advanced: Set<Int> = Set(),  // The attempts that got farther, by position.
  succeeded: Set<Int> = Set(),
  needless: Set<Int> = Set(),  // The attempts that only resent a batch while it was confirmed.
  confirmer: Int? = none,      // The attempt that last confirmed it.
}

pub fn ModelBatch.is_confirmed(self) -> Bool { @held.size == @size }

fn ModelBatch.is_sending(self) -> Bool { @attempts.last() is some(last) and last.is_open }

fn ModelBatch.stop(edit self) {
  if not @is_sending() { return }
  @attempts[@attempts.size - 1].is_open = false
  if @is_confirmed() { @succeeded.add(@attempts.size - 1) }
  if @is_confirmed() and @confirmer != @attempts.size - 1 { @needless.add(@attempts.size - 1) }
  @discarded += @traveling.size
  @traveling = Set()
}

fn ModelBatch.send(edit self, first: Int, last: Int, line: Int) {
  if @is_sending() and @attempts[@attempts.size - 1].bytes.any(byte => first <= byte <= last) {
    @stop()
  }

  if not @is_sending() {
    @attempts.push(ModelAttempt { line, bytes: Set(), kept: @held.size })
  }

  latest = @attempts.size - 1
  for byte in first..=last {
    @sent += 1
    if @seen.has(byte) { @resent += 1 } else if not @was_seen_whole { @advanced.add(latest) }
    @seen.add(byte)
    @attempts[latest].bytes.add(byte)
    @traveling.add(byte)
  }

  @note_if_seen_whole()
}

fn ModelBatch.note_if_seen_whole(edit self) {
  if @size > 0 and every byte in 0..@size { @seen.has(byte) } { @was_seen_whole = true }
}

fn ModelBatch.acknowledge(edit self, kept: Int) {
  if @is_confirmed() and kept < @size and @confirmer is some(at) { _ = @succeeded.swap_remove(at) }
  if not @is_confirmed() and kept == @size {
    latest = @attempts.size - 1
    @confirmer = if latest < 0 or @needless.has(latest) { none } else { latest }
  }

  for edit attempt in @attempts {
    if not attempt.is_answered and kept < @held.size {
      attempt.kept = min(attempt.kept, attempt.bytes.keys().min() else panic("an attempt sends"))
    }

    attempt.is_answered = true
  }

  for byte in 0..@size {
    if byte >= kept {
      if @held.swap_remove(byte) {
        @discarded += 1
        @dropped += 1
      }

      continue
    }

    // With no copy on its way, the server had one that was given up on, or one that wasn't logged.
    has_arrived = @traveling.swap_remove(byte)
    if not has_arrived and not @held.has(byte) and @seen.has(byte) { @discarded -= 1 }
    if has_arrived and @held.has(byte) { @discarded += 1 }

    @held.add(byte)
    @seen.add(byte)
  }

  if not @attempts.is_empty() {
    latest = @attempts.size - 1
    @attempts[latest].kept = max(@attempts[latest].kept, kept)
    if kept > 0 and @acks.all(earlier => earlier < kept) { @advanced.add(latest) }
    if @is_confirmed() { @succeeded.add(latest) }
  }

  @note_if_seen_whole()
  @acks.push(kept)
  if @is_confirmed() { @stop() }
}

fn ModelBatch.abandon(edit self) {
  @stop()
  @discarded += @held.size
  @held = Set()
}

// A copy on its way is a duplicate only for as long as the server has another.
pub fn ModelBatch.wasted(self) -> Int { @discarded + @traveling.intersection(@held).size }

pub fn ModelBatch.awaiting(self) -> Int { @traveling.difference(@held).size }

pub fn ModelBatch.has_failed(self, at: Int) -> Bool {
  not @attempts[at].is_open and not @succeeded.has(at)
}

// The attempts that have failed since one last got farther or succeeded.
pub fn ModelBatch.stalls(self) -> List<ModelAttempt> {
  var run = List<ModelAttempt>()
  for at, attempt in @attempts {
    if @advanced.has(at) or @succeeded.has(at) {
      run.clear()
    } else if @has_failed(at) {
      run.push(attempt)
    }
  }

  run
}

pub fn ModelBatch.open_attempt(self) -> ModelAttempt? {
  @attempts.first_where(each => each.is_open)
}

// The latest stalls, and then any open attempt.
pub fn ModelBatch.compared(self, rules: Rules) -> List<ModelAttempt> {
  @stalls().last_items(4 * rules.stuck_after) + @attempts.filter(each => each.is_open)
}

// How many of the latest stalls stopped at a place that no attempt among or after them got past.
pub fn ModelBatch.count_at_wall(self, rules: Rules) -> Int {
  blur = rules.within else (@size / 100)
  compared = @compared(rules)
  compared.count(
    stall => not stall.is_open and compared.all(other => {
      resumes = other.line > stall.line and other.bytes.all(byte => byte >= stall.kept)
      other.sent_to() - stall.sent_to() <= blur
        and other.kept - stall.kept <= if resumes { 0 } else { blur }
    })
  )
}

// Where a stuck batch is stuck, as bytes sent and bytes kept.
pub fn ModelBatch.wall(self, rules: Rules) -> (Int, Int) {
  sent_to = @compared(rules).map(each => each.sent_to()).max() else panic("it has stalls")
  kept = @compared(rules).map(each => each.kept).max() else panic("it has stalls")
  (sent_to, kept)
}

// Attempt `first` failed. From it on, nothing got farther, and every failure stopped at the wall.
pub fn ModelBatch.fails_at_wall_from(self, first: Int, rules: Rules) -> Bool {
  blur = rules.within else (@size / 100)
  (sent_to, kept) = @wall(rules)
  @has_failed(first) and every at in first..@attempts.size {
    is_near = (@attempts[at].sent_to() - sent_to).abs() <= blur
      and (@attempts[at].kept - kept).abs() <= blur
    not @advanced.has(at) and (is_near or not @has_failed(at))
  }
}

pub fn ModelBatch.verdict(self, rules: Rules) -> Verdict {
  if @is_confirmed() { return :confirmed }
  if @count_at_wall(rules) >= rules.stuck_after { return :stuck }
  if @stalls().size >= rules.stuck_after { return :repeating }
  if @advanced.size >= 2 and any at in 0..@attempts.size { @has_failed(at) } {
    :slow
  } else {
    :unfinished
  }
}

pub data UsedLine { line: Int, date: Text?, is_dated: Bool, batch: Int?, after: Standing }

pub fn UsedLine.is_disconnect(self) -> Bool { @batch is none }

pub data Model {
  sizes: List<Int>,  // The size that the next line about each batch will give.
  lines: List<Text> = [],
  next_day: Day? = none,
  used: List<UsedLine> = [],
  skipped: List<Int> = [],
  named: Set<Int> = Set(),  // The batches on any line, even a skipped one.
  batches: Map<Int, ModelBatch> = Map(),
}

pub fn Model.new(bulk: Bulk) -> Model { Model { sizes: List.filled(batch_count, bulk.size) } }

pub fn Model.step(edit self, step: Step) {
  match step {
    :send(number, a, b) => @send(number, min(a, b), max(a, b))
    :retry(number, a, b, times) => for _ in 0..times {
      @step(:send(number, a, b))
      @step(:disconnect)
    }
    :scatter(number, a, b, c) => for stop in [max(a, max(b, c)), a, b, c] {
      @step(:retry(number, 0, stop, 1))
    }
    :ack(number, kept) => @acknowledge(number, position(kept, @sizes[number]))
    :confirm(number) => @acknowledge(number, @sizes[number])
    :disconnect => {
      for number in @batches.keys() { @batches[number].stop() }
      @accept("disconnect", none)
    }
    :resize(number, bulk) => @sizes[number] = bulk.size
    :damaged(number, damage) => {
      @named.add(number)
      @skip(match damage {
        :cut_short => "send {number} 0-"
        :too_long => "ack {number} 5/4"
        :bad_date => "2027-02-30 ack {number} 4/4"
        :misspelled => "akc {number} 4/4"
      })
    }
    :noise => @skip("no carrier")
    :comment => @lines.push("# ack 0 4/4")
    :date(day) => @next_day = day
  }
}

fn Model.write(edit self, line: Str) {
  @lines.push(if @next_day.take() is some(day) { "{day.stamp} {line}" } else { "{line}" })
}

// Writes a line that shows in the history.
fn Model.accept(edit self, line: Str, batch: Int?) {
  date = @next_day.map(day => "{day.label}") else @used.last()?.date
  is_dated = @next_day is not none
  @write(line)
  @used.push(UsedLine { line: @lines.size, date, is_dated, batch, after: @standing() })
}

fn Model.skip(edit self, line: Str) {
  @write(line)
  @skipped.push(@lines.size)
}

// Writes a line that gives a batch the wrong size.
fn Model.dispute(edit self, line: Str, number: Int) {
  if not @batches[number].is_confirmed() { return @skip(line) }
  @batches[number].abandon()
  @accept(line, number)
  @skipped.push(@lines.size)
}

fn Model.send(edit self, number: Int, from: Offset, to: Offset) {
  size = @sizes[number]
  (first, last) = (position(from, size), position(to, size))
  line = "send {number} {first}-{last}/{size}"
  @named.add(number)
  if size == 0 { return @skip(line) }
  if not @admit(number, is_from_start: first == 0) { return @dispute(line, number) }
  @batches[number].send(first, last, @lines.size + 1)
  @accept(line, number)
}

fn Model.acknowledge(edit self, number: Int, kept: Int) {
  size = @sizes[number]
  line = "ack {number} {kept}/{size}"
  @named.add(number)
  if not @admit(number, is_from_start: kept == 0 and size > 0) { return @dispute(line, number) }
  @batches[number].acknowledge(kept)
  @accept(line, number)
}

// Begins or rebuilds the batch if need be, and returns whether a line about it can be used.
fn Model.admit(edit self, number: Int, is_from_start: Bool) -> Bool {
  size = @sizes[number]
  edit batch = @batches.get_or_insert(number, ModelBatch { size })
  if batch.size == size { return true }
  if not is_from_start and batch.size > 0 { return false }

  batch.abandon()
  batch.size = size
  batch.size_changes += 1
  batch.last_change_line = @lines.size + 1
  true
}

pub fn Model.first_batch(self) -> Int { @named.keys().min() else 0 }

// How the site stands. How current it is also depends on the first batch in the whole log.
pub data Standing {
  confirmed: List<Int>,
  newest: Int?,
  bytes_left: Int,
  progress: Int,
  resent: Int,
}

pub fn Model.standing(self) -> Standing {
  Standing {
    confirmed: @batches.keys().filter(number => @batches[number].is_confirmed()),
    newest: @batches.keys().max(),
    bytes_left: @batches.map((_, batch) => batch.size - batch.held.size).sum(),
    progress: @batches.values().sum(batch => batch.acks.max() else 0),
    resent: @batches.values().sum(batch => batch.resent),
  }
}

pub fn Standing.current_through(self, first: Int) -> Int? {
  @confirmed.filter(last => every number in first..last { @confirmed.has(number) }).max()
}

pub fn Standing.backlog(self, first: Int) -> Int {
  newest = @newest else return 0
  List.filled_by(newest + 1 - first, at => first + at).count(number => not @confirmed.has(number))
}
