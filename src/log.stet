// Reads the lines of a transfer log. README.md describes the format.
import time

pub type BatchNumber = Size

// The bytes from `start` up to, but not including, `end`.
pub data Span { start: Size, end: Size } where start < end

// The clinic sent part of a batch.
pub data Send { batch: BatchNumber, size: Size, span: Span } where span.end <= size

// The server said that it has durably stored the first `kept` bytes of a batch.
pub data Ack { batch: BatchNumber, size: Size, kept: Size } where kept <= size

pub type Event = send(Send) | ack(Ack) | disconnect

pub fn Event.batch(self) -> BatchNumber? {
  match self {
    :send(send) => send.batch
    :ack(ack) => ack.batch
    :disconnect => none
  }
}

// Clinics' clocks go wrong, so events are taken in the order of their lines, whatever their dates.
pub data Entry { date: time.Date?, event: Event }

// The reasons that a line can't be used.
pub table Problem  | message: Str {
  not_text         | "the line isn't UTF-8 text"
  bad_date         | "expected a date, such as 2027-01-04 or 2027-01-04T08:30:00Z"
  unknown_event    | "expected send, ack or disconnect"
  bad_send         | "expected send BATCH FIRST-LAST/SIZE"
  bad_ack          | "expected ack BATCH KEPT/SIZE"
  bad_disconnect   | "expected nothing after disconnect"
  number_too_large | "a number is too large"
  backward_range   | "the range ends before it starts"
  past_the_end     | "it goes past the end of the batch"
}

// Returns none for a line that's blank or only a comment.
pub fn parse_line(line: [u8]) -> Entry? {
  (content, _) = line.cut('#')
  text = content.utf8() else fail Problem.not_text
  words = text.words().list()
  first = try words.first()
  if first[0].is_digit() {
    has_time_word = not first.has('T') and words.get(1) is some(second) and is_time_of_day(second)
    Entry { date: parse_date(first), event: parse_event(words[1 + Int(has_time_word)..]) }
  } else {
    Entry { date: none, event: parse_event(words) }
  }
}

// The lowest batch that a line still names, though it can't be used. That's a number after "send"
// or "ack", or before a word with a slash. There may be several, if a newline was lost.
pub fn salvage_batch(line: [u8]) -> BatchNumber? {
  (content, _) = line.cut('#')
  words = content.words().list()
  var named = List<BatchNumber>()
  for at, word in words {
    follows_event = words.get(at - 1) is some(before) and (before == "send" or before == "ack")
    precedes_size = words.get(at + 1) is some(after) and after.has('/')
    if not follows_event and not precedes_size { continue }
    if word.parse_digits(10) is some(number) and BatchNumber.of(number) is some(batch) {
      named.push(batch)
    }
  }

  named.min()
}

// Takes the date as the clinic wrote it, and ignores any time of day.
fn parse_date(word: Str) -> time.Date {
  (date, _) = word.cut('T')
  time.Date.parse(date) else fail Problem.bad_date
}

// It begins with one or two digits and a colon. As after a T, the rest isn't looked at.
fn is_time_of_day(word: Str) -> Bool {
  (hour, some(_)) = word.cut(':') else return false
  1 <= hour.size <= 2 and hour.bytes.all(byte => byte.is_digit())
}

fn parse_event(words: [Str]) -> Event {
  match words {
    ["send", batch, range] => :send(parse_send(batch, range))
    ["ack", batch, amount] => :ack(parse_ack(batch, amount))
    ["disconnect"] => :disconnect
    ["send", ..] => fail Problem.bad_send
    ["ack", ..] => fail Problem.bad_ack
    ["disconnect", ..] => fail Problem.bad_disconnect
    else => fail Problem.unknown_event
  }
}

fn parse_send(batch: Str, range: Str) -> Send {
  (ends, some(size_digits)) = range.cut('/') else fail Problem.bad_send
  (first_digits, some(last_digits)) = ends.cut('-') else fail Problem.bad_send
  first = parse_number(first_digits, :bad_send)
  last = parse_number(last_digits, :bad_send)
  size = parse_number(size_digits, :bad_send)
  if last < first { fail Problem.backward_range }
  if last >= size { fail Problem.past_the_end }
  Send { batch: parse_number(batch, :bad_send), size, span: Span { start: first, end: last + 1 } }
}

fn parse_ack(batch: Str, amount: Str) -> Ack {
  (kept_digits, some(size_digits)) = amount.cut('/') else fail Problem.bad_ack
  kept = parse_number(kept_digits, :bad_ack)
  size = parse_number(size_digits, :bad_ack)
  if kept > size { fail Problem.past_the_end }
  Ack { batch: parse_number(batch, :bad_ack), size, kept }
}

fn parse_number(digits: Str, malformed: Problem) -> Size {
  if digits.is_empty() or not digits.bytes.all(byte => byte.is_digit()) { fail malformed }
  number = digits.to_int() else fail Problem.number_too_large
  Size.of(number) else fail Problem.number_too_large
}
