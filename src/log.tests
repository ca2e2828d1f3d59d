test "a range includes its last byte" {
  expect parse_line("send 7 0-99/250")?.event
    == Event.send(Send { batch: 7, size: 250, span: Span { start: 0, end: 100 } })
}

test "blank lines, comments and extra spaces are ignored" {
  expect parse_line(each("", " \t", "# send 7 0-99/250")) is none
  expect parse_line(" disconnect\t# timed out") == Entry { date: none, event: :disconnect }
}

test "the date is the one that the clinic wrote" {
  stamp = each("2027-01-04", "2027-01-04T00:30:00+03:00", "2027-01-04T23:59")
  expect parse_line("{stamp} disconnect")
    == Entry { date: time.Date.of(2027, 1, 4), event: :disconnect }
}

// All that a replay learns from a line.
fn reading_of(line: Str) -> (Entry?, Problem?, BatchNumber?) {
  entry = parse_line(line) catch problem { return (none, problem, salvage_batch(line)) }
  (entry, none, none)
}

type Hour = Int where 0 <= it <= 99

test "a line reads the same with a T or a space before its time" (hour: Hour, rest: Text) {
  date = each("2027-01-04", "2027-02-30")
  clock = "{hour.zero_pad(each(1, 2))}:{rest.words().list().join("")}"
  event = each("send 7 0-4/5", "ack 7 5/5", "disconnect", "ack 7 6/5", "PM disconnect", "")
  expect reading_of("{date} {clock} {event}") == reading_of("{date}T{clock} {event}")
}

test "only one time of day is ignored, and only straight after a date with no T" {
  word = each("noon", "8", "0800", "123:00", ":00", "8h:00", "-8:00", "08:00 08:00", "08:00 UTC")
  expect parse_line("2027-01-04 {word} disconnect") fails :unknown_event
  expect parse_line("2027-01-04{each("T", "T08:00")} 08:00 disconnect") fails :unknown_event
  expect parse_line("2027-01-04 08:00") fails :unknown_event
  expect parse_line("2027-01-04 disconnect 08:00") fails :bad_disconnect
  expect parse_line("08:00 disconnect") fails :bad_date
}

test "each mistake is named" {
  expect parse_line([0xff]) fails :not_text
  expect parse_line("2027-02-30 disconnect") fails :bad_date
  expect parse_line(each("2027-01-04", "sent 7 0-9/10")) fails :unknown_event
  expect parse_line("disconnect 7") fails :bad_disconnect
  expect parse_line("send 7 5-4/10") fails :backward_range
  expect parse_line("send 7 0-10/10") fails :past_the_end
  expect parse_line("ack 7 11/10") fails :past_the_end
  expect parse_line("ack 72057594037927937 0/1") fails :number_too_large
  expect parse_line("ack 7 0/99999999999999999999") fails :number_too_large
}

test "a malformed send is refused" {
  line = each("send", "send 7 0-9", "send 7 9/10", "send -7 0-9/10", "send 7 0-/10")
  expect parse_line(line) fails :bad_send
}

test "a malformed acknowledgment is refused" {
  expect parse_line(each("ack 7", "ack 7 5", "ack 7 +5/10", "ack 7 5/10 ok")) fails :bad_ack
}

test "every event reads back as it was written" (event: Event) {
  line = match event {
    :send(send) => "send {send.batch} {send.span.start}-{send.span.end - 1}/{send.size}"
    :ack(ack) => "ack {ack.batch} {ack.kept}/{ack.size}"
    :disconnect => "disconnect"
  }

  expect parse_line(line) == Entry { date: none, event }
}

test salvage_batch {
  "send 7 0-9"                  => 7
  "ack 7"                       => 7
  "sent 7 0-9/10"               => 7
  "2027-02-30 08:00 ack 7 1/10" => 7
  "send 8 0-9/1ack 7 1/10"      => 7
  "disconnect 7"                => none
  "send -7 0-9/10"              => none
  "ack 72057594037927937 0/1"   => none
  "retry 3 of 5 # send 7 0-9/9" => none
}
