import ./helpers { date_of, replay_of }

const today = date_of("2027-01-07")

test "a date from 2000 to today is believed" {
  date = each("2000-01-01", "2027-01-07")
  past = replay_of("disconnect; {date} disconnect; {date} disconnect; disconnect").history
  calendar = Calendar.new(past, today)
  expect calendar.day_of_line(1) is none and calendar.last_day() == date_of(date)
  expect not calendar.has_wrong_date()
}

test "a date before 2000 or after today isn't believed" {
  past = replay_of("{each("1999-12-31", "2027-01-08")} disconnect").history
  calendar = Calendar.new(past, today)
  expect calendar.last_day() is none and calendar.has_wrong_date()
}

test "a line with a wrong date has the day last believed, and doesn't spoil the next" {
  wrong = each("1970-01-01", "2027-01-03", "9999-12-31")
  past =
    replay_of("2027-01-04 ack 1 1/9; {wrong} ack 1 2/9; disconnect; 2027-01-05 ack 1 3/9").history
  calendar = Calendar.new(past, today)
  expect [1, 2, 3, 4].map(line => calendar.day_of_line(line)?.day) == [4, 4, 4, 5]
  expect calendar.has_wrong_date() and calendar.recent_progress(7) == 3
}

test "a batch is reached by the first line that names it or a higher one" {
  past = replay_of("ack 1 0/9; 2027-01-02 ack 4 0/9; 2027-01-03 ack 3 0/9; ack 5 0/9").history
  calendar = Calendar.new(past, today)
  expect [1, 2, 3, 4, 5, 6].map(batch => calendar.day_reaching(batch)?.day)
    == [none, 2, 2, 2, 3, none]
}

test "recent progress leaves out older lines, those with no day and bytes that were won back" {
  past = replay_of(
    "ack 1 1/1; 2026-12-31 ack 2 20/20; 2027-01-01 ack 3 300/300; 2027-01-07 ack 2 0/20; ack 2 20/20"
  ).history
  calendar = Calendar.new(past, today)
  expect [6, 7, 8].map(days => calendar.recent_progress(days)) == [0, 300, 320]
}
