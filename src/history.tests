import ./helpers { date_of, reader_of, replay_of }

test "a dated log has a row for each day" {
  replayed = replay_of(
    "2027-01-04 send 1 0-59/100; ack 1 40/100; disconnect; ack 2 0/50; "
      + "2027-01-05 send 1 40-99/100; disconnect; 2027-01-05 disconnect; ack 1 100/100; "
      + "2027-01-09 send 2 0-49/50; ack 2 50/50"
  )

  expect replayed.history.render(false) == """

    Backlog history
    When        Current through  Progress  Resent  Disconnects  Bytes left  Backlog
    2027-01-04             none        40       0            1         110        2  ##
    2027-01-05                1        60      20            2          50        1  #
    2027-01-09                2        50       0            0           0        0

    """
}

test "a log with no dates has a row for each connection" {
  periods =
    replay_of("send 1 0-4/9; disconnect; disconnect; send 1 0-8/9; ack 1 9/9").history.periods
  expect periods.map(period => period.label()) == ["lines 1-2", "line 3", "lines 4-5"]
}

test "a clock that jumps doesn't reorder anything" {
  periods =
    replay_of("2027-01-04 ack 1 1/1; 1970-01-01 ack 2 1/1; 9999-12-31 ack 3 1/1").history.periods
  expect periods.map(period => period.current_through) == [1, 2, 3]
}

test "a site wasn't current while an earlier batch had yet to appear" {
  periods = replay_of("ack 5 1/1; disconnect; ack 4 1/1").history.periods
  expect periods.map(period => period.current_through) == [none, 5]
}

test "a long history is cut to its end, unless all of it is asked for" {
  long = replay_of(List.filled_by(30, at => "ack {at + 1} 7/7; disconnect;").join("")).history
  recent = long.render(false).lines()
  expect recent[1].contains("the last 14 of 30 rows")
  expect recent[3].words().list() == ["lines", "33-34", "17", "7", "0", "1", "0", "0"]
  expect long.render(true).lines().size == recent.size + 16
}

test "a row that a start cuts through counts only its lines from there on" {
  // The start is skipped for its size, so its date doesn't begin a row.
  failure: List<Text> = ["2026-12-31 send 1 0-4/9", "disconnect"]
  lines = failure + failure + ["ack 1 3/9", "2027-01-01 ack 1 5/5", "ack 1 4/9"] + failure
  replayed = reader_of(lines).replay_since("clinic", date_of("2027-01-01"))
  expect replayed.history.counts_in(0, 0) == Counts { progress: 4, resent: 10, disconnects: 3 }
  expect replayed.coverage().history.counts_in(0, 0)
    == Counts { progress: 1, resent: 5, disconnects: 1 }
}

expect bar(1, 1 << 56) == "#"
expect bar(1 << 56, 1 << 56).size == bar_width
