import ./verdict { Rules }

fn Site.play(edit self, lines: Str) {
  for line in lines.split(';') {
    entry = log.parse_line(line) else panic("a test's line isn't blank")
    @record(entry.event, 1)
  }
}

test "a site is current only up to its first unconfirmed batch" {
  var site = Site.new(4)
  site.play("send 4 0-9/10; ack 5 10/10")
  expect site.current_through() is none
  site.play("ack 4 10/10; ack 6 3/10; ack 7 10/10")
  expect site.current_through() == 5
  expect site.backlog() == Backlog { batches: 1, bytes: 7 }
  site.play("ack 6 10/10")
  expect site.current_through() == 7
  expect site.backlog() == Backlog { batches: 0, bytes: 0 }
}

test "a batch that the log skips is unconfirmed" {
  var site = Site.new(1)
  site.play("ack 9 10/10; ack 1 0/0; ack 3 10/10")
  expect site.current_through() == 1
  expect site.missing_batches() == [(2, 2), (4, 8)]
  expect site.backlog() == Backlog { batches: 6, bytes: 0 }
}

test "a site falls behind again if the server loses a batch" {
  var site = Site.new(1)
  site.play("ack 1 10/10; ack 2 10/10; ack 3 10/10; ack 2 4/10")
  expect site.current_through() == 1
  expect site.backlog() == Backlog { batches: 1, bytes: 6 }
  site.play("ack 2 10/10")
  expect site.current_through() == 3 and site.progress == 30
}

test "a disconnect fails every batch that was being sent" {
  var site = Site.new(1)
  site.play("send 1 0-4/10; send 2 0-4/10; send 3 0-9/10; ack 3 10/10; disconnect; disconnect")
  expect site.efforts.values().map(effort => effort.failures()) == [1, 1, 0]
  expect site.disconnects == 2
}

test "a batch that's built again has nothing kept, and its bytes aren't new" {
  var site = Site.new(1)
  site.play("send 1 0-9/10; ack 1 10/10")
  site.play(each("send 1 0-3/8", "ack 1 0/8"))
  expect site.current_through() is none
  expect site.backlog() == Backlog { batches: 1, bytes: 8 }
  site.play("send 1 4-7/8; ack 1 8/8")
  expect site.current_through() == 1
  expect site.progress == 10 and site.resent == site.efforts[1].sent() - 10
}

test "a line that was cut short can't confirm a batch" {
  var site = Site.new(1)
  site.play("send 1 0-99/1000")
  expect site.play(each("ack 1 100/100", "ack 1 0/0")) fails SizeChanged { batch: 1, size: 1000 }
  expect site.backlog() == Backlog { batches: 1, bytes: 1000 }
}

test "a line that was cut off in its size doesn't turn resent bytes into progress" {
  var site = Site.new(1)
  site.play("send 1 0-499/1000; ack 1 500/1000; disconnect")
  (cut_off, its_bytes) = each(("ack 1 0/10", 0), ("send 1 0-49/100", 50))
  site.play(cut_off)
  site.play("send 1 0-499/1000; ack 1 500/1000")
  expect site.progress == 500 and site.resent == 500 + its_bytes
}

type Small = Int where 0 <= it <= 3

// A byte is known by its batch and its position, whatever the sizes and the order of the lines.
test "no byte is new or is progress twice" (lines: List<(Bool, Small, Small, Bool)>) {
  var site = Site.new(0), seen = Set<(Int, Int)>(), kept = Set<(Int, Int)>(), resent = 0
  for (is_other_batch, extra_size, count, is_send) in lines {
    (batch, size) = (Int(is_other_batch), 4 + extra_size)
    line = if is_send { "send {batch} 0-{count}/{size}" } else { "ack {batch} {count}/{size}" }
    site.play(line) catch SizeChanged { .. } { continue }

    for at in 0..count + Int(is_send) {
      if is_send and seen.has((batch, at)) { resent += 1 }
      if not is_send { kept.add((batch, at)) }
      seen.add((batch, at))
    }

    expect site.progress == kept.size and site.resent == resent
  }
}

test "failing at one byte is stuck, whichever retries rebuild the batch" (
  retries: List<(Small, Bool)>,
) {
  var site = Site.new(1)
  for at, (extra_size, asks_first) in retries {
    size = 90 + extra_size
    if asks_first { site.play("ack 1 0/{size}") }
    site.play("send 1 0-49/{size}; ack 1 40/{size}; disconnect")
    expect (verdict.judge(site.efforts[1], Rules {}) == :stuck) == (at >= 3)
  }
}

test "an unanswered attempt after a rebuild has nothing kept" {
  var site = Site.new(1)
  for size in [90, 91] { site.play("send 1 0-49/{size}; ack 1 40/{size}; disconnect") }
  for size in [92, 93] { site.play("send 1 0-49/{size}; disconnect") }
  expect site.efforts[1].attempts.map(attempt => attempt.kept) == [40, 40, 0, 0]
  expect verdict.judge(site.efforts[1], Rules {}) == :repeating
}

type Amount = Int where 1 <= it <= 12

// Each retry has any size, stops anywhere, and may be answered with no more than was ever kept.
test "a batch that was sent whole ends up stuck or repeating, if the server never keeps more" (
  first_size: Amount,
  first_kept: Amount?,
  retries: List<(Amount, Amount, Amount?)>,
) {
  var site = Site.new(1)
  best = min(first_kept else 0, first_size)
  if best < first_size { site.play("send 1 {best}-{first_size - 1}/{first_size}") }
  site.play("ack 1 {best}/{first_size}; disconnect; ack 1 0/{first_size}")
  for at, (size, stop, answer) in retries {
    site.play("send 1 0-{min(stop, size) - 1}/{size}")
    if answer is some(kept) { site.play("ack 1 {min(kept, min(best, size - 1))}/{size}") }
    site.play("disconnect")
    expect (verdict.judge(site.efforts[1], Rules {}) is :stuck | :repeating) == (at >= 2)
  }
}

test "a batch is sent whole once every position in its size at the time has been sent" {
  (earlier, gets_farther) = each(
    ("ack 1 0/0", true),
    ("send 1 0-3/9; send 1 5-8/9", true),
    ("send 1 0-3/5; send 1 0-6/9", true),
    ("send 1 0-3/9; disconnect; send 1 4-8/9", false),
    ("ack 1 4/8; ack 1 0/9; send 1 4-8/9", false),
    ("send 1 0-6/9; ack 1 0/5", false),
  )

  var site = Site.new(1)
  site.play("{earlier}; send 1 0-14/20")
  expect site.efforts[1].attempts.last()?.got_farther == gets_farther
}

// The ways for an attempt at a batch of 13 bytes to come to nothing. A drop's KEPT is less than 13.
table Ending     | lines: Str {
  cut_off        | "disconnect"
  dropped        | "ack 1 13/13; ack 1 KEPT/13"
  dropped_later  | "ack 1 13/13; disconnect; ack 1 13/13; ack 1 KEPT/13"
  confirmed_late | "disconnect; ack 1 13/13; ack 1 KEPT/13"
  dropped_twice  | "ack 1 13/13; ack 1 0/13; ack 1 13/13; ack 1 KEPT/13"
}

test "a batch that was confirmed ends up stuck or repeating, if each retry fails or is dropped" (
  retries: List<(Amount, Ending, Amount)>,
) {
  var site = Site.new(1)
  site.play("send 1 0-12/13; ack 1 13/13; ack 1 0/13")
  for at, (stop, ending, lost) in retries {
    site.play("send 1 0-{stop}/13; " + ending.lines.replace("KEPT", "{13 - lost}"))
    expect (verdict.judge(site.efforts[1], Rules {}) is :stuck | :repeating) == (at >= 2)
  }
}
