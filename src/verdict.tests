import ./log { Span }

// Makes an effort whose attempts each send from byte 0 up to a stop, and get no answer.
fn failing_at(stops: [Int], size: Size = 1000) -> Effort {
  var effort = Effort.new(size)
  for stop in stops {
    _ = effort.send(Span { start: 0, end: stop }, 1)
    effort.disconnect()
  }

  effort
}

fn verdict_of(stops: [Int]) -> Verdict { judge(failing_at(stops), Rules {}) }

test "it takes three attempts that get no farther to be stuck" {
  expect verdict_of([400, 400, 400]) == :unfinished
  expect verdict_of([400, 400, 400, 400]) == :stuck
  expect judge(failing_at([400, 400, 400]), Rules { stuck_after: 2 }) == :stuck
  expect judge(failing_at([400, 400, 400, 400]), Rules { stuck_after: each(4, Int.max_value()) })
    == :unfinished
}

test "getting farther by a single byte is slow, however often it fails" {
  expect verdict_of([400, 401, 402, 403, 404]) == :slow
  expect verdict_of([400, 400, 400, 400, 401]) == :slow
}

test "failing at different places is a weak link" {
  expect verdict_of([800, 200, 500, 300]) == :repeating
  expect verdict_of([800, 500, 200, 200, 200]) == :repeating
}

test "a weak link doesn't hide a stuck batch" {
  expect verdict_of([400, 400, 90, 400, 250, 400, 30]) == :stuck
}

test "an old attempt that went farther hides a stuck batch only for a while" {
  expect verdict_of([800, 500] + List.filled(11, 200)) == :repeating
  expect verdict_of([800, 500] + List.filled(12, 200)) == :stuck
}

test "the same place allows for a little blur" {
  expect verdict_of([400, 400, 390, 395]) == :stuck
  expect verdict_of([400, 400, 389, 395]) == :repeating
  expect judge(failing_at([400, 400, 399, 400]), Rules { within: 0 }) == :repeating
  expect judge(failing_at([90_000, 90_000, 24_464, 90_000], 1 << 30), Rules {}) == :stuck
  expect judge(failing_at([90_000, 90_000, 24_463, 90_000], 1 << 30), Rules {}) == :repeating
}

test "an open attempt hasn't failed, and clears a batch only by getting farther" {
  var effort = failing_at([400, 400, 400])
  _ = effort.send(Span { start: 0, end: 400 }, 1)
  expect judge(effort, Rules {}) == :unfinished
  _ = effort.send(Span { start: 0, end: 400 }, 1)
  expect judge(effort, Rules {}) == :stuck
  _ = effort.send(Span { start: 400, end: 500 }, 1)
  expect judge(effort, Rules {}) == :slow
  _ = effort.acknowledge(1000)
  expect judge(effort, Rules {}) == :confirmed
}

// Each attempt sends the whole batch, so only the server's answers tell them apart.
fn kept_in_turn(amounts: [Int]) -> Verdict {
  var effort = Effort.new(1000)
  for kept in amounts {
    _ = effort.send(Span { start: 0, end: 1000 }, 1)
    _ = effort.acknowledge(kept)
    effort.disconnect()
  }

  judge(effort, Rules {})
}

test "what the server kept is part of the place" {
  expect kept_in_turn([100, 200, 300, 400]) == :slow
  expect kept_in_turn([800, 100, 200, 300]) == :repeating
  expect kept_in_turn([300, 300, 300, 300]) == :stuck
}

// The server kept half of the batch, and then dropped it.
fn after_a_drop(size: Size) -> Effort {
  var effort = failing_at([size / 2], size)
  _ = effort.acknowledge(size / 2)
  _ = effort.acknowledge(0)
  effort
}

fn Effort.fail_after(edit self, start: Size, end: Size, kept: Size?) {
  _ = @send(Span { start, end }, 1)
  if kept is some(amount) { _ = @acknowledge(amount) }
  @disconnect()
}

test "a weak link that wins back dropped bytes in small steps isn't stuck" {
  var effort = after_a_drop(10_000_000)
  for start in 0..120_000 by 20_000 { effort.fail_after(start, start + 20_000, start + 20_000) }
  expect judge(effort, Rules {}) == :repeating
}

test "a batch that climbs to the same place after each drop is stuck" {
  var effort = after_a_drop(10_000_000)
  for wall in [39_000, 39_500, 40_000] {
    effort.fail_after(0, 20_000, 20_000)
    effort.fail_after(20_000, wall, wall)
    expect judge(effort, Rules {}) != :stuck or wall == 40_000
    _ = effort.acknowledge(0)
  }

  expect judge(effort, Rules {}) == :stuck
}

test "a batch isn't stuck at a place that its open attempt has passed" {
  var effort = failing_at([800, 200, 200, 200])
  _ = effort.send(Span { start: 0, end: 210 }, 1)
  expect judge(effort, Rules {}) == :stuck
  _ = effort.send(Span { start: 210, end: 700 }, 1)
  expect judge(effort, Rules {}) == :repeating
}

type Stride = Int where 1 <= it <= 20

// Each leg resumes and adds to the server's copy, after up to two attempts that add nothing.
test "a batch that keeps moving isn't stuck, whatever the tolerance" (
  legs: List<(Stride, Bool, Bool)>,
  within: Size?,
) {
  var effort = after_a_drop(100_000), at = 0
  for (stride, fails_once, fails_again) in legs.first_items(50) {
    for _ in 0..Int(fails_once) + Int(fails_again) { effort.fail_after(at, at + stride, none) }
    effort.fail_after(at, at + stride, at + stride)
    at += stride
    expect judge(effort, Rules { stuck_after: 2, within }) != :stuck
  }
}

test "attempts with no answer aren't credited with what the server turns out to have dropped" {
  var effort = Effort.new(1000)
  answers: List<Size?> = [800, none, none, none, 300, 200]
  for kept in answers { effort.fail_after(0, 1000, kept) }
  expect effort.attempts.map(attempt => attempt.kept) == [800, 0, 0, 0, 300, 200]
  expect judge(effort, Rules {}) == :repeating
}

type Position = Int where 0 <= it <= 400

test "failing at one byte is stuck, wherever attempts start and whichever are answered" (
  kept: Position,
  retries: List<(Position, Bool)>,
) {
  var effort = Effort.new(1000)
  effort.fail_after(0, 401, kept)
  for at, (start, is_answered) in retries {
    effort.fail_after(start, 401, if is_answered { kept } else { none })
    expect (judge(effort, Rules { within: 0 }) == :stuck) == (at >= 2)
  }
}
