type Position = Int where 0 <= it <= 24
type Length = Int where 1 <= it <= 8

test "counts agree with a plain set" (additions: List<(Position, Length)>, limit: Position) {
  var bytes = ByteSet.new(), model = Set<Int>()
  for (start, length) in additions {
    bytes.add(Span { start, end: start + length })
    for byte in start..start + length { model.add(byte) }
  }

  if each(false, true) {
    bytes.remove_below(limit)
    model.retain(byte => byte >= limit)
  }

  for start in 0..=32 {
    for end in start..=32 {
      expect bytes.count_between(start, end) == model.count(byte => start <= byte < end)
    }
  }
}

test "spans that touch are merged, so an upload in order takes one" {
  var bytes = ByteSet.new()
  for start in [0, 20, 10, 30] { bytes.add(Span { start, end: start + 10 }) }
  expect bytes.spans == [Span { start: 0, end: 40 }]
}
