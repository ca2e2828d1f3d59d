// A set of positions in a batch, which is how a resent byte is told from a new one.
import ./log { Span }

pub type ByteSet { spans: List<Span> = [] }
  // The spans are in order, with a gap between any two.
  claim every later in 0..@spans.size {
    every earlier in 0..later { @spans[earlier].end < @spans[later].start }
  }

pub fn ByteSet.new() -> ByteSet { ByteSet {} }

pub spec fn ByteSet.has(self, byte: Int) -> Bool {
  any span in @spans { span.start <= byte < span.end }
}

pub fn ByteSet.add(edit self, span: Span) {
  claim every byte: Int {
    @has(byte) == ((old self).has(byte) or span.start <= byte < span.end)
  }

  // The spans from `first` up to `past` overlap or touch the new one, so they merge with it.
  first = @spans.partition_point(each => each.end < span.start)
  past = @spans.partition_point(each => each.start <= span.end)
  if first == past { return @spans.insert(first, span) }

  @spans[first] = Span {
    start: min(span.start, @spans[first].start),
    end: max(span.end, @spans[past - 1].end),
  }

  @spans.remove_range(first + 1, past)
}

pub fn ByteSet.remove_below(edit self, limit: Size) {
  claim every byte: Int { @has(byte) == ((old self).has(byte) and byte >= limit) }

  @spans.remove_range(0, @spans.partition_point(span => span.end <= limit))
  if @spans.first() is some(first) and first.start < limit {
    @spans[0] = Span { start: limit, end: first.end }
  }
}

pub fn ByteSet.has_all_below(self, end: Size) -> Bool {
  claim result == every byte in 0..end { @has(byte) }

  first = @spans.first() else return end == 0
  end == 0 or (first.start == 0 and first.end >= end)
}

// How many of the bytes from `start` up to, but not including, `end` are in the set.
pub spec fn ByteSet.members_between(self, start: Int, end: Int) -> Int {
  range_list(start, end).count(byte => @has(byte))
}

pub spec fn ByteSet.member_count(self) -> Int { @members_between(0, Size.largest()) }

pub fn ByteSet.count_between(self, start: Size, end: Size) -> Size {
  require start <= end

  claim result == @members_between(start, end)
  claim (result == end - start) == every byte in start..end { @has(byte) }
  claim (result == 0) == every byte in start..end { not @has(byte) }

  first = @spans.partition_point(span => span.end <= start)
  var count = 0, counted_to = start
  for at in first..@spans.size {
    invariant start <= counted_to <= end and count == @members_between(start, counted_to)
    invariant (count == counted_to - start) == every byte in start..counted_to { @has(byte) }
    invariant (count == 0) == every byte in start..counted_to { not @has(byte) }
    invariant every earlier in 0..at { min(@spans[earlier].end, end) <= counted_to }

    span = @spans[at]
    if span.start >= end { break }
    from = max(span.start, start)
    to = min(span.end, end)
    proof count_gap(self, start, counted_to, from)
    count += to - from
    counted_to = to
  }

  proof count_gap(self, start, counted_to, end)
  count
}

// A run of bytes that aren't in the set adds nothing to a count.
proof fn count_gap(set: ByteSet, start: Int, from: Int, to: Int) {
  require start <= from <= to
  require every byte in from..to { not set.has(byte) }

  claim set.members_between(start, to) == set.members_between(start, from)
}

// Adding the bytes from `start` up to `end` raises a count by those of them that were new.
pub proof fn count_after_adding(was: ByteSet, now: ByteSet, start: Int, end: Int) {
  require 0 <= start <= end <= Size.largest()
  require every byte: Int { now.has(byte) == (was.has(byte) or start <= byte < end) }

  claim now.member_count() == was.member_count() + end - start - was.members_between(start, end)

  // The count splits into the bytes before the new ones, among them and after them.
  prove now.members_between(0, start) == was.members_between(0, start)
  prove now.members_between(start, end) == end - start
  prove now.members_between(end, Size.largest()) == was.members_between(end, Size.largest())
}
