// Which of a site's batches are confirmed, and how far they run with no gap.
import sorted { SortedMap }
import ./log { BatchNumber }

// `frontier` never moves back. If it did, a site that uploads all of its old batches again would
// have to step over the later ones after each.
pub type Confirmations {
  pub readonly first_batch: BatchNumber,
  pub readonly batches: Set<Int> = Set(),
  frontier: Int,
  // The batches below the frontier that aren't confirmed.
  reopened: SortedMap<Int, ()> = SortedMap.new(),
}
  claim @first_batch <= @frontier and not @batches.has(@frontier)
  claim @reopened.is_valid()
  claim every batch: Int {
    @reopened.has(batch) == (@first_batch <= batch < @frontier and not @batches.has(batch))
  }

pub fn Confirmations.new(first_batch: BatchNumber) -> Confirmations {
  Confirmations { first_batch, frontier: first_batch }
}

pub fn Confirmations.first_gap(self) -> Int {
  claim @first_batch <= result and not @batches.has(result)
  claim every batch in @first_batch..result { @batches.has(batch) }

  lowest = @reopened.first() else return @frontier
  prove @reopened.has(lowest.key)
  lowest.key
}

pub fn Confirmations.mark(edit self, batch: BatchNumber, is_confirmed: Bool) {
  require batch >= @first_batch

  claim @first_batch == old @first_batch
  claim every other: Int {
    @batches.has(other) == if other == batch { is_confirmed } else { (old @batches).has(other) }
  }

  if is_confirmed {
    @batches.add(batch)
    _ = @reopened.remove(batch)
    while @batches.has(@frontier) { @frontier += 1 }
  } else {
    _ = @batches.swap_remove(batch)
    if batch < @frontier { _ = @reopened.put(batch, ()) }
  }
}
