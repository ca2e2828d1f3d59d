// Which of a site's batches are confirmed, and how far they run with no gap.
import ./log { BatchNumber }

pub type Confirmations {
  pub readonly first_batch: BatchNumber,
  pub readonly batches: Set<Int> = Set(),
  pub readonly first_gap: Int,
}
  claim @first_batch <= @first_gap and not @batches.has(@first_gap)
  claim every batch in @first_batch..@first_gap { @batches.has(batch) }

pub fn Confirmations.new(first_batch: BatchNumber) -> Confirmations {
  Confirmations { first_batch, first_gap: first_batch }
}

pub fn Confirmations.mark(edit self, batch: BatchNumber, is_confirmed: Bool) {
  require batch >= @first_batch

  claim @first_batch == old @first_batch
  claim every other: Int {
    @batches.has(other) == if other == batch { is_confirmed } else { (old @batches).has(other) }
  }

  if is_confirmed {
    @batches.add(batch)
    while @batches.has(@first_gap) { @first_gap += 1 }
  } else {
    _ = @batches.swap_remove(batch)
    @first_gap = min(@first_gap, batch)
  }
}
