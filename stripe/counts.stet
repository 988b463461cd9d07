// The counts that reports are made from.

part of stripe

internal data WaitCounts { counts: Map<Int, Count>, margin: Size }

internal type Remains = group(Frozen<Group>) | margin(Size)

// Returns the period that the wait is counted in.
fn Stripe.count_wait(edit self, mutex: Int) -> Size {
  @tally.add_wait(mutex)
  @period
}

// These are read in one step, since a margin only covers the counts of its own moment.
internal fn Stripe.wait_counts(self, _stripe: Int) -> WaitCounts {
  WaitCounts { counts: @tally.counts, margin: @tally.margin }
}

// Returns the group that a freed object's count has kept, or else the margin that now covers it.
internal fn Stripe.remains_of(self, address: Int) -> Remains {
  group = @tally.counts.get(address)?.freed_group else return :margin(@tally.margin)
  :group(group)
}

internal fn Stripe.reset_wait_counts(edit self, _stripe: Int) {
  @tally = Tally.new(@tally.capacity)
  @period += 1
}

internal fn Stripe.sleeper_count(self, _stripe: Int) -> Int { @sleepers.size() }
