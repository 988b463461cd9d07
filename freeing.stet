part of parking

// Frees a group in every stripe when it's dropped, so a thread that's stopped halfway finishes too.
unique type Sweep { number: Size } cleanup sweep(number)

// Returns true if this is the first call for the group.
fn free_group(number: Size, lot: Notify) -> Bool {
  claim result == (Lot.begin_freeing(0, number) returned true)
  claim sweep(number) called

  is_first = Lot.begin_freeing(0, number, lot) catch _ { panic_in_wrong_lot() }

  // A later caller sweeps too, since it mustn't return while the first is still on its way.
  _sweep = Sweep { number }
  is_first
}

// Any number of threads can run this at once, or again.
fn sweep(number: Size) {
  group = Frozen.of(Lot.group_numbered(0, number) else return)
  Entry { first, size, kind, .. } = group.entry

  // These are the group's last addresses in each stripe that it reaches.
  for address in max(first, first + size - stripe_count)..first + size {
    Lot.free(address, group)
    if kind is not :condition { continue }

    // A condition's listeners sleep in their mutex's stripe. One that gets there after this finds
    // the condition freed by itself.
    for (condition, mutex) in Lot.bindings_between(address, first) {
      Lot.close_condition(mutex, condition)
    }
  }

  Lot.finish_freeing(0, number)
}

fn is_group_freed(span: Span) -> Bool {
  Lot.is_group_freed(0, span.number, span.lot) catch _ { panic_in_wrong_lot() }
}

fn free_object(address: Int, lot: Notify) -> Bool {
  if Lot.label(0).lot != lot { panic_in_wrong_lot() }
  group = Lot.entry_of(0, address) else return false
  if group.size > 1 and group.stage is :live {
    panic("an object in a larger group was freed by itself")
  }

  free_group(group.number, lot)
}

fn is_object_freed(address: Int, lot: Notify) -> Bool {
  Lot.is_freed(address, lot) catch _ { panic_in_wrong_lot() }
}
