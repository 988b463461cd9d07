// A free has four stages.
// 1. It *begins* in the directory, where the group stops counting.
// 2. It *sweeps* the stripes, which frees the group's bytes and wakes their waiters.
// 3. It *packs* the stripes that then have enough waste.
// 4. It has the directory *forget* the group.
//
// If its job is stopped, a cleanup finishes the sweep, and leaves the rest to the lot's next free.

part of parking

// Frees a group in the rest of the stripes, if a thread is stopped halfway.
unique type Sweep { number: Size } cleanup sweep_after_stop(number)

// Returns true if this is the first call for the group.
fn free_group(number: Size, lot: Notify) -> Bool {
  claim result == (Lot.begin_freeing(directory, number) returned true)
  claim sweep(number) called

  is_first = Lot.begin_freeing(directory, number, lot) catch _ { panic_in_wrong_lot() }

  // A later caller sweeps too, since it mustn't return while the first is still on its way.
  under_way = Sweep { number }
  sweep_and_pack(number)
  backlog = Lot.forget_group(directory, number)
  under_way.cancel_cleanup()
  if backlog.has_stopped_frees { finish_stopped_frees() }
  is_first
}

fn finish_stopped_frees() {
  while Lot.last_stopped_free(directory) is some(number) {
    sweep_and_pack(number)
    _ = Lot.forget_group(directory, number)
  }
}

// Packing can take seconds in a large lot, so none is done until every stripe has been swept.
inline fn sweep_and_pack(number: Size) {
  for address in sweep(number) { Lot.pack(address) }
}

// After a stop a cleanup has little time, so this leaves the packing to the lot's next free. Waking
// a huge crowd may still take too long, and then the new Sweep carries on, with time of its own.
fn sweep_after_stop(number: Size) {
  claim Lot.pack never called

  under_way = Sweep { number }
  Lot.note_stopped_free(directory, number)
  _ = sweep(number)
  under_way.cancel_cleanup()
}

// Frees a group's objects and wakes their waiters, and returns an address in each stripe that's
// then worth packing. Any number of threads can run this at once, or again.
fn sweep(number: Size) -> List<Int> {
  group = Frozen.of(Lot.group_numbered(directory, number) else return [])
  Entry { first, size, kind, .. } = group.entry
  var wasteful = List<Int>()
  for share in shares_of(first, size) {
    if Lot.free(share.last, share, group).is_worth_packing { wasteful.push(share.last) }
    if kind is not :condition { continue }

    // A condition's listeners sleep in their mutex's stripe. One that gets there after this finds
    // the condition freed by itself.
    for (condition, mutex) in Lot.bindings_in(share.last, share) {
      Lot.close_condition(mutex, condition)
    }
  }

  wasteful
}

fn is_group_freed(span: Span) -> Bool {
  Lot.is_group_freed(directory, span.number, span.lot) catch _ { panic_in_wrong_lot() }
}

fn free_object(address: Int, lot: Notify) -> Bool {
  if Lot.label(directory).lot != lot { panic_in_wrong_lot() }
  group = Lot.entry_of(directory, address) else {
    // The group is forgotten, so there's none to give `free_group`. But even a repeated free has to
    // give back the memory that stopped ones left.
    finish_stopped_frees()
    return false
  }

  if group.size > 1 and group.stage is :live {
    panic("an object in a larger group was freed by itself")
  }

  free_group(group.number, lot)
}

fn is_object_freed(address: Int, lot: Notify) -> Bool {
  Lot.is_freed(address, lot) catch _ { panic_in_wrong_lot() }
}
