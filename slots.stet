// Holds items under numbers that don't change, in memory that follows how many there are.
//
// An item starts in a list, where it's quick to find. But a list can't shrink past its last item,
// so when most of a crowd has left, the stragglers move to a map and a new list begins.

import ./room { Peak, is_mostly_empty }

internal type Slots<T: Owned> {
  // These are numbered from `first`, and the stragglers have lower numbers.
  recent: List<Slot<T>> = [],
  first: Size = 0,
  first_vacant: Size? = none,
  recent_count: Size = 0,
  stragglers: Map<Int, T> = Map(),
  straggler_peak: Peak = Peak.new(),
}
  claim @recent_count == @recent.count(slot => slot is :used(_))
  claim every slot: Int { slot < @first or not @stragglers.has(slot) }

// A vacant slot has the position of the next one.
type Slot<T: Owned> = vacant(Size?) | used(T)

// This is opaque so that a caller's proofs needn't know where an item is.
internal spec fn Slots.item(self, slot: Int) -> T? {
  opaque
  @get(slot)
}

// Every other slot has the same item.
internal spec fn Slots.differs_only_at(self, before: Slots<T>, slot: Int) -> Bool {
  every other: Int { other == slot or identical(@item(other), before.item(other)) }
}

internal fn Slots.new() -> Slots<T> {
  claim every slot: Int { result.item(slot) is none }

  Slots {}
}

internal fn Slots.size(self) -> Int {
  claim if result == 0 {
    every slot: Int { @item(slot) is none }
  }

  @recent_count + @stragglers.size
}

internal inline fn Slots.get(self, slot: Int) -> edit T? {
  if slot < @first { return @straggler(slot) }
  if edit @recent.get(slot - @first) is some(:used(item)) { item } else { none }
}

internal inline fn Slots.at(self, slot: Size) -> edit T {
  @get(slot) else panic("a slot isn't used after its item is removed")
}

// This keeps the map's lookup out of `get`, which a handoff calls many times.
fn Slots.straggler(self, slot: Int) -> edit T? { @stragglers.get(slot) }

internal fn Slots.find_where(self, is_wanted: pure fn(T) -> Bool) -> Size? {
  claim if result is some(slot) { @item(slot) is some(item) and is_wanted(item) }

  for slot, item in @stragglers {
    if is_wanted(item) { return slot }
  }

  @first + try @recent.find_where(slot => slot is :used(item) and is_wanted(item))
}

// Returns the slots of all the items.
internal fn Slots.used(self) -> List<Int> {
  claim every slot: Int { @item(slot) is none or result.has(slot) }

  var slots = @stragglers.keys()
  for at, slot in @recent {
    if slot is :used(_) { slots.push(@first + at) }
  }

  slots
}

internal fn Slots.add(edit self, take item: T) -> Size {
  claim (old self).item(result) is none and identical(@item(result), item)
  claim @differs_only_at(old self, result)

  @recent_count += 1
  at = @first_vacant else {
    @recent.push(:used(item))
    return @first + @recent.size - 1
  }

  :vacant(next) = @recent[at] else panic("only vacant slots are listed as vacant")
  @first_vacant = next
  @recent[at] = :used(item)
  @first + at
}

internal fn Slots.remove(edit self, slot: Size) {
  require @get(slot) is not none
  claim @item(slot) is none and @differs_only_at(old self, slot)

  if slot < @first {
    _ = @stragglers.swap_remove(slot)
    if @straggler_peak.should_shrink(@stragglers.size) { @stragglers.shrink_to_fit() }
    return
  }

  @recent[slot - @first] = :vacant(@first_vacant)
  @first_vacant = slot - @first
  @recent_count -= 1
  if is_mostly_empty(@recent_count, @recent.size) { @begin_new_list() }
}

fn Slots.begin_new_list(edit self) {
  claim every slot: Int { identical(@item(slot), (old self).item(slot)) }

  first = @first
  @first += @recent.size
  for at, slot in take replace(edit @recent, []) {
    invariant every other: Int {
      identical(
        @stragglers.get(other),
        if other < first + at { (old self).get(other) } else { none },
      )
    }

    if take slot is :used(item) { @stragglers[first + at] = item }
  }

  @first_vacant = none
  @recent_count = 0
}
