// A lot's directory of its groups. It gives each one addresses that are never given out again, and
// counts their objects toward the lot's limit.

import tasks { Notify }
import ./room { Allowance, is_worth_packing }
import ./stripe { Kind, stripe_count }

// Groups of one size and of different kinds, made one after another, are usually the columns of one
// table. So their objects with the same index get the same stripe, and a visit to a row has to
// fetch only one guard from another core. Up to 126 rows of a column miss out on that, so it isn't
// done for small groups.
const min_aligned_size = 4096

// The bytes that an Entry takes.
const entry_cost = 48

internal type Groups {
  pub readonly max_objects: Int,
  pub readonly object_count: Size = 0,
  // How many groups there have ever been, and the address after the last one's.
  pub readonly made: Size = 0,
  pub readonly end: Size = 0,
  // These are in the order that they were made.
  entries: List<Entry> = [],
  entry_allowance: Allowance = Allowance.new(),
  // The names are kept together, since a few scattered ones would each hold on to a page of memory.
  names: List<u8> = [],
  name_allowance: Allowance = Allowance.new(),
  // The memory that packing would save.
  waste: Size = 0,
  // The groups whose free was stopped, and that a later one has to finish.
  stopped: List<Size> = [],
}
  // The objects that count toward the limit are those of the groups that aren't freed.
  claim @object_count == @entries.sum(Entry.counted_size)
  claim @object_count == 0 or @object_count <= @max_objects
  // No two groups share a number or an address, and a later one can't either.
  claim every group in @entries { group.number < @made and group.first + group.size <= @end }
  claim every early in 0..@entries.size {
    every late in early + 1..@entries.size { @entries[early].comes_before(@entries[late]) }
  }
  claim every method {
    @max_objects == old @max_objects and @made >= old @made and @end >= old @end
  }
  // A group that has been freed stays freed.
  claim every method {
    every number in 0..old @made { (old self).has_live(number) or not @has_live(number) }
  }

// A group is known by its number, since one with no objects has no address of its own.
internal type Entry {
  pub readonly number: Size,
  pub readonly first: Size,
  pub readonly size: Size,
  pub readonly kind: Kind,
  pub readonly stage: Stage = :live,
  shift: u8,
  name_at: Size,
  name_size: Size,
}

// A copy of what the directory has on a group.
internal data Group { entry: Entry, name: Text }

internal type Stage =
  | live
  // It's freed, but some stripes may not have been told yet, or packed.
  | freeing
  // Its entry only keeps a place in the list, until that's packed.
  | gone

// The addresses of a group of objects. To line up with the group before, object 0 is `shift` places
// after `first`, and the last `shift` objects wrap round to fill those places.
//
// `to_mutex` is a guess at how far it is from each object's byte to its row's mutex's in the same
// stripe. That mutex is in the group before or else the one after. It's only used to prefetch.
internal data Span {
  lot: Notify,
  number: Size,
  first: Size,
  size: Size,
  shift: Size,
  to_mutex: Int,
} where shift <= size

spec fn Entry.counted_size(self) -> Int {
  if @stage is :live { @size } else { 0 }
}

spec fn Entry.comes_before(self, later: Entry) -> Bool {
  @number < later.number and @first + @size <= later.first
}

internal spec fn Groups.has_live(self, number: Int) -> Bool {
  any group in @entries { group.number == number and group.stage is :live }
}

// No other group has been freed, or has come back.
internal spec fn Groups.differs_only_at(self, before: Groups, number: Int) -> Bool {
  every other: Int {
    other == number or @has_live(other) == before.has_live(other)
  }
}

internal fn Groups.new(max_objects: Int) -> Groups {
  claim result.max_objects == max_objects and result.object_count == 0

  Groups { max_objects }
}

// Returns none if the group would pass the limit.
internal fn Groups.add(edit self, lot: Notify, kind: Kind, name: Str, size: Size) -> Span? {
  claim (result is none) == (old @object_count + size > @max_objects)
  claim if result is none { identical(self, old self) }

  // A group begins where the last one ends, so no byte is unused and no address is used twice.
  claim if result is some(span) {
    (span.lot, span.number, span.first, span.size) == (lot, old @made, old @end, size)
      and (@made, @end, @object_count) == (old @made + 1, old @end + size, old @object_count + size)
      and @entries.size == old @entries.size + 1
      and @entries[..old @entries.size] == old @entries
      and @entries.last() is some(added)
      and (added.number, added.first, added.size) == (span.number, span.first, size)
      and (added.kind, added.stage, Int(added.shift)) == (kind, Stage.live, Int(span.shift))
      and (added.name_at, added.name_size) == (old @names.size, name.size)
      and @names == old @names + name.bytes
  }

  if size > @max_objects - @object_count { return none }
  (number, first) = (@made, @end)
  var shift: Size = 0, to_earlier_mutex: Int? = none
  if @entries.last() is some(last) and last.first + last.size == first {
    if size == last.size and kind != last.kind and size >= min_aligned_size {
      shift = (Int(last.shift) - size).floor_mod(stripe_count)
      if last.kind is :mutex {
        to_earlier_mutex = (last.first + last.shift) - (first + shift)
      }
    }
  }

  name_at = @names.size
  @name_allowance.reserve(edit @names, name.size)
  @names.extend(name)
  @entry_allowance.reserve(edit @entries, 1)
  @entries.push(Entry {
    number,
    first,
    size,
    shift: u8(shift),
    kind,
    name_at,
    name_size: name.size,
  })

  @made += 1
  @end += size
  @object_count += size
  distance = to_earlier_mutex else (size - shift).round_up(stripe_count)
  Span { lot, number, first, size, shift, to_mutex: distance / stripe_count }
}

// Returns none for a group that's gone.
internal fn Groups.numbered(self, number: Int) -> Entry? {
  claim (result?.stage == :live) == @has_live(number)

  @entries[try @find(number)]
}

// Returns the group that has an address, unless that's gone.
internal fn Groups.holding(self, address: Int) -> Entry? {
  claim (result is not none) == @entries.any(group => group.holds(address))
  claim if result is some(group) { @entries.has(group) and group.holds(address) }

  group = try @entries.get(@entries.partition_point(each => each.first <= address) - 1)
  if group.holds(address) { group } else { none }
}

internal fn Groups.with_name(self, entry: Entry) -> Group {
  Group { entry, name: entry.name_in(@names).utf8() else panic("a name is text") }
}

// Stops counting a group's objects, and returns false if that has been done already.
internal fn Groups.begin_freeing(edit self, number: Int) -> Bool {
  claim result == (old self).has_live(number)
  claim not @has_live(number) and @differs_only_at(old self, number)
  claim if not result { identical(self, old self) }

  at = @find(number) else return false
  if @entries[at].stage is not :live { return false }
  @object_count -= @entries[at].size
  @entries[at].stage = :freeing
  true
}

internal fn Groups.note_stopped_free(edit self, number: Size) {
  claim identical(self, Groups { ..old self, stopped: @stopped })

  _ = @stopped.push_unique(number)
}

// Returns the number of the latest group whose free was stopped, until `forget` is called for it.
internal fn Groups.last_stopped_free(self) -> Size? { @stopped.last() }

// Forgets a freed group, once every stripe has been told and packed.
internal fn Groups.forget(edit self, number: Int) {
  claim @object_count == old @object_count
  claim every other: Int { @has_live(other) == (old self).has_live(other) }

  // Stopped frees are finished from the end of the list, so this needs no search. A group that's
  // listed earlier stays until its turn comes, and finishing its free again then does nothing.
  if @stopped.last() == number { @stopped = copy @stopped[..@stopped.size - 1] }
  at = @find(number) else return
  if @entries[at].stage is :live { panic("a group is freed before it's forgotten") }
  @entries[at].stage = :gone
  @waste += entry_cost + @entries[at].name_size
  if is_worth_packing(@waste, @entries.size * entry_cost + @names.size) { @pack() }
}

fn Groups.pack(edit self) {
  claim @object_count == old @object_count
  claim every number: Int { @has_live(number) == (old self).has_live(number) }

  @entries.retain(group => group.stage is not :gone)
  pack_names(edit @names, edit @entries)
  @entry_allowance.shrink(edit @entries)
  @name_allowance.shrink(edit @names)
  @waste = 0
}

fn pack_names(edit names: List<u8>, edit entries: [Entry]) {
  claim every at, entry in entries {
    entry == Entry { ..(old entries)[at], name_at: entry.name_at }
  }

  var kept = List<u8>()
  kept.reserve_exact(entries.sum(entry => entry.name_size))
  for edit entry in entries {
    kept.extend(entry.name_in(names))
    entry.name_at = kept.size - entry.name_size
  }

  names = kept
}

// Returns the position of a group's entry, unless the group is gone.
fn Groups.find(self, number: Int) -> Size? {
  claim every at, group in @entries {
    (result == at) == (group.number == number and group.stage is not :gone)
  }

  claim if result is some(at) { at < @entries.size }

  at = @entries.partition_point(each => each.number < number)
  group = try @entries.get(at)
  if group.number == number and group.stage is not :gone { at } else { none }
}

fn Entry.name_in(self, names: [u8]) -> [u8] { names[@name_at..@name_at + @name_size] }

internal fn Entry.holds(self, address: Int) -> Bool {
  @stage is not :gone and @first <= address < @first + @size
}

// Returns how many objects were made before this one. That's one of its own group's addresses too.
internal fn Entry.serial_number(self, address: Int) -> Int {
  @first + index_at(address - @first, @size, @shift)
}

internal inline fn Span.address_of(self, index: Int) -> Int {
  require 0 <= index < @size
  claim @first <= result < @first + @size

  // No other index of the group has that address.
  claim index_at(result - @first, @size, @shift) == index

  place = index + @shift
  @first + if place < @size { place } else { place - @size }
}

// Returns the index of the object that's `place` addresses into its group.
fn index_at(place: Int, size: Size, shift: Size) -> Int {
  if place < shift { place - shift + size } else { place - shift }
}
