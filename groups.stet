// A lot's directory of its groups. It gives each one addresses that are never given out again, and
// counts their objects toward the lot's limit.

import tasks { Notify }
import ./room { Allowance, is_worth_packing }
import ./stripe { Kind, stripe_count }

// Groups of one size and of different kinds, made one after another, are usually the columns of one
// table. So their objects with the same index get the same stripe, and a visit to a row has to
// fetch only one guard from another core. Up to 126 rows of a column miss out on that, so it isn't
// done for small groups.
const min_aligned_size = 4096

// The bytes that a Group takes, besides its name's text.
const group_cost = 56

internal type Groups {
  pub readonly max_objects: Int,
  pub readonly object_count: Size = 0,
  // How many groups there have ever been, and the address after the last one's.
  pub readonly made: Size = 0,
  pub readonly end: Size = 0,
  // These are in the order that they were made.
  entries: List<Group> = [],
  allowance: Allowance = Allowance.new(),
  gone_count: Size = 0,
}
  // The objects that count toward the limit are those of the groups that aren't freed.
  claim @object_count == @entries.sum(Group.counted_size)
  claim @object_count == 0 or @object_count <= @max_objects
  // No two groups share a number or an address, and a later one can't either.
  claim every group in @entries { group.number < @made and group.first + group.size <= @end }
  claim every early in 0..@entries.size {
    every late in early + 1..@entries.size { @entries[early].comes_before(@entries[late]) }
  }
  claim every method {
    @max_objects == old @max_objects and @made >= old @made and @end >= old @end
  }

// A group is known by its number, since one with no objects has no address of its own.
internal data Group {
  number: Size,
  name: Text,
  first: Size,
  size: Size,
  shift: u8,
  kind: Kind,
  stage: Stage = :live,
}

internal type Stage =
  | live
  // It's freed, but some stripes may not have been told yet.
  | freeing
  // Its entry only keeps a place in the list, until that's packed.
  | gone

// The addresses of a group of objects. To line up with the group before, object 0 is `shift` places
// after `first`, and the last `shift` objects wrap round to fill those places.
//
// `to_mutex` is a guess at how far it is from each object's byte to its row's mutex's in the same
// stripe. That mutex is in the group before or else the one after. It's only used to prefetch.
internal data Span {
  lot: Notify,
  number: Size,
  first: Size,
  size: Size,
  shift: Size,
  to_mutex: Int,
} where shift <= size

spec fn Group.counted_size(self) -> Int {
  if @stage is :live { @size } else { 0 }
}

spec fn Group.comes_before(self, later: Group) -> Bool {
  @number < later.number and @first + @size <= later.first
}

internal spec fn Groups.has_live(self, number: Int) -> Bool {
  any group in @entries { group.number == number and group.stage is :live }
}

// No other group has been freed, or has come back.
internal spec fn Groups.differs_only_at(self, before: Groups, number: Int) -> Bool {
  every other: Int {
    other == number or @has_live(other) == before.has_live(other)
  }
}

internal fn Groups.new(max_objects: Int) -> Groups {
  claim result.max_objects == max_objects and result.object_count == 0

  Groups { max_objects }
}

// Returns none if the group would pass the limit.
internal fn Groups.add(edit self, lot: Notify, kind: Kind, name: Str, size: Size) -> Span? {
  claim (result is none) == (old @object_count + size > @max_objects)
  claim if result is none { identical(self, old self) }

  // A group begins where the last one ends, so no byte is unused and no address is used twice.
  claim if result is some(span) {
    (span.lot, span.number, span.first, span.size) == (lot, old @made, old @end, size)
      and (@made, @end, @object_count) == (old @made + 1, old @end + size, old @object_count + size)
      and @entries
        == old @entries + [
          Group { number: span.number, name, first: span.first, size, shift: u8(span.shift), kind },
        ]
  }

  if size > @max_objects - @object_count { return none }
  (number, first) = (@made, @end)
  var shift: Size = 0, to_earlier_mutex: Int? = none
  if @entries.last() is some(last) and last.first + last.size == first {
    if size == last.size and kind != last.kind and size >= min_aligned_size {
      shift = (Int(last.shift) - size).floor_mod(stripe_count)
      if last.kind is :mutex {
        to_earlier_mutex = (last.first + last.shift) - (first + shift)
      }
    }
  }

  @allowance.make_room(edit @entries, 1)
  @entries.push(Group { number, name, first, size, shift: u8(shift), kind })
  @made += 1
  @end += size
  @object_count += size
  distance = to_earlier_mutex else (size - shift).round_up(stripe_count)
  Span { lot, number, first, size, shift, to_mutex: distance / stripe_count }
}

// Returns none for a group that's gone.
internal fn Groups.numbered(self, number: Int) -> read Group? {
  claim (result?.stage == :live) == @has_live(number)

  @entries[try @find(number)]
}

// Returns the group that has an address, unless that's gone.
internal fn Groups.holding(self, address: Int) -> read Group? {
  claim (result is not none) == @entries.any(group => group.holds(address))
  claim if result is some(group) { @entries.has(group) and group.holds(address) }

  group = try @entries.get(@entries.partition_point(each => each.first <= address) - 1)
  if group.holds(address) { group } else { none }
}

// Stops counting a group's objects, and returns false if that has been done already.
internal fn Groups.begin_freeing(edit self, number: Int) -> Bool {
  claim result == (old self).has_live(number)
  claim not @has_live(number) and @differs_only_at(old self, number)
  claim if not result { identical(self, old self) }

  at = @find(number) else return false
  if @entries[at].stage is not :live { return false }
  @object_count -= @entries[at].size
  @entries[at].stage = :freeing
  true
}

// Forgets a freed group, once every stripe has been told.
internal fn Groups.finish_freeing(edit self, number: Int) {
  claim @object_count == old @object_count
  claim every other: Int { @has_live(other) == (old self).has_live(other) }

  at = @find(number) else return
  if @entries[at].stage is :live { panic("a group is freed before it's forgotten") }
  @entries[at] = Group { ..@entries[at], name: "", stage: :gone }
  @gone_count += 1
  if is_worth_packing(@gone_count * group_cost, @entries.size * group_cost) { @pack() }
}

fn Groups.pack(edit self) {
  claim @object_count == old @object_count
  claim every number: Int { @has_live(number) == (old self).has_live(number) }

  @entries.retain(group => group.stage is not :gone)
  @allowance.shrink(edit @entries)
  @gone_count = 0
}

// Returns the position of a group's entry, unless the group is gone.
fn Groups.find(self, number: Int) -> Size? {
  claim every at, group in @entries {
    (result == at) == (group.number == number and group.stage is not :gone)
  }

  claim if result is some(at) { at < @entries.size }

  at = @entries.partition_point(each => each.number < number)
  group = try @entries.get(at)
  if group.number == number and group.stage is not :gone { at } else { none }
}

fn Group.holds(self, address: Int) -> Bool {
  @stage is not :gone and @first <= address < @first + @size
}

// Returns how many objects were made before this one. That's one of its own group's addresses too.
internal fn Group.serial_number(self, address: Int) -> Int {
  @first + index_at(address - @first, @size, @shift)
}

internal inline fn Span.address_of(self, index: Int) -> Int {
  require 0 <= index < @size
  claim @first <= result < @first + @size

  // No other index of the group has that address.
  claim index_at(result - @first, @size, @shift) == index

  place = index + @shift
  @first + if place < @size { place } else { place - @size }
}

// Returns the index of the object that's `place` addresses into its group.
fn index_at(place: Int, size: Size, shift: Size) -> Int {
  if place < shift { place - shift + size } else { place - shift }
}
