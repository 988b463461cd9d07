// The steps on a lot's directory of groups, which its first stripe keeps.

part of stripe

// The first argument of each of these steps. In any other stripe they would find no groups.
internal const directory = 0

internal fn Stripe.has_had_groups(self, _directory: Int) -> Bool { @groups.made > 0 }

internal fn Stripe.object_count(self, _directory: Int) -> Size { @groups.object_count }

// Returns none if the group would pass the limit.
internal fn Stripe.reserve(edit self, _directory: Int, kind: Kind, name: Str, size: Size) -> Span? {
  claim (result is none) == (old @groups.object_count + size > @groups.max_objects)
  claim if result is none { identical(self, old self) }
  claim if result is some(span) {
    (span.first, span.size, span.lot) == (old @groups.end, size, @lot)
  }

  @groups.add(@lot, kind, name, size)
}

// Stops counting a group's objects, and returns false if that has been done already.
internal fn Stripe.begin_freeing(edit self, _directory: Int, number: Int, lot: Notify) -> Bool
    fails WrongLot {
  claim fails == (lot != @lot)
  claim if succeeds {
    result == (old @groups).has_live(number) and not @groups.has_live(number)
  }

  @check_lot(lot)
  @groups.begin_freeing(number)
}

// What a lot has left to do. Reporting it here saves every free a step.
internal data Backlog { has_stopped_frees: Bool }

internal fn Stripe.forget_group(edit self, _directory: Int, number: Int) -> Backlog {
  @groups.forget(number)
  Backlog { has_stopped_frees: @groups.last_stopped_free() is not none }
}

internal fn Stripe.note_stopped_free(edit self, _directory: Int, number: Size) {
  @groups.note_stopped_free(number)
}

internal fn Stripe.last_stopped_free(self, _directory: Int) -> Size? { @groups.last_stopped_free() }

internal fn Stripe.is_group_freed(self, _directory: Int, number: Int, lot: Notify) -> Bool
    fails WrongLot {
  claim fails == (lot != @lot)
  claim if succeeds { result != @groups.has_live(number) }

  @check_lot(lot)
  @groups.numbered(number)?.stage != :live
}

// These three return none once the group is gone. By then its objects' counts have it.
internal fn Stripe.entry_of(self, _directory: Int, address: Int) -> Entry? {
  @groups.holding(address)
}

internal fn Stripe.group_numbered(self, _directory: Int, number: Int) -> Group? {
  @groups.with_name(try @groups.numbered(number))
}

internal fn Stripe.group_of(self, _directory: Int, address: Int) -> Group? {
  @groups.with_name(try @groups.holding(address))
}
