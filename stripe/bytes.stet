// Reading and changing an object's state byte.

part of stripe

// The bits of a state byte. Until an event is set, it uses a lock's bits for its initializer's
// turn. A freed object's byte has only the bit `freed`.
const locked: u8 = 1
const has_lock_queue: u8 = 2
const is_bound: u8 = 4
const has_happened: u8 = 8
const had_listeners: u8 = 16

// The lock has been granted to a sleeper that hasn't come for it yet, so nobody may unlock it.
const is_handed_over: u8 = 32

inline fn Stripe.byte(self, address: Int) -> u8 { @states.get(position_of(address)) }

inline fn Stripe.has(self, address: Int, bits: u8) -> Bool {
  claim 0 <= position_of(address) < @states.size()
  claim if (bits & ~flag_bits) == 0 {
    result == @flags(position_of(address)).has_any(flags_in(bits))
  }

  (@byte(address) & bits) != 0
}

// Replaces a byte if it has exactly the bits `from`. Steps try this first for their usual case,
// and do the same the long way if it gives false.
inline fn Stripe.try_swap(edit self, address: Int, from: u8, to: u8) -> Bool {
  spec at = position_of(address)
  claim if result {
    0 <= at < @states.size()
      and @states.size() == (old @states).size()
      and @keeps_bytes_outside(old self, at, at + 1)
      and (old self).flags(at) == flags_in(from)
      and @flags(at) == flags_in(to)
  } else {
    identical(self, old self)
  }

  @states.try_swap(position_of(address), from, to)
}

inline fn Stripe.set_bits(edit self, address: Int, bits: u8) {
  claim not (old self).is_freed_at(address)
  claim @has_changed_bits(old self, position_of(address), bits, true)

  proof bits_change(@states.byte_at(position_of(address)), bits)
  @states.change(position_of(address), cleared: 0, set: bits)
}

inline fn Stripe.clear_bits(edit self, address: Int, bits: u8) {
  claim not (old self).is_freed_at(address)
  claim @has_changed_bits(old self, position_of(address), bits, false)

  proof bits_change(@states.byte_at(position_of(address)), bits)
  @states.change(position_of(address), cleared: bits, set: 0)
}
