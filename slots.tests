import random

test "items keep their numbers as crowds come and go" (seed: u32) {
  var rng = random.new(seed), slots = Slots<Int>.new(), model = List<(Size, Int)>(), added = 0
  for _ in 0..8 {
    target = rng.below(1 << rng.below(9))
    while model.size != target {
      // A crowd that's leaving is still joined now and then.
      if model.size < target or rng.below(8) == 0 {
        added += 1
        model.push((slots.add(added), added))
      } else {
        (slot, _) = model.swap_remove(rng.below(model.size))
        slots.remove(slot)
        expect slots.get(slot) is none
      }

      expect slots.size() == model.size
    }

    expect model.all(((slot, item)) => slots.get(slot) == item)
    expect slots.recent.size <= max(16, 4 * model.size)
  }
}
