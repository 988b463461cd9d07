import random
import sim

type Made { span: Span, stage: Stage = :live }

// A copy has to allocate whatever is kept, though not the list's spare room.
fn Groups.footprint(self) -> Int {
  sim.bytes_allocated(() => { _ = copy self })
}

fn Groups.name_of(self, entry: Entry?) -> Text? { @with_name(try entry).name }

test "a directory agrees with a list of every group that there has been" (seed: u32) {
  var rng = random.new(seed), groups = Groups.new(100), made = List<Made>(), end = 0
  lot = Notify.new()
  for _ in 0..600 {
    count = made.sum(each => if each.stage is :live { Int(each.span.size) } else { 0 })
    expect groups.object_count == count
    if made.is_empty() or rng.below(5) == 0 {
      size = rng.below(3) * rng.below(12)
      added = groups.add(lot, :mutex, "{made.size}", size)
      expect (added is none) == (count + size > 100)
      span = added else continue
      expect span.first == end and span.number == made.size
      end += size
      made.push(Made { span })
      continue
    }

    edit picked = made[rng.below(made.size)]
    Span { number, first, size, .. } = picked.span
    name = if picked.stage is :gone { none } else { "{number}" }
    expect groups.name_of(groups.numbered(number)) == name
    expect every address in first..first + size { groups.name_of(groups.holding(address)) == name }
    expect groups.begin_freeing(number) == (picked.stage is :live)
    if picked.stage is :live { picked.stage = :freeing }
    if rng.below(4) > 0 {
      groups.forget(number)
      picked.stage = :gone
    }
  }
}

test "a directory's memory follows the groups that are left, and their names" {
  var groups = Groups.new(0), rng = random.new(1)
  lot = Notify.new()
  name = "n".repeat(each(0, 1000))
  var spans = List.filled_by(300, _ => groups.add(lot, :event, name, 0) else panic("it fits"))
  rng.shuffle(edit spans)
  for done, span in spans {
    expect groups.begin_freeing(span.number)
    groups.forget(span.number)
    expect groups.footprint() <= (299 - done) * (56 + name.size * 6 / 5) + 1600
  }
}

test "a group isn't lined up with one that isn't its neighbor" {
  var groups = Groups.new(20_000)
  lot = Notify.new()
  _ = groups.add(lot, :mutex, "table", 5000)
  between = try groups.add(lot, :mutex, "between", 1)
  expect groups.begin_freeing(between.number)
  groups.forget(between.number)
  groups.pack()
  expect groups.add(lot, :event, "later", 5000)?.shift == 0
}
