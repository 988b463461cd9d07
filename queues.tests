import sim

// With only three queues, random steps often use the same one.
type Line = Int where 0 <= it < 3

// A step's u8 picks one of the items that are in the table.
type Step = add(Line) | move(u8, Line) | step_out(u8) | remove(u8)
type Listed { slot: Size, item: Int, queue: Line? }

fn Queues.drain(edit self, queue: QueueId) -> List<Size> {
  var slots = List<Size>()
  while @first(queue) is some(slot) {
    slots.push(slot)
    @step_out(slot)
  }

  slots
}

test "the queues agree with one plain list" (steps: List<Step>) {
  var queues = Queues<Int>.new(), model = List<Listed>()
  for item, step in steps {
    match step {
      :add(queue) => {
        slot = queues.add(item)
        queues.join(slot, QueueId(queue))
        model.push(Listed { slot, item, queue })
      }
      :move(pick, queue) => if not model.is_empty() {
        listed = model.remove(Int(pick) % model.size)
        queues.step_out(listed.slot)
        queues.join(listed.slot, QueueId(queue))
        model.push(Listed { ..listed, queue })
      }
      :step_out(pick) => if not model.is_empty() {
        at = Int(pick) % model.size
        queue = model[at].queue.take()
        is_last = queue is not none and model.all(listed => listed.queue != queue)
        expect queues.step_out(model[at].slot) == is_last
      }
      :remove(pick) => if not model.is_empty() {
        slot = model.remove(Int(pick) % model.size).slot
        queues.remove(slot)
        expect queues.get(slot) is none
      }
    }

    expect queues.size() == model.size
    expect model.all(listed => queues.at(listed.slot) == listed.item)
    var drained = copy queues
    for queue in 0..3 {
      expected = model.filter(listed => listed.queue == queue).map(listed => listed.slot)
      expect queues.first(QueueId(queue)) == expected.first()
      expect drained.drain(QueueId(queue)) == expected
    }
  }
}

test "a steady turnover of items needs no more memory" {
  var queues = Queues<Int>.new()
  _ = queues.add(0)
  pass_through(edit queues, 0)
  expect sim.bytes_allocated(() => for queue in 0..1000 { pass_through(edit queues, queue) }) == 0
  expect queues.ends.is_empty()
}

fn pass_through(edit queues: Queues<Int>, queue: Int) {
  slot = queues.add(queue)
  queues.join(slot, QueueId(queue))
  queues.remove(slot)
}

test "a crowd's memory is given back when the last of it leaves" {
  var queues = Queues<Int>.new()
  for item in 0..1000 { queues.join(queues.add(item), 7) }
  while queues.first(7) is some(slot) { queues.remove(slot) }
  expect sim.bytes_allocated(() => { _ = copy queues }) < 1000
}
