import sim

test "a crowd of conditions gives its memory back, so the next has to ask for as much" {
  var audiences = Audiences.new(), sizes = List<Int>()
  for _ in 0..2 {
    sizes.push(sim.bytes_allocated(() => for n in 1..=1000 { audiences.add(n, QueueId(-n)) }))
    for n in 1..=1000 {
      if n % 500 != 0 { audiences.remove(n, QueueId(-n)) }
    }

    expect audiences.first_between(0, 500) is none
      and audiences.first_between(0, 501) == QueueId(-500)
  }

  // A pair is two numbers.
  expect sizes.all(size => size >= 900 * 16)
}
