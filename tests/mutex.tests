import parking { Mutex, Mutexes }

with parking.Lot = parking.new_lot()

test "a mutex is held until its guard is dropped" {
  mutex = Mutex.new()
  guard = try mutex.try_lock()
  expect mutex.try_lock() is none
  guard.unlock()
  expect mutex.try_lock() is not none
  expect mutex.try_lock() is not none
}

test "every mutex of every group has its own byte" {
  var guards = List<parking.Guard>()
  groups = [0, 1, 126, 127, 128, 1, 1000].map(size => Mutexes.new(size))
  for group in groups {
    for index in 0..group.size() { guards.push(try group.at(index).try_lock()) }
  }

  for group in groups {
    for index in 0..group.size() { expect group.at(index).try_lock() is none }
  }
}
