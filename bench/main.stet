// Times the package, beside std's semaphore as a lock. Build it with optimization.
import cores
import parking { Condition, Mutex, Mutexes }
import semaphore
import tasks

locked port Permit = semaphore.Semaphore

// Runs `step` on several threads, and prints the wall time for each call of it.
fn time(
  title: Str,
  threads: Int,
  rounds: Int,
  step: concurrent fn(Int, Int) fails parking.Interrupted,
) {
  start = Clock.monotonic()
  cores.each(threads, thread => {
    for round in 0..rounds { step(thread, round) }
  })

  nanos = (Clock.monotonic() - start).micros() * 1000 / (threads * rounds)
  Console.print("{title.pad_end(44)}{threads} threads {nanos.with_commas().pad_start(7)} ns")
}

fn time_broadcast(sleepers: Int) {
  mutex = Mutex.new("hall")
  bell = Condition.new("bell")
  (start, _) = tasks.all(
    () => {
      while parking.sleeper_count() < sleepers and tasks.sleep(1ms) is :woke {}
      began = Clock.monotonic()
      bell.notify_all()
      Console.print("a broadcast to {sleepers.with_commas()} takes {Clock.monotonic() - began}")
      began
    },
    () => tasks.each_index(sleepers, _ => bell.wait(mutex.lock()).unlock()),
  )

  Console.print("all have had the lock after {Clock.monotonic() - start}")
}

fn main() {
  with parking.Lot = parking.new_lot(), Permit = semaphore.Semaphore.new(1) {
    many = Mutexes.new("many", 10_000_000)
    for threads in [1, 4] {
      time(
        "a mutex for each thread",
        threads,
        5_000_000,
        (thread, _) => many.at(thread).lock().unlock(),
      )
      time("ten million mutexes, scattered", threads, 5_000_000, (thread, round) => {
        many.at((round * 1_000_003 + thread * 2_500_017) % many.size()).lock().unlock()
      })

      time("one mutex", threads, 1_000_000, (_, _) => many.at(0).lock().unlock())
      time("one semaphore from std", threads, 200_000, (_, _) => {
        semaphore.with_permit(Permit, () => {}) catch _ { fail parking.Interrupted.canceled }
      })
    }

    time_broadcast(50_000)
  }
}
