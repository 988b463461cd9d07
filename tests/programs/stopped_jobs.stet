// Stops jobs by a limit on processor time, at full size. test/stopped_jobs.sh runs each trial in a
// process of its own.
import parking { Event, Events, Mutexes }
import tasks
import ./checks { insist, memory_at_rest }

// Runs a job with 50 ms of processor time, which may or may not be enough.
fn run_limited(job: concurrent fn() fails parking.Interrupted) {
  tasks.isolated(tasks.Limits { cpu: :total(50ms) }, job) catch tasks.StopReport(_) {}
}

fn compute_forever() {
  loop { _ = Clock.monotonic() }
}

locked port Bank = Accounts { pay_a_cent, pay_slowly, all_have }

type Accounts { balances: List<Int> = List.filled(1000, 0) }

fn Accounts.pay_a_cent(edit self) {
  for edit balance in @balances { balance += 1 }
}

fn Accounts.pay_slowly(edit self) {
  start = Clock.monotonic()
  while Clock.monotonic() - start < 100ms {}
  @pay_a_cent()
}

fn Accounts.all_have(self, cents: Int) -> Bool { @balances.all(balance => balance == cents) }

fn retried_payments() {
  paid = Events.new("paid", 2_000_000)
  while not paid.at(paid.size() - 1).is_set() {
    run_limited(() => for n in 0..paid.size() { paid.at(n).run_once(() => Bank.pay_a_cent()) })
  }

  insist(Bank.all_have(2_000_000), "each payment is made once")
}

// The job passes its limit during the payment, so it's stopped just after its initializer returns.
fn a_slow_payment() {
  paid = Event.new("paid")
  for _ in 0..3 {
    run_limited(() => { paid.run_once(() => Bank.pay_slowly()) })
  }

  insist(Bank.all_have(1) and paid.is_set(), "an initializer that has returned isn't run again")

  endless = Event.new("endless")
  run_limited(() => { endless.run_once(compute_forever) })
  insist(not endless.is_set(), "an initializer that's stopped doesn't set its event")
  insist(endless.run_once(0s, () => Bank.pay_a_cent()) and Bank.all_have(2), "the next one runs")
}

// A waiter sleeps for each of the first events while a limited job frees them. 127 are enough to
// have one in each stripe.
fn free_under_waiters(events: Events, waiters: Int = 127) {
  _ = tasks.all(
    () => {
      while parking.sleeper_count() < waiters { insist(tasks.sleep(1ms) is :woke, "they sleep") }
      run_limited(() => { events.free() })
      insist(
        events.is_freed() and every n in 0..1000 { events.at(n).is_freed() },
        "the whole group is freed once the job has ended",
      )
    },
    () => tasks.each_index(waiters, n => {
      events.at(n).wait(2m) catch :freed { return }
      panic("an event was set")
    }),
  )
}

fn memory_after_a_free() -> Int {
  Events.new("small", 1000).free()
  memory_at_rest()
}

fn a_large_free() {
  free_under_waiters(Events.new("rows", 500_000_000))
  insist(memory_after_a_free() < 10_000_000, "the next free gives the memory back")
}

unique type Owner { rows: Mutexes } cleanup rows.free()

fn a_stopped_owner() {
  rows = Mutexes.new("rows", 1_000_000_000)
  run_limited(() => {
    _owner = Owner { rows }
    compute_forever()
  })

  insist(every n in 0..127 { rows.at(n).try_lock() is none }, "a freed mutex can't be locked")
}

// Each of these frees but the last has the other groups to pack.
fn several_stopped_owners() {
  groups = List.filled_by(5, _ => Mutexes.new("rows", 200_000_000))
  run_limited(() => {
    _owners = groups.map(rows => Owner { rows })
    compute_forever()
  })

  insist(groups.all(rows => every n in 0..127 { rows.at(n).is_freed() }), "every group is freed")
  insist(memory_after_a_free() < 10_000_000, "the next free gives the memory back")
}

fn stopped_makers() {
  for _ in 0..5 {
    run_limited(() => {
      _owner = Owner { rows: Mutexes.new("rows", 500_000_000) }
      compute_forever()
    })
  }

  insist(parking.object_count() == 0, "a stopped maker leaves no objects")
  insist(memory_after_a_free() < 10_000_000, "the next free gives the memory back")
}

// After this many frees, the next is the one that makes the stripes worth packing.
fn a_small_free_in_a_large_lot() {
  _ = Mutexes.new("rows", 3_000_000_000)
  for _ in 0..129_043 { Events.new("steps", 1000).free() }
  for _ in 0..3 { free_under_waiters(Events.new("steps", 1000)) }
}

type Trial = payments | slow_payment | large_free | crowd | owner | owners | makers | small_free

fn main() {
  with parking.Lot = parking.new_lot(), Bank = Accounts {} {
    match Trial.from_name("{Env.args()[0]}") else panic("no such trial") {
      :payments => retried_payments()
      :slow_payment => a_slow_payment()
      :large_free => a_large_free()
      :crowd => free_under_waiters(Events.new("rows", 100_000_000), waiters: 1_000_000)
      :owner => a_stopped_owner()
      :owners => several_stopped_owners()
      :makers => stopped_makers()
      :small_free => a_small_free_in_a_large_lot()
    }
  }
}
