// Stops jobs by a limit on processor time, at full size. test/stopped_jobs.sh runs each trial in a
// process of its own.
import parking { Event, Events }
import tasks

fn insist(holds: Bool, rule: Str) {
  if not holds { panic("broken: {rule}") }
}

// Runs a job with 50 ms of processor time, which may or may not be enough.
fn run_limited(job: concurrent fn() fails parking.Interrupted) {
  tasks.isolated(tasks.Limits { cpu: :total(50ms) }, job) catch tasks.StopReport(_) {}
}

fn compute_forever() {
  loop { _ = Clock.monotonic() }
}

locked port Bank = Accounts { pay_a_cent, pay_slowly, all_have }

type Accounts { balances: List<Int> = List.filled(1000, 0) }

fn Accounts.pay_a_cent(edit self) {
  for edit balance in @balances { balance += 1 }
}

fn Accounts.pay_slowly(edit self) {
  start = Clock.monotonic()
  while Clock.monotonic() - start < 100ms {}
  @pay_a_cent()
}

fn Accounts.all_have(self, cents: Int) -> Bool { @balances.all(balance => balance == cents) }

fn retried_payments() {
  paid = Events.new("paid", 2_000_000)
  while not paid.at(paid.size() - 1).is_set() {
    run_limited(() => for n in 0..paid.size() { paid.at(n).run_once(() => Bank.pay_a_cent()) })
  }

  insist(Bank.all_have(2_000_000), "each payment is made once")
}

// The job passes its limit during the payment, so it's stopped just after its initializer returns.
fn a_slow_payment() {
  paid = Event.new("paid")
  for _ in 0..3 {
    run_limited(() => { paid.run_once(() => Bank.pay_slowly()) })
  }

  insist(Bank.all_have(1) and paid.is_set(), "an initializer that has returned isn't run again")

  endless = Event.new("endless")
  run_limited(() => { endless.run_once(compute_forever) })
  insist(not endless.is_set(), "an initializer that's stopped doesn't set its event")
  insist(endless.run_once(0s, () => Bank.pay_a_cent()) and Bank.all_have(2), "the next one runs")
}

type Trial = payments | slow_payment

fn main() {
  with parking.Lot = parking.new_lot(), Bank = Accounts {} {
    match Trial.from_name("{Env.args()[0]}") else panic("no such trial") {
      :payments => retried_payments()
      :slow_payment => a_slow_payment()
    }
  }
}
