// A bank with a million accounts, each with its own mutex. Tellers on every core move money between
// them, and one shop gets a quarter of the payments.
import cores
import parking { Condition, Event, Mutex, Mutexes }
import random
import tasks

const account_count = 1_000_000
const opening_balance = 100
const shop = 42
const teller_count = 4
const transfers_each = 2000

// Reading a balance and writing it are separate calls, so only the account's mutex keeps another
// teller from coming between them.
locked port Bank = Books { balance, set_balance, total, sign_off, tellers_left }

type Books { balances: List<Int>, working: Int = teller_count }

fn Books.balance(self, account: Int) -> Int { @balances[account] }

fn Books.set_balance(edit self, account: Int, balance: Int) { @balances[account] = balance }

fn Books.total(self) -> Int { @balances.sum() }

fn Books.sign_off(edit self) { @working -= 1 }

fn Books.tellers_left(self) -> Int { @working }

fn transfer(accounts: Mutexes, from: Int, to: Int) {
  if from == to { return }

  // Everyone locks the lower number first, so two tellers never wait for each other.
  _lower = accounts.at(min(from, to)).lock()
  _higher = accounts.at(max(from, to)).lock()
  paid = Bank.balance(to) + 1

  // Other tasks may run while a mutex is held.
  _ = tasks.sleep(0s)
  Bank.set_balance(to, paid)
  Bank.set_balance(from, Bank.balance(from) - 1)
}

fn main() {
  books = Books { balances: List.filled(account_count, opening_balance) }
  with parking.Lot = parking.new_lot(), Bank = books {
    accounts = Mutexes.new("accounts", account_count)
    doors = Event.new("doors")
    roster = Mutex.new("roster")
    signed_off = Condition.new("signed_off")

    cores.each(teller_count, teller => {
      doors.run_once(() => Console.print("The bank opens with {Bank.total().with_commas()}."))
      var rng = random.new(u64(teller))
      for _ in 0..transfers_each {
        to = if rng.below(4) == 0 { shop } else { rng.below(account_count) }
        transfer(accounts, rng.below(account_count), to)
      }

      guard = roster.lock()
      Bank.sign_off()
      signed_off.notify_all()

      // The first teller waits for the others, and closes up.
      if teller == 0 {
        _guard = signed_off.wait_until(guard, () => Bank.tellers_left() == 0)
        Console.print("The bank closes with {Bank.total().with_commas()}.")
      }
    })

    for contention in parking.hottest(3) { Console.print("{contention}") }
  }
}
