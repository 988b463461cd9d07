// Makes the call that its argument names, on an object from another lot. test/wrong_lot.sh runs it.
import parking { Condition, Event, Mutex }
import tasks

type Objects { mutex: Mutex, condition: Condition, event: Event }

fn new_objects() -> Objects {
  Objects {
    mutex: Mutex.new("mutex"),
    condition: Condition.new("changed"),
    event: Event.new("event"),
  }
}

type Call =
  | lock
  | lock_urgently
  | try_lock
  | wait
  | notify_one
  | notify_all
  | is_set
  | set
  | wait_for_event
  | run_once

fn main() {
  call = Call.from_name("{Env.args()[0]}") else panic("no such call")
  stranger = with parking.Lot = parking.new_lot() { new_objects() }
  with parking.Lot = parking.new_lot() {
    // These have the same addresses as the strangers.
    own = new_objects()
    tasks.isolated(() => match call {
      :lock => stranger.mutex.lock().unlock()
      :lock_urgently => stranger.mutex.lock_urgently().unlock()
      :try_lock => if stranger.mutex.try_lock() is not none { Console.print("locked") }
      :wait => stranger.condition.wait(own.mutex.lock(), 0s).unlock()
      :notify_one => _ = stranger.condition.notify_one()
      :notify_all => _ = stranger.condition.notify_all()
      :is_set => _ = stranger.event.is_set()
      :set => _ = stranger.event.set()
      :wait_for_event => stranger.event.wait(0s)
      :run_once => _ = stranger.event.run_once(() => {})
    }) catch tasks.StopReport(_) {
      Console.print("stopped")
    }

    is_untouched = own.mutex.try_lock() is not none
      and not own.event.is_set()
      and parking.sleeper_count() == 0
      and parking.hottest(9).is_empty()
    if is_untouched { Console.print("untouched") }
  }
}
