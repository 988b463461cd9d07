// Every call that can be given an object or a guard from another lot, whatever state the two lots
// are in. test/wrong_lot.sh makes some of them in a real process.

import parking { Condition, Event, Guard, Mutex, Mutexes }
import runtime
import sim
import tasks
import ./helpers { pause }

// A guard can only get into an isolated call through something shared.
locked port Locker = Kept { remove }

type Kept { guards: List<Guard> }

fn Kept.remove(edit self) -> Guard? { @guards.pop() }

type Objects { mutex: Mutex, spare: Mutex, condition: Condition, event: Event, group: Mutexes }

fn new_objects() -> Objects {
  Objects {
    mutex: Mutex.new("mutex"),
    spare: Mutex.new("spare"),
    condition: Condition.new("changed"),
    event: Event.new("event"),
    group: Mutexes.new("group", 2),
  }
}

type State = idle | event_is_set | crowded

// Runs `work` while a lot is in some state, and expects that to make no difference to the lot.
fn expect_no_change(objects: Objects, state: State, work: concurrent fn()) {
  if state is :event_is_set { objects.event.set() }
  tasks.cancel_when(
    () => {
      pause(1s)
      before = observe(objects)
      work()
      pause(1s)
      expect observe(objects) == before
    },
    () => tasks.each_index(4, role => {
      if state is :crowded {
        sleep_on(objects, role) catch _ {}
      }

      pause(1h)
    }),
  )
}

fn sleep_on(objects: Objects, role: Int) {
  pause(role * 1ms)
  match role {
    0 => objects.condition.wait(objects.mutex.lock()).unlock()
    1 => objects.event.wait()
    else => {
      _guard = objects.mutex.lock()
      pause(1h)
    }
  }
}

fn observe(objects: Objects) -> Text {
  free = [objects.mutex, objects.spare].map(mutex => mutex.try_lock() is not none)
  counts = [parking.sleeper_count(), parking.object_count()]
  "{free} {objects.event.is_set()} {counts} {parking.hottest(9)}"
}

type Call =
  | lock
  | lock_urgently
  | try_lock
  | wait
  | wait_until
  | notify_one
  | notify_all
  | is_set
  | set
  | wait_for_event
  | run_once
  | free_object
  | is_object_freed
  | free_group
  | is_group_freed
  | unlock
  | drop_guard
  | wait_with_guard
  | wait_with_both

fn stranger_guard() -> Guard { Locker.remove() else panic("the test left one there") }

fn make_call(call: Call, own: Objects, stranger: Objects) {
  match call {
    :lock => stranger.mutex.lock().unlock()
    :lock_urgently => stranger.mutex.lock_urgently().unlock()
    :try_lock => _ = stranger.mutex.try_lock() is none
    :wait => stranger.condition.wait(own.spare.lock(), 0s).unlock()
    :wait_until => stranger.condition.wait_until(own.spare.lock(), 0s, () => false).unlock()
    :notify_one => stranger.condition.notify_one()
    :notify_all => stranger.condition.notify_all()
    :is_set => _ = stranger.event.is_set()
    :set => stranger.event.set()
    :wait_for_event => stranger.event.wait(0s)
    :run_once => stranger.event.run_once(() => panic("the initializer ran"))
    :free_object => stranger.mutex.free()
    :is_object_freed => _ = stranger.event.is_freed()
    :free_group => stranger.group.free()
    :is_group_freed => _ = stranger.group.is_freed()
    :unlock => stranger_guard().unlock()
    :drop_guard => { _guard = stranger_guard() }
    :wait_with_guard => own.condition.wait(stranger_guard(), 0s).unlock()
    :wait_with_both => stranger.condition.wait(stranger_guard(), 0s).unlock()
  }
}

// Makes the call in a second lot, whose objects have the same addresses as the strangers.
fn misuse(call: Call, state: State, stranger: Objects, take guards: List<Guard>) {
  with parking.Lot = parking.new_lot(), Locker = Kept { guards } {
    own = new_objects()
    lent = Mutex.new("lent")
    _guard = lent.lock()
    expect_no_change(own, state, () => {
      expect tasks.isolated(() => make_call(call, own, stranger)) fails tasks.StopReport { .. }
      expect runtime.last_stop()?.message
        == "an object was used outside the parking lot that it was made in"
    })

    expect lent.try_lock() is none
  }
}

test "a call in the wrong lot panics in its caller, and leaves both lots as they were"
    with parking.Lot = parking.new_lot() {
  sim.set_max_delay(0ms)

  // A guard's cleanup is tried again after the stop, and refused again.
  sim.allow_panics(2)
  call = each(Call.all)
  needs_guard = call is :unlock | :drop_guard | :wait_with_guard | :wait_with_both
  stranger = new_objects()
  lent = Mutex.new("lent")
  state = each(State.all)
  expect_no_change(stranger, each(State.all), () => {
    misuse(call, state, stranger, if needs_guard { [lent.lock()] } else { [] })
  })

  expect (lent.try_lock() is none) == needs_guard
}
