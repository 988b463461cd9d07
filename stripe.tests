// Runs a stripe beside a plain model that's written from the spec's words. Each step is one that a
// thread could take at any moment, so a list of them is one way for threads to interleave.

import random
import sim
import tasks
import ./groups { fake_group }

type Which = Int where 0 <= it < 2
type Object = Int where 0 <= it < 4
type Millis = Int where 0 <= it <= 4

// A step's u8 picks one of the waiting threads.
type Step =
  | lock(Which)
  | lock_urgently(Which)
  | try_lock(Which)
  | unlock(Which)
  | listen(Which)
  | notify_one(Which)
  | notify_all(Which)
  | resume(u8)
  | stop_listening(u8)
  | leave(u8)
  | abandon(u8)
  | pass(Millis)
  | initialize(Which)
  | queue_for_turn(Which)
  | end_turn(Which)
  | set(Which)
  | await(Which)
  | reset_counts
  | free(Object)
  | close_condition(Which)

// Its tally is small, so that a stripe's size mostly depends on its waiters.
fn new_stripe(patience: Duration) -> Stripe {
  new(Notify.new(), patience, tally_capacity: 16, max_objects: 0)
}

// Two mutexes, two events and a condition for each mutex, all in one stripe. The first four are the
// objects that have a lock, which for an event is the turn to initialize it.
fn event_object(which: Which) -> Object { 2 + which }

fn address_of(object: Object) -> Int { object * stripe_count }

fn event_address(which: Which) -> Int { address_of(event_object(which)) }

fn condition_address(which: Which) -> Int { (4 + which) * stripe_count }

// Frees one object as a group of its own.
fn Stripe.free_one(edit self, address: Int, kind: Kind) {
  @free(address, Share { first: address, last: address }, fake_group(kind, "", address, 1))
}

type Stage =
  | wants_notification
  | timed_out
  | wants_lock
  | has_lock
  | wants_event
  | has_event
  | has_failed

// A thread `is_awake` from when its bell is rung until it has looked. It `has_waited` once it has
// found a lock taken, and `is_in_report` from then until the counts are reset.
type Thread {
  seat: Seat,
  which: Object,
  stage: Stage,
  since: Int,
  is_urgent: Bool = false,
  was_chosen: Bool = false,
  is_awake: Bool = false,
  has_waited: Bool = false,
  is_in_report: Bool = false,
}

// The threads are in the order that they began their current stage. A mutex `is_held` if a thread
// that isn't waiting has it.
type Model {
  patience: Int,
  now: Int = 0,
  is_held: [Bool; 4] = [false; 4],
  is_set: [Bool; 4] = [false; 4],
  is_freed: [Bool; 4] = [false; 4],
  threads: List<Thread> = [],
  waits: [Int; 4] = [0; 4],
  time_queued: [Int; 4] = [0; 4],
}

fn Model.oldest(self, which: Object, stage: Stage) -> Size? {
  @threads.find_where(thread => thread.which == which and thread.stage == stage)
}

fn Model.first_urgent(self, which: Object) -> Size? {
  @threads.find_where(thread => {
    thread.which == which and thread.stage == :wants_lock and thread.is_urgent
  })
}

fn Model.holders(self, which: Object) -> Int {
  Int(@is_held[which])
    + @threads.count(thread => thread.which == which and thread.stage == :has_lock)
}

fn Model.count_wait(edit self, at: Size) {
  edit thread = @threads[at]
  if thread.has_waited { return }
  @waits[thread.which] += 1
  (thread.has_waited, thread.is_in_report) = (true, true)
}

fn Model.add_waiter(edit self, seat: Seat, which: Object, stage: Stage, is_urgent: Bool = false) {
  @threads.push(Thread { seat, which, stage, since: @now, is_urgent })
  @count_wait(@threads.size - 1)
}

// Adds the time of each reported wait for a lock that has ended since `before`.
fn Model.add_times(edit self, before: [Thread]) {
  for was in before {
    is_queued = @threads.any(now => now.seat.bell == was.seat.bell and now.stage == :wants_lock)
    if was.stage == :wants_lock and was.is_in_report and not is_queued {
      @time_queued[was.which] += @now - was.since
    }
  }
}

// A free lock goes to its oldest sleeper if that's overdue, or else to its first urgent one.
fn Model.hand_off_if_due(edit self, which: Object) {
  oldest = @oldest(which, :wants_lock) else return
  if @holders(which) > 0 { return }
  is_overdue = @now - @threads[oldest].since >= @patience
  taker = if is_overdue { oldest } else { @first_urgent(which) else return }
  @threads[taker].stage = :has_lock
}

fn Model.try_lock(edit self, which: Object) -> Bool {
  @hand_off_if_due(which)
  if @holders(which) > 0 or @is_freed[which] { return false }
  @is_held[which] = true
  true
}

fn Model.unlock(edit self, which: Object) {
  @is_held[which] = false
  @hand_off_if_due(which)
}

fn Model.notify(edit self, which: Object, was_chosen: Bool) -> Bool {
  thread = @threads.remove(@oldest(which, :wants_notification) else return false)
  @threads.push(Thread { ..thread, stage: :wants_lock, since: @now, was_chosen })
  is_first = @oldest(which, :wants_lock) == @threads.size - 1
  if @holders(which) > 0 or not is_first { @count_wait(@threads.size - 1) }
  @hand_off_if_due(which)
  true
}

// Ends a thread's wait if it has what it waited for.
fn Model.collect(edit self, at: Size) -> Outcome? {
  Thread { which, stage, .. } = @threads[at]
  if stage is not :has_lock | :has_event | :has_failed { return none }
  if stage == :has_lock { @is_held[which] = true }
  _ = @threads.remove(at)
  if stage == :has_failed { :freed } else if @is_set[which] { :set_event } else { :lock }
}

fn Model.give_up(edit self, at: Size) {
  thread = @threads.remove(at)
  if thread.stage is :wants_lock | :has_lock { @hand_off_if_due(thread.which) }
  if thread.was_chosen { _ = @notify(thread.which, true) }
}

fn Model.set(edit self, which: Object) -> Bool {
  if @is_freed[which] { return false }
  for edit thread in @threads {
    if thread.which == which and thread.stage is :wants_event | :wants_lock {
      thread.stage = :has_event
    }
  }

  not replace(edit @is_set[which], true)
}

// All that are waiting fail, but a mutex that was handed over stands, and so does an event that was
// set.
fn Model.free(edit self, which: Object) {
  for edit thread in @threads {
    if thread.which != which { continue }
    if thread.stage is :wants_notification | :wants_lock | :wants_event {
      thread.stage = :has_failed
    }

    if thread.stage == :has_lock and which >= event_object(0) {
      thread.stage = if @is_set[which] { :has_event } else { :has_failed }
    }
  }

  @is_freed[which] = true
}

// Returns the object that a step would begin a wait for.
fn Model.awaited_by(self, step: Step) -> Object? {
  match step {
    :lock(which) | :lock_urgently(which) => which
    :listen(which) => if @is_held[which] { which } else { none }
    :initialize(which) | :queue_for_turn(which) | :await(which) => event_object(which)
    else => none
  }
}

// Wakes each sleeping thread that could go on if it looked, and returns their bells.
fn Model.wake(edit self) -> List<Notify> {
  var bells = List<Notify>()
  for at in 0..@threads.size {
    Thread { seat, which, stage, is_awake, .. } = @threads[at]
    is_next = @holders(which) == 0 and @oldest(which, :wants_lock) == at
    if not is_awake and (stage is :has_lock | :has_event | :has_failed or is_next) {
      @threads[at].is_awake = true
      bells.push(seat.bell)
    }
  }

  bells
}

fn Model.pick(self, pick: u8) -> Size? {
  if @threads.is_empty() { none } else { Int(pick) % @threads.size }
}

// Takes a step in both, and returns whether they gave the same answer.
fn agree_on(step: Step, edit stripe: Stripe, edit model: Model) -> Bool {
  lot = stripe.lot
  match step {
    :lock(which) | :lock_urgently(which) => {
      is_urgent = step is :lock_urgently(_)
      queued = stripe.lock_or_queue(address_of(which), lot, is_urgent)
      is_taken = model.try_lock(which)
      seat = queued else return is_taken
      model.add_waiter(seat, which, :wants_lock, is_urgent)
      return not is_taken
    }
    :try_lock(which) => return stripe.try_lock(address_of(which), lot) == model.try_lock(which)
    :unlock(which) => if model.is_held[which] {
      stripe.unlock(address_of(which), lot)
      model.unlock(which)
    }
    :listen(which) => if model.is_held[which] {
      seat = stripe.unlock_and_listen(address_of(which), lot, condition_address(which))
      model.unlock(which)
      model.threads.push(Thread { seat, which, stage: :wants_notification, since: model.now })
    }
    :notify_one(which) => {
      return stripe.notify_one(0, condition_address(which)) == model.notify(which, true)
    }
    :notify_all(which) => {
      var count = 0
      while model.notify(which, false) { count += 1 }
      return stripe.notify_all(0, condition_address(which)) == count
    }
    :resume(pick) => if model.pick(pick) is some(at) {
      Thread { seat, which, .. } = model.threads[at]
      if model.holders(which) == 0 and model.oldest(which, :wants_lock) == at {
        model.threads[at].stage = :has_lock
      }

      model.threads[at].is_awake = false
      if model.threads[at].stage == :wants_lock { model.count_wait(at) }
      since = model.threads[at].since
      outcome = model.collect(at)
      return match stripe.resume(seat.address, seat.slot) {
        :over(told) => outcome == told
        :waiting(pending) => outcome is none and pending.waited == (model.now - since) * 1ms
      }
    }
    :stop_listening(pick) => if model.pick(pick) is some(at) {
      edit thread = model.threads[at]
      if thread.stage is :wants_event | :has_event { return true }
      if thread.stage == :wants_notification { thread.stage = :timed_out }
      return stripe.stop_listening(0, thread.seat.slot) == (thread.stage != :timed_out)
    }
    :leave(pick) => if model.pick(pick) is some(at) {
      seat = model.threads[at].seat
      outcome = model.collect(at)
      if outcome is none { model.give_up(at) }
      return stripe.leave(0, seat.slot) == outcome
    }
    :abandon(pick) => if model.pick(pick) is some(at) {
      seat = model.threads[at].seat
      model.give_up(at)
      for _ in 0..2 { stripe.abandon(0, seat.slot, seat.bell) }
    }
    :pass(millis) => {
      _ = tasks.sleep(millis * 1ms)
      model.now += millis
    }
    :initialize(which) => {
      event = event_object(which)
      may_begin = not model.is_set[event] and model.try_lock(event)
      return stripe.try_initialize(event_address(which), lot) == may_begin
    }
    :queue_for_turn(which) => {
      event = event_object(which)
      is_over = model.is_set[event] or model.try_lock(event)
      match stripe.queue_for_turn(event_address(which), lot) {
        :over(told) => return is_over and (told is :set_event) == model.is_set[event]
        :waiting(seat) => model.add_waiter(seat, event, :wants_lock)
      }

      return not is_over
    }
    :end_turn(which) => {
      event = event_object(which)
      if model.is_set[event] or model.is_held[event] { stripe.end_turn(event_address(which), lot) }
      if model.is_held[event] and not model.is_set[event] { model.unlock(event) }
    }
    :set(which) => return stripe.set(event_address(which), lot) == model.set(event_object(which))
    :await(which) => {
      event = event_object(which)
      seat = stripe.listen_unless_set(event_address(which), lot) else return model.is_set[event]
      model.add_waiter(seat, event, :wants_event)
      return not model.is_set[event]
    }
    :reset_counts => {
      stripe.reset_wait_counts(0)
      (model.waits, model.time_queued) = ([0; 4], [0; 4])
      for edit thread in model.threads { thread.is_in_report = false }
    }
    :free(which) => {
      stripe.free_one(address_of(which), if which < event_object(0) { :mutex } else { :event })
      model.free(which)
    }
    :close_condition(which) => {
      stripe.close_condition(0, condition_address(which))
      while model.oldest(which, :wants_notification) is some(at) {
        model.threads[at].stage = :has_failed
      }
    }
  }

  true
}

// Returns those of the bells that were rung while `work` ran.
fn bells_rung_by(bells: [Notify], work: fn()) -> List<Notify> {
  bell = bells.first() else {
    work()
    return []
  }

  bell.watch(watch => {
    others = bells_rung_by(bells[1..], work)
    if watch.was_woken() { [bell] + others } else { others }
  })
}

fn check(patience: Millis, steps: [Step]) {
  sim.set_max_delay(0ms)
  var stripe = new_stripe(patience * 1ms), model = Model { patience }
  stripe.add_bytes(condition_address(1))
  for step in steps {
    before = copy model.threads
    bells = before.map(thread => thread.seat.bell)
    rung = bells_rung_by(bells, () => {
      if model.awaited_by(step) is some(which) and model.is_freed[which] {
        expect agree_on(step, edit stripe, edit model) fails Freed {}
      } else {
        expect agree_on(step, edit stripe, edit model)
      }
    })

    // No wakeup is lost, and nobody is woken for nothing.
    woken = model.wake()
    expect rung == bells.filter(bell => woken.has(bell)) and rung.size == woken.size
    expect stripe.sleepers.size() == model.threads.size
    expect stripe.urgent.size()
      == model.threads.count(thread => thread.is_urgent and thread.stage == :wants_lock)
    model.add_times(before)
    for which in 0..4 {
      // The counts are of the waits that began since the last reset, and of nothing else.
      count = stripe.wait_counts(0).counts.get(address_of(which))
      expect (count?.waits else 0) == model.waits[which]
      expect (count?.freed_group is not none) == (model.is_freed[which] and model.waits[which] > 0)
      expect (count?.time_queued else 0s) == model.time_queued[which] * 1ms

      // There's one holder at most, and the byte says so until it's freed.
      expect stripe.is_freed(address_of(which), stripe.lot) == model.is_freed[which]
      if model.is_freed[which] {
        expect model.holders(which) <= 1 and stripe.byte(address_of(which)) == freed
      } else {
        expect model.holders(which) == Int(stripe.has(address_of(which), locked))
        expect stripe.is_set(address_of(which), stripe.lot) == model.is_set[which]
      }

      has_listeners = model.oldest(which, :wants_notification) is not none
      expect (stripe.audiences.first_between(which, which + 1) is not none) == has_listeners

      // Only the oldest sleeper is ever woken to try for a lock, and it always is if that's free.
      next = model.oldest(which, :wants_lock)
      expect stripe.has(address_of(which), has_lock_queue) == (next is not none)
      for at, thread in model.threads {
        if thread.which != which { continue }
        state = stripe.sleepers.at(thread.seat.slot).state
        expect (state == :granted) == (thread.stage == :has_lock)
        expect if state == :roused { next == at }
        expect if thread.is_urgent and thread.stage == :wants_lock { model.holders(which) == 1 }
        expect if next == at and model.holders(which) == 0 { state == :roused }
      }
    }
  }
}

test "a stripe agrees with the model" (patience: Millis, steps: List<Step>) {
  check(patience, steps)
}

// Generated lists are too short to fill both kinds of queue and then empty them.
test "a stripe agrees with the model over a long run" (patience: Millis, seed: u32) {
  var rng = random.new(seed)
  check(patience, List.filled_by(500, _ => {
    which: Which = rng.below(2)
    pick = u8(rng.below(256))
    match rng.below(16) {
      0 | 1 => :lock(which)
      2 | 3 => :try_lock(which)
      4 => :unlock(which)
      5 | 6 => :listen(which)
      7 => :notify_one(which)
      8 => if pick < 64 { :notify_all(which) } else { :stop_listening(pick) }
      9..=11 => :resume(pick)
      12 | 13 => :leave(pick)
      14 => :abandon(pick)
      else => if pick < 32 { :reset_counts } else { :pass(rng.below(3)) }
    }
  }))
}

// Time seldom passes in these runs, so a queue has sleepers on both sides of the patience limit.
test "urgent sleepers agree with the model" (patience: Millis, seed: u32) {
  var rng = random.new(seed)
  check(patience, List.filled_by(300, step => {
    which: Which = if rng.below(4) == 0 { 1 } else { 0 }
    pick = u8(rng.below(256))
    match rng.below(20) {
      0 | 1 => :lock(which)
      2 | 3 => :lock_urgently(which)
      4 => :try_lock(which)
      5..=7 => :unlock(which)
      8 => :listen(which)
      9 => if pick < 64 { :notify_all(which) } else { :notify_one(which) }
      10..=15 => :resume(pick)
      16 => :leave(pick)
      17 => :abandon(pick)
      18 => if pick < 16 { :reset_counts } else { :pass(rng.below(2)) }
      else => if step > 250 { :free(which) } else { :unlock(which) }
    }
  }))
}

test "a sleeper that was woken earlier only goes ahead of an urgent one if it's overdue" {
  var steps: List<Step> = [:lock(0), :lock(0), :unlock(0), :lock(0), :lock_urgently(0)]
  steps.push(:pass(each(1, 2)))
  if each(false, true) { steps.push(:resume(0)) }
  check(2, steps + [:unlock(0), :resume(0), :resume(1), :unlock(0), :resume(0)])
}

// An event is only set once, so these runs are shorter, and seldom set one.
test "events agree with the model while callers queue behind their initializers" (
  patience: Millis,
  seed: u32,
) {
  var rng = random.new(seed)
  check(patience, List.filled_by(80, _ => {
    which: Which = rng.below(2)
    pick = u8(rng.below(256))
    match rng.below(16) {
      0 | 1 => :initialize(which)
      2..=4 => :queue_for_turn(which)
      5 | 6 => :end_turn(which)
      7 => :set(which)
      8 | 9 => :await(which)
      10..=12 => :resume(pick)
      13 => :leave(pick)
      14 => :abandon(pick)
      else => if pick < 32 { :reset_counts } else { :pass(rng.below(3)) }
    }
  }))
}

// An object is only freed once, so these runs first fill the queues, and go on for a while after.
test "a stripe agrees with the model when its objects are freed in use" (
  patience: Millis,
  seed: u32,
) {
  var rng = random.new(seed)
  check(patience, List.filled_by(120, step => {
    which: Which = rng.below(2)
    pick = u8(rng.below(256))
    match rng.below(20) {
      0 | 1 => :lock(which)
      2 => :unlock(which)
      3 | 4 => :listen(which)
      5 => if pick < 64 { :notify_all(which) } else { :notify_one(which) }
      6..=8 => :queue_for_turn(which)
      9 | 10 => :end_turn(which)
      11 => if pick < 64 { :set(which) } else { :await(which) }
      12..=14 => :resume(pick)
      15 => if pick < 128 { :leave(pick) } else { :abandon(pick) }
      16 => if pick < 128 { :stop_listening(pick) } else { :pass(rng.below(3)) }
      17 => if pick < 64 { :close_condition(which) } else { :try_lock(which) }
      else => if step > 40 { :free(rng.below(4)) } else { :initialize(which) }
    }
  }))
}

test "a turn that was handed over ends with the event's last state, even after a crowd has left" {
  var stripe = new_stripe(0s)
  stripe.add_bytes(stripe_count)
  lot = stripe.lot
  expect stripe.try_initialize(0, lot)
  seat = try stripe.lock_or_queue(0, lot)
  stripe.end_turn(0, lot)
  crowd = List.filled_by(each(0, 100), _ => stripe.listen_unless_set(stripe_count, lot))
  for other in crowd { _ = stripe.leave(0, (try other).slot) }
  is_set = each(false, true)
  if is_set { expect stripe.set(0, lot) }
  stripe.free_one(0, :event)
  expect stripe.resume(0, seat.slot) == :over(if is_set { :set_event } else { :freed })
}

test "a cleanup that runs again leaves the slot's next sleeper alone" {
  var stripe = new_stripe(1ms)
  stripe.add_bytes(0)
  lot = stripe.lot
  expect stripe.try_lock(0, lot)
  first = try stripe.lock_or_queue(0, lot)
  stripe.abandon(0, first.slot, first.bell)
  second = try stripe.lock_or_queue(0, lot)
  stripe.abandon(0, first.slot, first.bell)
  expect second.slot == first.slot and stripe.sleepers.first(0) == second.slot
}

test "a lock can't be unlocked if it's free, or on its way to a sleeper" {
  sim.allow_panics(1)
  has_sleeper = each(false, true)
  expect tasks.isolated(() => {
    var stripe = new_stripe(0s)
    stripe.add_bytes(0)
    _ = stripe.try_lock(0, stripe.lot)
    if has_sleeper { _ = stripe.lock_or_queue(0, stripe.lot) }
    for _ in 0..2 { stripe.unlock(0, stripe.lot) }
  }) fails tasks.StopReport { .. }
}

test "a guard from another lot can't unlock this one's mutex" {
  var stripe = new_stripe(1ms)
  stripe.add_bytes(0)
  expect stripe.try_lock(0, stripe.lot)
  expect stripe.unlock_and_listen(0, Notify.new(), 1) fails WrongLot {}
  expect stripe.unlock(0, Notify.new()) fails WrongLot {}
  expect stripe.has(0, locked) and stripe.sleepers.size() == 0
}

test "an event's waiter that's stopped leaves the initializer's lock alone" {
  var stripe = new_stripe(1ms)
  stripe.add_bytes(0)
  lot = stripe.lot
  expect stripe.try_lock(0, lot)
  seat = try stripe.listen_unless_set(0, lot)
  if each(false, true) { expect stripe.set(0, lot) }
  stripe.abandon(0, seat.slot, seat.bell)
  expect stripe.sleepers.size() == 0 and not stripe.try_lock(0, lot)
}

test "a sleeper stops keeping watch in the end, however busy its lock stays" {
  sim.set_max_delay(0ms)
  var stripe = new_stripe(forever)
  stripe.add_bytes(0)
  lot = stripe.lot
  expect stripe.try_lock(0, lot)
  seat = try stripe.lock_or_queue(0, lot)
  for is_lookout in [true, false] {
    stripe.lookouts.note_wakeup(0, Clock.monotonic(), is_crossing: true)
    expect stripe.resume(0, seat.slot) is :waiting(pending) and pending.is_lookout == is_lookout
    _ = tasks.sleep(5ms)
  }
}

test "a crowd of conditions gives its memory back, so the next has to ask for as much" {
  var stripe = new_stripe(1ms)
  stripe.add_bytes(1000 * stripe_count)
  lot = stripe.lot
  var sizes = List<Int>()
  for _ in 0..2 {
    sizes.push(
      sim.bytes_allocated(() => for n in 1..=1000 { _ = stripe.bind(n * stripe_count, lot, 0) })
    )

    for n in 1..=1000 { stripe.unbind(n * stripe_count) }
  }

  // A binding is three numbers.
  expect sizes.all(size => size >= 1000 * 24)
}

// Returns a stripe whose mutex is held and busy, and the seat of a sleeper that keeps watch for it.
fn stripe_with_lookout() -> (Stripe, Seat) {
  sim.set_max_delay(0ms)
  var stripe = new_stripe(forever)
  stripe.add_bytes(0)
  expect stripe.try_lock(0, stripe.lot)
  seat = stripe.queue_at_busy_lock()
  expect seat.is_lookout
  (stripe, seat)
}

fn Stripe.queue_at_busy_lock(edit self) -> Seat {
  @lookouts.note_wakeup(0, Clock.monotonic(), is_crossing: true)
  @lock_or_queue(0, @lot) else panic("the lock is held")
}

type Ending = gets_lock | gives_up | is_stopped

test "however a lookout's wait ends, its thread can have another lookout" {
  var (stripe, seat) = stripe_with_lookout()
  expect not stripe.queue_at_busy_lock().is_lookout
  match each(Ending.all) {
    :gets_lock => {
      stripe.unlock(0, stripe.lot)
      expect stripe.resume(0, seat.slot) is :over(:lock)
    }
    :gives_up => expect stripe.leave(0, seat.slot) is none
    :is_stopped => stripe.abandon(0, seat.slot, seat.bell)
  }

  expect stripe.queue_at_busy_lock().is_lookout
}

test "a lookout that finds its lock stalled makes the others rest" {
  var (stripe, seat) = stripe_with_lookout()
  _ = tasks.sleep(100us)
  expect stripe.resume(0, seat.slot) is :waiting(pending) and not pending.is_lookout
  expect not stripe.queue_at_busy_lock().is_lookout
  _ = tasks.sleep(1ms)
  expect stripe.queue_at_busy_lock().is_lookout
}

// A u8 picks one of the waiting threads.
type EventStep = begin | end_turn | set | listen | look(u8) | leave(u8)

test "an event agrees with two plain flags" (steps: List<EventStep>) {
  var stripe = new_stripe(1ms), is_set = false, is_taken = false, seats = List<Seat>()
  stripe.add_bytes(stripe_count)
  lot = stripe.lot
  for step in steps {
    match step {
      :begin => {
        may_begin = not is_set and not is_taken
        expect stripe.try_initialize(0, lot) == may_begin
        if may_begin { is_taken = true }
      }
      :end_turn => if is_taken {
        stripe.end_turn(0, lot)
        if not is_set { is_taken = false }
      }
      :set => {
        expect stripe.set(0, lot) == not is_set
        is_set = true
      }
      :listen => {
        seat = stripe.listen_unless_set(0, lot)
        expect (seat is none) == is_set
        if seat is some(given) { seats.push(given) }
      }
      :look(pick) => if not seats.is_empty() {
        at = Int(pick) % seats.size
        expect (stripe.resume(0, seats[at].slot) is :over(_)) == is_set
        if is_set { _ = seats.remove(at) }
      }
      :leave(pick) => if not seats.is_empty() {
        outcome = stripe.leave(0, seats.remove(Int(pick) % seats.size).slot)
        expect outcome == if is_set { Outcome.set_event } else { none }
      }
    }

    // The guess at a row's mutex may be anywhere.
    for guess in [-1000, stripe_count, 1 << 40] {
      expect stripe.is_set_beside(0, lot, guess) == is_set
    }

    expect stripe.has(0, locked) == is_taken and stripe.byte(stripe_count) == 0
    expect stripe.sleepers.size() == seats.size
  }
}

// A copy has to allocate whatever the stripe has kept, in any of its fields.
fn Stripe.footprint(self) -> Int {
  sim.bytes_allocated(() => { _ = copy self })
}

type Waiter { seat: Seat, condition: Int? = none }

// Adds a thread that waits for a mutex, an event or a condition, each of which may be its own.
fn Stripe.add_waiter(edit self, edit rng: random.Rng, objects: Int) -> Waiter {
  mutex = 3 * rng.below(objects) * stripe_count
  _ = @try_lock(mutex, @lot)

  // A lock that has been handed to an urgent sleeper isn't this thread's to wait with.
  match rng.below(if @has(mutex, is_handed_over) { 2 } else { 3 }) {
    0 => {
      is_urgent = rng.below(2) == 0
      Waiter { seat: @lock_or_queue(mutex, @lot, is_urgent) else panic("the lock is held") }
    }
    1 => Waiter { seat: @listen_unless_set(mutex + stripe_count, @lot) else panic("it isn't set") }
    else => {
      condition = mutex + 2 * stripe_count
      expect @bind(condition, @lot, mutex)
      Waiter { seat: @unlock_and_listen(mutex, @lot, condition), condition }
    }
  }
}

test "a stripe's memory follows its waiters down, whichever of them stay" (seed: u32) {
  sim.set_max_delay(0ms)
  var rng = random.new(seed), stripe = new_stripe(forever), waiters = List<Waiter>()
  objects = if rng.below(2) == 0 { 1 } else { 1000 }
  stripe.add_bytes(3 * objects * stripe_count)
  at_rest = stripe.footprint()
  for target in [1000, rng.below(200), rng.below(1000), rng.below(5)] {
    while waiters.size < target { waiters.push(stripe.add_waiter(edit rng, objects)) }
    while waiters.size > target {
      Waiter { seat, condition } = waiters.swap_remove(rng.below(waiters.size))
      stripe.abandon(0, seat.slot, seat.bell)
      if condition is some(address) { stripe.unbind(address) }
    }

    expect stripe.footprint() <= at_rest + 4000 + 400 * waiters.size
  }
}

test "counts take memory only as objects are waited for, and a reset gives it all back" {
  var stripe = new(Notify.new(), 1ms, tally_capacity: each(256, 1_000_000_000), max_objects: 0)
  at_rest = stripe.footprint()
  expect at_rest < 1000
  for objects in 1..=300 {
    _ = stripe.count_wait(objects * stripe_count)
    expect stripe.footprint() <= at_rest + 300 + 100 * min(objects, stripe.tally.capacity)
  }

  stripe.reset_wait_counts(0)
  expect stripe.footprint() == at_rest

  // A copy would hide room that's kept but empty. This shows that the counts have to ask for it.
  expect sim.bytes_allocated(() => { _ = stripe.count_wait(0) }) > 0
}
