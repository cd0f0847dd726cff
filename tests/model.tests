// Drives a schedule with arbitrary calls, and checks the rules after each against a record that's
// kept from the caller's side. Many attempts may be out at once, and they end in any order.

import random
import renewals { Attempt, Booking, Item, Plan, Policy, Refusal, Running, Schedule, Status }

// Times are in minutes, and most of them fall inside a slot.
const slot_minutes = 10

fn minute(n: Int) -> Moment { Moment.epoch() + 1m * n }

type Outcome = waiting | out(Attempt, Int) | done

// One registration. `under` is the index of its parent's, if that was unfinished at the time, and
// `awaits` is the same if that's required.
type Record {
  item: Item,
  under: Int?,
  awaits: Int?,
  outcome: Outcome = :waiting,
  last_tried: Int? = none,
  failures: Int = 0,
}

type Model {
  policy: Policy,
  now: Int,
  records: List<Record> = [],
  // The index of each registered item's latest record.
  latest: Map<Text, Int> = Map(),
  capacities: Map<Int, Int> = Map(),
  released: Map<Int, Int> = Map(),
  attempts: List<Attempt> = [],
  first_kept: Int = Int.min_value(),
  // How many waits a change of expiry has begun and ended.
  waits_begun: Int = 0,
  waits_ended: Int = 0,
}

fn Model.slot(self) -> Int { @now.floor_div(slot_minutes) }

fn Model.capacity(self, slot: Int) -> Int {
  if slot < @first_kept { 0 } else { @capacities.get(slot) else @policy.capacity }
}

fn Model.retries(self, record: Record) -> Int { record.item.retries else @policy.retries }

fn Model.after_gap(self, record: Record) -> Int? { (try record.last_tried) + @policy.retry_gap }

// Returns the slot of the last attempt, if the one in `slot` and all but the last retry fail.
fn Model.last_attempt(self, slot: Int, retries: Int) -> Int {
  var at = slot
  for _ in 0..retries {
    at += @policy.retry_gap
    while @capacity(at) == 0 { at += 1 }
  }

  at
}

fn Model.unfinished(self, id: Str) -> Int? {
  index = try @latest.get(id)
  if @records[index].outcome is :done { none } else { index }
}

fn Model.is_held(self, record: Record) -> Bool {
  record.awaits is some(parent) and @records[parent].outcome is not :done
}

fn Model.status(self, id: Str) -> Status? {
  record = @records[try @latest.get(id)]
  match record.outcome {
    :done => :renewed
    :out(attempt, _) => :running(attempt)
    :waiting => if @is_held(record) { :waiting_for_parent } else { :waiting }
  }
}

// The records are in the order of their registration, which a stable sort keeps within a slot.
fn Model.running(self) -> List<Running> {
  running = @records.filter_map(record => {
    :out(attempt, slot) = record.outcome else return none
    Running { attempt, slot_starts: minute(slot * slot_minutes) }
  })

  running.sorted_by(each => each.slot_starts)
}

fn Model.register(edit self, edit schedule: Schedule, item: Item) {
  is_allowed = @unfinished(item.id) is none
    and item.earliest <= item.expires
    and (item.parent is none or (item.parent is some(id) and id != item.id and @latest.has(id)))
  schedule.register(item) catch _ {
    expect not is_allowed
    return
  }

  expect is_allowed
  under = if item.parent is some(id) { @unfinished(id) } else { none }
  awaits = @required_by(item)
  @latest[item.id] = @records.size
  @records.push(Record { item, under, awaits })
}

fn Model.required_by(self, child: Item) -> Int? {
  index = try @unfinished(try child.parent)
  parent = @records[index]
  is_sure_to_miss = minute((@soonest(parent) + 2) * slot_minutes) > child.expires
  if is_sure_to_miss and parent.item.expires >= child.expires { none } else { index }
}

fn Model.soonest(self, record: Record) -> Int {
  var slot = -100
  if @is_held(record) and record.awaits is some(parent) { slot = @soonest(@records[parent]) + 1 }
  while minute(slot * slot_minutes) < record.item.earliest { slot += 1 }
  slot
}

fn Model.change_expiry(edit self, edit schedule: Schedule, ids: [Text], expires: Moment) {
  refusals = ids.filter_map(id => @refusal_of_change(id, expires))
  before = schedule.save()
  schedule.change_expiry(ids, expires) catch e {
    expect refusals.first() == e and schedule.save() == before
    return
  }

  expect refusals.is_empty()
  changed = ids.map(id => @latest[id]).filter(index => @records[index].item.expires != expires)
  for index in changed { @records[index].item.expires = expires }
  for index in 0..@records.size {
    record = @records[index]
    if @unfinished(record.item.id) != index { continue }
    if record.outcome != :waiting or record.failures > 0 { continue }
    if @above(index) is some(parent) and @descends_from(index, changed) {
      @records[index].awaits = @required_by(record.item)
      @waits_begun += Int(record.awaits is none and @records[index].awaits == parent)
      @waits_ended += Int(record.awaits == parent and @records[index].awaits is none)
    }
  }
}

fn Model.refusal_of_change(self, id: Text, expires: Moment) -> Refusal? {
  if not @latest.has(id) { return :unknown_item(id) }
  index = @unfinished(id) else return :already_renewed(id)
  if @records[index].item.earliest > expires { :earliest_after_expiry(id) } else { none }
}

// Returns the record that this one was registered under, unless that's done or removed.
fn Model.above(self, index: Int) -> Int? {
  parent = try @records[index].under
  if @unfinished(@records[parent].item.id) == parent { parent } else { none }
}

fn Model.descends_from(self, index: Int, others: [Int]) -> Bool {
  others.has(index) or (@above(index) is some(parent) and @descends_from(parent, others))
}

fn Model.remove(edit self, edit schedule: Schedule, id: Text) {
  is_allowed = @latest.get(id) is some(index)
    and @records[index].outcome is not :out(_, _)
    and not @latest.any((_, other) => @records[other].awaits == index and @is_held(@records[other]))
  schedule.remove([id]) catch _ {
    expect not is_allowed
    return
  }

  expect is_allowed
  @latest.swap_remove(id)
}

fn Model.set_capacity(edit self, edit schedule: Schedule, slot: Int, capacity: Int) {
  is_allowed = slot >= @first_kept and capacity >= (@released.get(slot) else 0)
  schedule.set_capacity(minute(slot * slot_minutes + 3), capacity) catch _ {
    expect not is_allowed
    return
  }

  expect is_allowed
  @capacities[slot] = capacity
}

fn Model.forget_slots_before(edit self, edit schedule: Schedule, time: Int) {
  schedule.forget_slots_before(minute(time))
  @first_kept = max(@first_kept, time.floor_div(slot_minutes))
}

fn Model.release(edit self, edit schedule: Schedule) {
  slot = @slot()
  due = schedule.plan(minute(@now)).bookings.filter(booking => {
    booking.slot == slot and @status(booking.id) is not some(:running(_))
  })

  attempts = schedule.release(minute(@now))
  expect attempts.map(attempt => attempt.id).sorted() == due.map(booking => booking.id).sorted()
  for attempt in attempts {
    index = @latest[attempt.id]
    record = @records[index]
    expect record.outcome == :waiting and not @is_held(record) and not @attempts.has(attempt)
    expect attempt.number == record.failures + 1
    expect record.item.earliest <= minute(@now) and slot >= (@after_gap(record) else slot)
    @records[index].outcome = :out(attempt, slot)
    @attempts.push(attempt)
    @released.increment(slot)
    expect @released[slot] <= @capacity(slot)
  }
}

fn Model.report(edit self, edit schedule: Schedule, attempt: Attempt, has_succeeded: Bool) {
  is_allowed = @status(attempt.id) == :running(attempt)
  (if has_succeeded {
    schedule.report_success(attempt)
  } else {
    schedule.report_failure(attempt)
  }) catch _ {
    expect not is_allowed
    return
  }

  expect is_allowed
  edit record = @records[@latest[attempt.id]]
  if record.outcome is :out(_, slot) { record.last_tried = slot }
  record.failures += Int(not has_succeeded)
  record.outcome = if has_succeeded { :done } else { :waiting }
}

fn Model.check(self, plan: Plan) {
  unfinished = @latest.keys().filter(id => @unfinished(id) is not none)
  expect plan.bookings.map(booking => booking.id).sorted() == unfinished.sorted()
  expect plan.bookings.map(booking => booking.slot).is_sorted()
  expect plan.at_risk.map(warning => warning.expires).is_sorted()

  slots = Map.of(plan.bookings, booking => (booking.id, booking.slot))
  var loads = copy @released
  for booking in plan.bookings {
    record = @records[@latest[booking.id]]
    item = record.item
    ends = minute((booking.slot + 1) * slot_minutes)
    expect booking.starts == minute(booking.slot * slot_minutes) and booking.starts >= item.earliest
    if record.outcome is :out(_, slot) {
      expect booking.slot == slot
    } else {
      loads.increment(booking.slot)
      expect booking.slot >= @slot() and loads[booking.slot] <= @capacity(booking.slot)
    }

    var is_after_parent = true
    if @is_held(record) and record.awaits is some(index) {
      parent = @records[index]
      slot = slots[parent.item.id]
      expect slot < booking.slot
      last_retry = @last_attempt(slot, @retries(parent) - parent.failures)
      is_after_parent = max(last_retry, @slot()) < booking.slot
    }

    if record.outcome == :waiting and (record.failures > 0 or @lacks_margin(record, booking.slot)) {
      expect every earlier in @first_slot_after_parent(record, slots)..booking.slot {
        @load(earlier, plan) >= @capacity(earlier)
      }
    }

    has_margin = not @lacks_margin(record, booking.slot) and minute(@now) < item.expires
    if plan.at_risk.first_where(warning => warning.id == item.id) is some(warning) {
      expect warning.expires == item.expires and warning.misses_expiry == (ends > item.expires)
      expect not (has_margin and is_after_parent) or warning.risk == :unreported
      expect not has_margin or warning.risk is :parent | :unreported
      if warning.risk is :too_little_time | :parent | :no_capacity {
        expect (warning.risk == :too_little_time) == @lacks_time(record)
      }
    } else {
      expect has_margin and is_after_parent
      @check_lateness(booking, plan)
    }
  }
}

// A first attempt that no child waits for passes over no later place that's safe.
fn Model.check_lateness(self, booking: Booking, plan: Plan) {
  index = @latest[booking.id]
  record = @records[index]
  if record.outcome != :waiting or record.failures > 0 { return }
  if @latest.any((_, other) => @records[other].awaits == index) { return }

  var later = booking.slot + 1
  while not @lacks_margin(record, later) {
    spare = @capacity(later) * @policy.spare_percent / 100
    expect @load(later, plan) >= @capacity(later) - spare
    later += 1
  }
}

fn Model.lacks_margin(self, record: Record, slot: Int) -> Bool {
  minute((@last_attempt(slot, @retries(record)) + 1) * slot_minutes) > record.item.expires
}

fn Model.load(self, slot: Int, plan: Plan) -> Int {
  booked = plan.bookings.count(
    booking => booking.slot == slot and @status(booking.id) is not some(:running(_))
  )
  booked + (@released.get(slot) else 0)
}

// Returns the first slot that it could have if it were the only item. A forgotten slot is time that
// has passed.
fn Model.first_slot(self, record: Record) -> Int {
  if record.outcome is :out(_, released_in) { return released_in }
  var slot = max(max(@slot(), @first_kept), @after_gap(record) else @slot())
  while minute(slot * slot_minutes) < record.item.earliest { slot += 1 }
  slot
}

fn Model.first_slot_after_parent(self, record: Record, slots: Map<Text, Int>) -> Int {
  if not @is_held(record) { return @first_slot(record) }
  parent = @records[record.awaits else panic("only a child is held")]
  last_retry = @last_attempt(slots[parent.item.id], @retries(parent) - parent.failures)
  max(@first_slot(record), max(last_retry, @slot()) + 1)
}

// Whether it would lack its margin even if it were the only item, and every slot were open.
fn Model.lacks_time(self, record: Record) -> Bool {
  slot = @first_slot(record)
  minute((slot + @retries(record) * @policy.retry_gap + 1) * slot_minutes) > record.item.expires
}

fn draw_policy(edit rng: random.Rng) -> Policy {
  Policy {
    slot_length: 1m * slot_minutes,
    capacity: 1 + rng.below(3),
    retries: rng.below(3),
    retry_gap: 1 + rng.below(2),
    spare_percent: rng.below(100),
  }
}

// What a run does besides the basic calls.
type Extra = closures | forgetting | new_policies | changes

type Call = register | release | report | set_capacity | remove | close_slots | forget_slots

// Returns the calls that a run draws from. One that's listed more often is drawn more often.
fn calls_with(extras: [Extra]) -> List<Call> {
  var calls =
    List.filled(5, Call.register) + List.filled(4, Call.release) + List.filled(5, Call.report)
  calls += [:set_capacity, :remove]
  if extras.has(:closures) { calls.push(:close_slots) }
  if extras.has(:forgetting) { calls.push(:forget_slots) }
  calls
}

fn Model.make_any_call(edit self, edit schedule: Schedule, calls: [Call], edit rng: random.Rng) {
  id = "{rng.below(10)}"
  match calls[rng.below(calls.size)] {
    :register => {
      earliest = @now - 40 + rng.below(70)
      @register(edit schedule, Item {
        id,
        earliest: minute(earliest),
        expires: minute(earliest - 5 + rng.below(120)),
        parent: if rng.below(2) == 0 { "{rng.below(10)}" } else { none },
        retries: if rng.below(4) == 0 { rng.below(5) } else { none },
      })
    }
    :release => {
      @now += rng.below(22) - 5  // Sometimes the clock goes back.
      @release(edit schedule)
    }
    :report => if rng.choice(@attempts.last_items(5)) is some(attempt) {
      @report(edit schedule, copy attempt, has_succeeded: rng.below(3) > 0)
    }
    :set_capacity => @set_capacity(edit schedule, @slot() + rng.below(4), rng.below(4))
    :remove => @remove(edit schedule, id)
    :close_slots => {
      first = @slot() + rng.below(10)
      for slot in first..=first + rng.below(4) { @set_capacity(edit schedule, slot, 0) }
    }
    // This sometimes forgets slots that haven't ended, as it would before a clock is set back.
    :forget_slots => @forget_slots_before(edit schedule, @now - 20 + rng.below(50))
  }
}

// Makes random calls and checks the rules after each. Returns the model as they've left it.
fn run(seed: Int, extras: [Extra]) -> Model {
  var rng = random.new(seed)
  policy = draw_policy(edit rng)
  calls = calls_with(extras)
  var schedule = Schedule.new(policy), model = Model { policy, now: -100 }
  for _ in 0..120 {
    model.make_any_call(edit schedule, calls, edit rng)
    if extras.has(:changes) and rng.below(2) == 0 {
      var ids = List.filled_by(rng.below(4), _ => "{rng.below(10)}")
      if rng.below(4) > 0 { ids.retain(other => model.unfinished(other) is not none) }
      model.change_expiry(edit schedule, ids, minute(model.now - 40 + rng.below(140)))
    }

    // The model has each slot's count and own capacity apart, so only its policy has to change.
    if extras.has(:new_policies) and rng.below(3) == 0 {
      model.policy = draw_policy(edit rng)
      schedule = Schedule.restore(schedule.save(), model.policy)
    }

    expect every n in 0..10 { schedule.status("{n}") == model.status("{n}") }
    expect schedule.running() == model.running()
    model.check(schedule.plan(minute(model.now)))
  }

  model
}

test "the rules hold whatever a caller does" (seed: Int) {
  var extras = List<Extra>()
  if each(false, true) { extras.push(:closures) }
  if each(false, true) { extras.push(:forgetting) }
  _ = run(seed, extras)
}

test "those runs release plenty of attempts" {
  var released = 0, released_with_closures = 0
  for seed in 0..100 { released += run(seed, []).attempts.size }
  for seed in 0..150 {
    released_with_closures += run(seed, [:closures]).attempts.size
  }

  expect released > 1000 and released_with_closures > 1000
}

test "the rules hold in runs that forget slots" {
  var released = 0
  for seed in 0..200 {
    var extras: List<Extra> = [:forgetting]
    if seed % 2 == 0 { extras.push(:closures) }
    released += run(seed, extras).attempts.size
  }

  expect released > 1000
}

test "the rules hold in runs that restart with new policies" {
  var released = 0
  for seed in 0..400 {
    var extras: List<Extra> = [:new_policies]
    if seed % 2 == 0 { extras.push(:closures) }
    if seed % 4 < 2 { extras.push(:forgetting) }
    released += run(seed, extras).attempts.size
  }

  expect released > 2000
}

test "the rules hold whatever expiries a caller changes" (seed: Int) {
  var extras: List<Extra> = [:changes, :closures, :forgetting]
  if each(false, true) { extras.push(:new_policies) }
  _ = run(seed, extras)
}

test "those changes begin and end plenty of waits" {
  var begun = 0, ended = 0
  for seed in 0..800 {
    var extras: List<Extra> = [:changes]
    if seed % 2 == 0 { extras.push(:new_policies) }
    model = run(seed, extras)
    begun += model.waits_begun
    ended += model.waits_ended
  }

  expect begun > 100 and ended > 100
}

// Deep families have shortcuts, and waits that depend on a renewal far above them.
test "waits stay right as deep families are changed and renewed, and every text restores" {
  for seed in 0..150 {
    var rng = random.new(seed)
    policy = draw_policy(edit rng)
    var schedule = Schedule.new(policy), model = Model { policy, now: 0 }
    for n in 0..40 {
      model.register(edit schedule, Item {
        id: "{n}",
        earliest: minute(rng.below(300)),
        expires: minute(300 + rng.below(600)),
        parent: if n > 0 { "{max(n - 1 - rng.below(2), 0)}" } else { none },
      })

      ids = List.filled_by(1 + rng.below(2), _ => "{rng.below(n + 1)}")
      model.change_expiry(edit schedule, ids, minute(100 + rng.below(500)))
      model.now += rng.below(40)
      model.release(edit schedule)
      if rng.choice(model.running()) is some(running) {
        model.report(edit schedule, running.attempt, has_succeeded: rng.below(3) > 0)
      }

      restored = Schedule.restore(schedule.save())
      if rng.below(4) == 0 { schedule = restored }
      expect every other in 0..=n { schedule.status("{other}") == model.status("{other}") }
    }
  }
}
