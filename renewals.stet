// Schedules the renewal of expiring things early enough to allow retries, and spreads out crowds
// that would otherwise expire together.
//
// A Schedule is a plain value. It reads no clock and renews nothing itself, so its caller passes in
// the time, makes the attempts that it releases, and reports how each one ended.

pub module

part waiting, changing, planning, releasing, saving, restoring, terms
part proofs/waiting, proofs/changing, proofs/planning, proofs/saving

import json { Json }
import ./core/calendar { Calendar, SavedCalendar }
import ./core/planner { Retry, Task }
import ./core/seal

pub type SlotLength = calendar.SlotLength
pub type Capacity = calendar.Capacity
pub type SparePercent = planner.SparePercent

// These two limits keep a margin, which is their product, far from overflowing.
pub type Retries = Int where 0 <= it <= 65_535
pub type RetryGap = Int where 1 <= it <= 65_535

pub data Policy {
  // This should be long enough for an attempt. Slots are aligned to the Unix epoch.
  slot_length: SlotLength,
  // How many attempts a slot may release, counting retries.
  capacity: Capacity,
  // How many failed attempts to leave room for.
  retries: Retries = 2,
  // How many slots after a failed attempt its retry may go. With 1, it may go in the next slot.
  retry_gap: RetryGap = 1,
  // How much of each slot to keep for retries, rounded down. Set it above the share of attempts
  // that you expect to fail. First attempts use it only when they find no other room in time.
  spare_percent: SparePercent = 10,
}

pub data Item {
  id: Text,
  expires: Moment,
  // The earliest time at which renewing it is useful.
  earliest: Moment,
  // The item that has to be renewed first, if `register` finds that its renewal is required.
  parent: Text? = none,
  // If this is none, the policy's number applies.
  retries: Retries? = none,
}

// A call that's refused changes nothing. A Text here is the id of the item that it's about.
pub type Refusal =
  | already_registered(Text)
  | already_renewed(Text)
  | earliest_after_expiry(Text)
  | own_parent(Text)
  | unknown_item(Text)
  | has_waiting_child(Text)
  | still_running(Text)
  | stale_attempt(Text)
  | below_released(Int)
  | slot_forgotten

Refusal is Shown {
  fn text(self) -> Text {
    match self {
      :already_registered(id) => "{id} already has an unfinished renewal"
      :already_renewed(id) => "{id} is already renewed"
      :earliest_after_expiry(id) => "the earliest renewal of {id} is after its expiry"
      :own_parent(id) => "{id} can't be its own parent"
      :unknown_item(id) => "{id} isn't registered"
      :has_waiting_child(id) => "a child is waiting for {id} to be renewed"
      :still_running(id) => "an attempt to renew {id} hasn't been reported"
      :stale_attempt(id) => "that attempt to renew {id} isn't running"
      :slot_forgotten => "the slot has been forgotten"
      :below_released(count) =>
        "the slot has already released {count.with_noun("attempt", "attempts")}"
    }
  }
}

pub type Status = waiting | waiting_for_parent | running(Attempt) | renewed

// One unfinished renewal of an item. Renewals are numbered in the order of their registration.
type Renewal {
  item: Item,
  number: Size,
  // Whether it required a renewal of its parent, as of its registration or a change of expiry.
  needs_parent: Bool,
  // A way past several of the renewals that it waits for, which keeps `register` quick.
  shortcut: Step? = none,
  stage: Stage = :untried,
  attempts: Size = 0,
}

fn Renewal.failures(self) -> Int { @attempts - Int(@stage is :running(_)) }

// A case's number is the slot that released the latest attempt. This is part of the saved format.
type Stage = untried | running(Int) | failed(Int)

pub type Schedule {
  policy: Policy,
  internal readonly calendar: Calendar,
  unfinished: Map<Text, Renewal> = Map(),
  // These are remembered so that a parent that's already renewed isn't mistaken for a typo.
  renewed: Set<Text> = Set(),
  next_number: Size = 0,
  // The slots that the latest release was based on. They tell the planner who was warned about.
  last_plan: Map<Text, Int> = Map(),
}
  claim every id, renewal in @unfinished { renewal.item.id == id and renewal.number < @next_number }
  claim @calendar.slot_length == @policy.slot_length
  claim @calendar.usual_capacity == @policy.capacity
  claim every id, _ in @unfinished { not @renewed.has(id) }
  claim every id, a in @unfinished {
    every other, b in @unfinished { id == other or a.number != b.number }
  }
  claim every _, renewal in @unfinished { renewal.stage != :untried or renewal.attempts == 0 }
  // Only a renewal that has never been released can be waiting for its parent.
  claim every _, child in @unfinished {
    if child.item.parent is some(id) and @unfinished.get(id) is some(parent) {
      child.stage == :untried or not child.needs_parent or parent.number >= child.number
    }
  }
  claim every _, renewal in @unfinished { @has_right_shortcut(renewal) }
  claim every pub method { @policy == old @policy }
  claim every pub method except [forget_slots_before] {
    @calendar.first_kept == (old @calendar).first_kept
  }
  claim every pub method except [change_expiry] {
    every id: Text {
      if @unfinished.has(id) and (old @unfinished).has(id) {
        @unfinished[id].is_same_as((old @unfinished)[id])
      }
    }
  }
  claim every pub method except [change_expiry, release, report_failure] {
    every id: Text {
      if @unfinished.has(id) and (old @unfinished).has(id) {
        @unfinished[id] == (old @unfinished)[id]
      }
    }
  }
  claim every pub method except [release, set_capacity, forget_slots_before] {
    identical(@calendar, old @calendar)
  }
  claim every pub method except [
    register,
    change_expiry,
    remove,
    release,
    report_success,
    report_failure,
  ] {
    every id: Text { @status(id) == (old self).status(id) }
  }

pub fn Schedule.new(policy: Policy) -> Schedule {
  claim result.policy == policy
  claim every slot: Int {
    result.calendar.room(slot) == policy.capacity and result.calendar.released(slot) == 0
  }

  claim every id: Text { result.status(id) is none }

  Schedule { policy, calendar: Calendar.new(policy.slot_length, policy.capacity) }
}

// Sets the capacity of the one slot that contains `time`. A capacity of 0 closes the slot, which
// then isn't counted as room for a retry.
pub fn Schedule.set_capacity(edit self, time: Moment, capacity: Size) fails Refusal {
  spec wanted = (old @calendar).slot_at(time)

  claim succeeds == (wanted >= @calendar.first_kept and capacity >= @calendar.released(wanted))
  claim every slot: Int {
    is_set = succeeds and slot == wanted
    @calendar.released(slot) == (old @calendar).released(slot)
      and @calendar.capacity(slot) == if is_set { capacity } else { (old @calendar).capacity(slot) }
  }

  slot = @calendar.slot_at(time)
  if slot < @calendar.first_kept { fail :slot_forgotten }
  if capacity < @calendar.released(slot) { fail :below_released(@calendar.released(slot)) }
  @calendar.set_capacity(slot, capacity)
}

// Frees the few bytes that are kept for each slot that has been used, if it ended by `time`. All
// the slots up to then are closed for good, even if the clock is set back.
pub fn Schedule.forget_slots_before(edit self, time: Moment) {
  claim @calendar.first_kept == max((old @calendar).first_kept, @calendar.slot_at(time))
  claim every slot: Int {
    slot < @calendar.slot_at(time) or @calendar.capacity(slot) == (old @calendar).capacity(slot)
  }

  claim every slot: Int {
    @calendar.room(slot)
      == if slot < @calendar.slot_at(time) { 0 } else { (old @calendar).room(slot) }
  }

  @calendar.forget_before(@calendar.slot_at(time))
}

// Asks for one renewal of an item. Register a parent before its children. A child waits for the
// renewal that its parent has unfinished, unless that can't come in time for the child and the
// parent expires no sooner. Once an item is renewed, register it again with its new expiry.
pub fn Schedule.register(edit self, take item: Item) fails Refusal {
  spec given = old item
  spec has_bad_parent =
    given.parent is some(parent) and (parent == given.id or (old self).status(parent) is none)

  claim fails
    == ((old @unfinished).has(given.id) or given.earliest > given.expires or has_bad_parent)
  claim if fails { identical(self, old self) }
  claim if succeeds {
    @unfinished.get(given.id)?.item == given
      and @unfinished[given.id].stage == :untried
      and @has_failed_times(given.id, 0)
  }

  claim if succeeds {
    @status(given.id)
      == if (old self).requires_parent(given) { :waiting_for_parent } else { :waiting }
  }

  claim every other: Text {
    other == given.id or @status(other) == (old self).status(other)
  }

  if @unfinished.has(item.id) { fail :already_registered(item.id) }
  if item.earliest > item.expires { fail :earliest_after_expiry(item.id) }
  if item.parent is some(parent) {
    if parent == item.id { fail :own_parent(item.id) }
    if @status(parent) is none { fail :unknown_item(parent) }
  }

  needs_parent = @must_wait(item)
  @add(Renewal { item, number: @next_number, needs_parent })
}

// Adds a renewal that's newer than all the others.
fn Schedule.add(edit self, take renewal: Renewal) {
  proved require renewal.number >= @next_number and not @unfinished.has(renewal.item.id)
  proved require renewal.stage == :untried or @awaited_parent(renewal) is none
  proved require renewal.stage != :untried or renewal.attempts == 0

  id = copy renewal.item.id
  renewal.shortcut = @find_shortcut(renewal)
  @renewed.swap_remove(id)
  @last_plan.swap_remove(id)
  @next_number = renewal.number + 1
  @unfinished[id] = renewal
}

// Forgets items, whether or not they're renewed. A parent can only go together with the children
// that wait for it. Each call looks at every item, so remove many at once where you can.
pub fn Schedule.remove(edit self, ids: [Text]) fails Refusal {
  spec strands_a_child = any child: Text, parent: Text {
    (old self).is_held_by(child, parent) and ids.has(parent) and not ids.has(child)
  }

  claim fails
    == (strands_a_child or any id in ids { (old self).status(id) is none | some(:running(_)) })
  claim if fails { identical(self, old self) }
  claim if succeeds {
    every id: Text {
      @status(id) == if ids.has(id) { none } else { (old self).status(id) }
    }
  }

  for id in ids {
    status = @status(id) else fail :unknown_item(id)
    if status is :running(_) { fail :still_running(id) }
  }

  leaving = Set.of(ids)
  for id, renewal in @unfinished {
    parent = @awaited_parent(renewal) else continue
    if leaving.has(parent.item.id) and not leaving.has(id) {
      fail :has_waiting_child(parent.item.id)
    }
  }

  // These steps show that the renewals that stay still have the right shortcuts.
  prove every id, renewal in @unfinished {
    if not leaving.has(id) and @step_up(renewal) is some(step) { not leaving.has(step.to) }
  } by {
    steps_stay(self, leaving, renewal)
  }

  @unfinished.retain((id, _) => not leaving.has(id))
  @renewed.retain(id => not leaving.has(id))
  prove every id, renewal in @unfinished {
    (old @unfinished).get(id) == renewal
      and not leaving.has(id)
      and @awaited_parent(renewal) == (old self).awaited_parent(renewal)
  }

  prove every _, renewal in @unfinished { @step_up(renewal) == (old self).step_up(renewal) }
  prove every _, renewal in @unfinished { (old self).has_right_shortcut(renewal) }
}

// Returns none if the item isn't registered.
pub fn Schedule.status(self, id: Str) -> Status? {
  if @renewed.has(id) { return :renewed }
  renewal = try @unfinished.get(id)
  if renewal.stage is :running(_) { return :running(renewal.latest_attempt()) }
  if @awaited_parent(renewal) is none { :waiting } else { :waiting_for_parent }
}

// These are for claims, including those in proved.stet.
internal spec fn Schedule.has_failed_times(self, id: Text, count: Int) -> Bool {
  @unfinished.get(id) is some(renewal) and renewal.failures() == count
}

internal spec fn Schedule.is_held_by(self, id: Text, parent: Text) -> Bool {
  @status(id) == :waiting_for_parent and @unfinished.get(id)?.item.parent == parent
}
