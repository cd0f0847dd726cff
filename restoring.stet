// Builds a schedule from what was saved. A right checksum doesn't show that `save` wrote a text, so
// what it holds is checked against the rules too.

part of renewals

// Why a text wasn't restored.
pub type RestoreRefusal =
  | damaged
  // Another version of this package wrote the text, in this version of the format.
  | unknown_version(Int)
  // The new policy's slots aren't this long, as the saved one's were.
  | different_slot_length(Duration)

RestoreRefusal is Shown {
  fn text(self) -> Text {
    match self {
      :damaged => "the saved schedule is damaged"
      :unknown_version(version) => "the schedule was saved in an unknown format, version {version}"
      :different_slot_length(length) => "the schedule was saved with slots of {length}"
    }
  }
}

// Returns the schedule that `save` returned this text for. Its running attempts are still running,
// and `running` lists them. A new policy replaces the saved one, and needs the same slot length.
pub fn Schedule.restore(text: Str, policy: Policy? = none) -> Schedule fails RestoreRefusal {
  claim if succeeds {
    Saved.read(text).describes(result) and result.has_no_needless_wait()
  }

  claim if seal.unseal(text) is none { fails :damaged }
  claim never panics
  claim terminates

  saved = Saved.read(text)
  saved_policy = saved.policy() else fail :damaged
  chosen = policy else saved_policy
  if chosen.slot_length != saved_policy.slot_length {
    fail :different_slot_length(saved_policy.slot_length)
  }

  saved.to_schedule(chosen) else fail :damaged
}

// No calls get near these. They leave room for the sums that later calls work out.
const max_count = 1 << 55
const max_planned_slot = 1 << 60

// Adds the renewals in the order of their registration, so that each finds its parents in place.
// Returns none if no calls could have led to what was saved.
fn Saved.to_schedule(self, policy: Policy) -> Schedule? {
  claim if result is some(restored) { @describes(restored) and restored.policy == policy }
  claim if result is some(restored) { restored.has_no_needless_wait() }

  if @next_number > max_count { return none }
  calendar = try Calendar.restore(@calendar, policy.slot_length, policy.capacity)
  var schedule = Schedule { policy, calendar, renewed: @renewed }

  // The renewals that have waited for one that's finished, directly or through their parents.
  var freed = Set<Text>()
  ids = @unfinished.keys()
  var in_order = copy ids
  in_order.sort_by_int(id => @unfinished[id].number)
  for done, id in in_order {
    invariant every other: Text {
      schedule.unfinished.has(other) == in_order[..done].has(other)
    }

    invariant schedule.next_number <= @next_number
    invariant every other, added in schedule.unfinished {
      @unfinished.get(other) is some(saved) and saved.describes(added)
    }

    invariant every other: Text { schedule.renewed.has(other) == @renewed.has(other) }
    invariant schedule.has_no_needless_wait()

    renewal = try @unfinished[id].to_renewal(id)
    if renewal.number >= @next_number or not schedule.could_add(renewal, freed) { return none }
    if schedule.is_freed(renewal, freed) { freed.add(id) }
    spec before = schedule
    schedule.add(renewal)
    if @unfinished[id].planned is some(slot) {
      if slot > max_planned_slot { return none }
      schedule.last_plan[id] = slot
    }

    prove schedule.follows(before)
    proof waits_stay_required(before, schedule)
  }

  spec unordered = schedule
  schedule.next_number = @next_number
  schedule.reorder(ids)
  proof waits_stay_required(unordered, schedule)
  if schedule.has_counted_attempts() { schedule } else { none }
}

fn Schedule.reorder(edit self, ids: [Text]) {
  proved require every id: Text { ids.has(id) == @unfinished.has(id) }

  @unfinished = Map.of(ids, id => (id, @unfinished[id]))

  // These steps show that the shortcuts are still right.
  prove every id: Text { @unfinished.get(id) == (old @unfinished).get(id) }
  prove every _, renewal in @unfinished { @step_up(renewal) == (old self).step_up(renewal) }
  prove every _, renewal in @unfinished { (old self).has_right_shortcut(renewal) }
}

// Whether this renewal could have been registered after all those that are here.
fn Schedule.could_add(self, renewal: Renewal, freed: Set<Text>) -> Bool {
  renewal.number >= @next_number
    and @status(renewal.item.id) is none
    and renewal.item.earliest <= renewal.item.expires
    and renewal.item.parent != renewal.item.id
    and @has_possible_stage(renewal)
    and @has_possible_wait(renewal, freed)
}

fn Schedule.has_possible_stage(self, renewal: Renewal) -> Bool {
  match renewal.stage {
    :untried => renewal.attempts == 0
    :running(slot) | :failed(slot) => 1 <= renewal.attempts <= max_count
      and @calendar.has_slot(slot)
      and slot >= @calendar.first_slot_from(renewal.item.earliest)
  }
}

// Every wait is required. A child that doesn't wait can only look as if it should if it was
// released before an expiry changed, or if its parent's soonest slot has come forward, because a
// renewal above it has finished.
fn Schedule.has_possible_wait(self, child: Renewal, freed: Set<Text>) -> Bool {
  id = child.item.parent else return not child.needs_parent
  parent = @unfinished.get(id) else return true
  if child.stage != :untried { return not child.needs_parent }
  if child.needs_parent { return @must_wait(child.item) }
  if freed.has(id) { parent.item.expires >= child.item.expires } else { not @must_wait(child.item) }
}

fn Schedule.is_freed(self, renewal: Renewal, freed: Set<Text>) -> Bool {
  parent = @awaited_parent(renewal) else return renewal.needs_parent
  freed.has(parent.item.id)
}

// Whether each renewal's latest attempt is counted in its slot, unless that has been forgotten.
fn Schedule.has_counted_attempts(self) -> Bool {
  var counts = Map<Int, Int>()
  for _, renewal in @unfinished {
    if renewal.stage is :running(slot) | :failed(slot) { counts.increment(slot) }
  }

  counts.all((slot, count) => slot < @calendar.first_kept or count <= @calendar.released(slot))
}
