fn minute(n: Int) -> Moment { Moment.epoch() + 1m * n }

test "a slot includes its start and not its end" {
  hours = Calendar.new(1h, 1)
  expect [-61, -60, -1, 0, 59, 60].map(n => hours.slot_at(minute(n))) == [-2, -1, -1, 0, 0, 1]
  expect hours.start(-2) == minute(-120) and hours.start(3) == minute(180)
}

test "only whole slots lie within a window" {
  hours = Calendar.new(1h, 1)
  expect [-1, 0, 1, 60].map(n => hours.first_slot_from(minute(n))) == [0, 0, 1, 1]
  expect [-1, 0, 59, 60].map(n => hours.last_slot_by(minute(n))) == [-2, -1, -1, 0]
}

test "each slot counts its own releases" {
  var hours = Calendar.new(1h, 3)
  hours.count_release(5)
  hours.count_release(5)
  expect hours.room(5) == 1 and hours.room(6) == 3
  hours.set_capacity(5, 2)
  hours.set_capacity(6, 0)
  expect hours.room(5) == 0 and hours.room(6) == 0
}

test "a forgotten slot takes no memory, and has no room" {
  var hours = Calendar.new(1h, 3)
  for slot in 0..10 { hours.count_release(slot) }
  hours.forget_before(9)
  hours.forget_before(2)
  expect hours.usage.size == 1 and hours.room(8) == 0 and hours.room(9) == 2
}

fn Calendar.restored(self, capacity: Capacity) -> Calendar {
  Calendar.restore(@save(), @slot_length, capacity) else panic("a saved calendar restores")
}

test "a new usual capacity applies to each slot that has none of its own" {
  var hours = Calendar.new(1h, 3)
  hours.set_capacity(2, 3)
  for slot in [0, 1, 1, 2, 2] { hours.count_release(slot) }
  hours.forget_before(1)

  lowered = hours.restored(1)
  expect [0, 1, 2, 3].map(slot => lowered.room(slot)) == [0, 0, 1, 1]
  expect lowered.released(1) == 2 and lowered.last_retry(0, retries: 1, gap: 1) == 1
  raised = lowered.restored(5)
  expect [0, 1, 2, 3].map(slot => raised.room(slot)) == [0, 3, 1, 5]
}

type Near = Int where 0 <= it <= 6
type Edit = close(Near) | open(Near) | forget(Near) | release(Near)

test "a calendar is restored exactly, even a closure that's partly forgotten" (edits: [Edit]) {
  var hours = Calendar.new(1h, 2)
  for slot in 0..4 { hours.set_capacity(slot, 0) }
  for change in edits {
    match change {
      :close(slot) => if hours.room(slot) == 2 { hours.set_capacity(slot, 0) }
      :open(slot) => if slot >= hours.first_kept { hours.set_capacity(slot, 2) }
      :forget(slot) => hours.forget_before(slot)
      :release(slot) => if hours.room(slot) > 0 { hours.count_release(slot) }
    }

    expect hours.restored(2) == hours
  }
}

test "a calendar isn't restored with a slot that it couldn't have" {
  closed = Usage { own_capacity: 0, released: 0 }
  good = SavedCalendar { first_kept: 5, closed_since: 2, usage: Map.of_pairs([(5, closed)]) }
  expect Calendar.restore(good, 1h, 1) is not none

  bad = each(
    SavedCalendar { ..good, first_kept: 6 },
    SavedCalendar { ..good, first_kept: none },
    SavedCalendar { ..good, first_kept: Int.max_value(), usage: Map() },
    SavedCalendar { ..good, closed_since: 5 },
    SavedCalendar { ..good, closed_since: Int.min_value() },
    SavedCalendar { ..good, usage: Map.of_pairs([(Int.max_value(), closed)]) },
  )
  expect Calendar.restore(bad, 1h, 1) is none
}

fn Calendar.walk_retries(self, slot: Int, retries: Int, gap: Int) -> Int {
  var at = slot
  for _ in 0..retries {
    at += gap
    while @capacity(at) == 0 { at += 1 }
  }

  at
}

test "retries are placed as a walk through every slot would place them" {
  // Each bit of the pattern closes one of the slots from 0 to 9.
  for pattern in 0..1024 {
    var hours = Calendar.new(1h, 1)
    for slot in 0..10 { hours.set_capacity(slot, 1 - (pattern >> slot) % 2) }
    hours.forget_before([-99, 0, 3][pattern % 3])
    for gap in 1..=3 {
      for retries in 0..=4 { hours.compare_with_walk(retries, gap) }
    }
  }
}

fn Calendar.compare_with_walk(self, retries: Size, gap: Gap) {
  for slot in -3..13 {
    expect @last_retry(slot, retries, gap) == @walk_retries(slot, retries, gap)

    start = @latest_start(slot, retries, gap)
    expect start < @first_kept
      or (@capacity(start) > 0 and @walk_retries(start, retries, gap) <= slot)
    expect every later in start + 1..=slot {
      @capacity(later) == 0 or @walk_retries(later, retries, gap) > slot
    }
  }
}
