import renewals { Policy, Schedule, SparePercent }
import ./helpers { close, hour, item }

// Renews a crowd that expires at hour 100, and returns how many of them were renewed in time.
fn renewed_in_time(spare_percent: SparePercent) -> Int {
  var schedule = Schedule.new(Policy { slot_length: 1h, capacity: 20, spare_percent })
  for n in 0..1000 { schedule.register(item("item {n}", 0, 100)) }

  var renewed = 0
  for at in 0..100 {
    for attempt in schedule.release(hour(at)) {
      if attempt.number == 1 and attempt.renewal % 10 == 0 {
        schedule.report_failure(attempt)
      } else {
        schedule.report_success(attempt)
        renewed += 1
      }
    }
  }

  renewed
}

test "spare places save a crowd in which every tenth attempt fails" {
  expect renewed_in_time(10) == 1000

  // Without them, 100 retries have only the margin's two slots of 20.
  expect renewed_in_time(0) == 940
}

test "any one member of a crowd gets all its retries in time, even with every slot full" {
  unlucky = "item {each(0..12)}"

  // Two crowds, whose slots run on without a break.
  var schedule = Schedule.new(Policy { slot_length: 1h, capacity: 2, spare_percent: 0 })
  for n in 0..12 {
    schedule.register(item("item {n}", 0, if n < 6 { 5 } else { 8 }))
  }

  expect schedule.plan(hour(0)).at_risk.is_empty()

  var renewed = 0
  for at in 0..8 {
    for attempt in schedule.release(hour(at)) {
      expect at < if attempt.renewal < 6 { 5 } else { 8 }
      if attempt.id == unlucky and attempt.number <= 2 {
        schedule.report_failure(attempt)
      } else {
        schedule.report_success(attempt)
        renewed += 1
      }
    }
  }

  expect renewed == 12
}

test "a crowd is still renewed in time after its caller misses two slots" {
  var schedule = Schedule.new(Policy { slot_length: 1h, capacity: 2, spare_percent: 0 })
  for n in 0..12 {
    schedule.register(item("item {n}", 0, if n < 6 { 5 } else { 8 }))
  }

  for at in 2..8 {
    for attempt in schedule.release(hour(at)) {
      expect at < if attempt.renewal < 6 { 5 } else { 8 }
      schedule.report_success(attempt)
    }
  }

  expect schedule.plan(hour(8)).bookings.is_empty()
}

test "with nights and weekends closed, every item can use all its retries in time" {
  // No slot fills up, so only a closed one can hold a retry back.
  var schedule = Schedule.new(Policy { slot_length: 1h, capacity: 1000 })
  for at in 0..1000 {
    if at % 24 >= 8 or at % 168 >= 120 { close(edit schedule, at, at) }
  }

  for n in 0..1000 { schedule.register(item("item {n}", 0, 500 + n / 2)) }
  expect schedule.plan(hour(0)).at_risk.is_empty()

  for at in 0..1000 {
    for attempt in schedule.release(hour(at)) {
      expect at < 500 + attempt.renewal / 2
      if attempt.number <= 2 {
        schedule.report_failure(attempt)
      } else {
        schedule.report_success(attempt)
      }
    }
  }

  expect schedule.plan(hour(1000)).bookings.is_empty()
}
