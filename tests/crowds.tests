import renewals { Policy, Schedule, SparePercent }
import ./helpers { hour, item }

// Renews a crowd that expires at hour 100, and returns how many of them were renewed in time.
fn renewed_in_time(spare_percent: SparePercent) -> Int {
  var schedule = Schedule.new(Policy { slot_length: 1h, capacity: 20, spare_percent })
  for n in 0..1000 { schedule.register(item("item {n}", 0, 100)) }

  var renewed = 0
  for at in 0..100 {
    for attempt in schedule.release(hour(at)) {
      if attempt.number == 1 and attempt.renewal % 10 == 0 {
        schedule.report_failure(attempt)
      } else {
        schedule.report_success(attempt)
        renewed += 1
      }
    }
  }

  renewed
}

test "spare places save a crowd in which every tenth attempt fails" {
  expect renewed_in_time(10) == 1000

  // Without them, 100 retries have only the margin's two slots of 20.
  expect renewed_in_time(0) == 940
}
