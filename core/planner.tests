// A task with a margin of two slots.
fn task(ready: Int, deadline: Int) -> Task {
  Task { ready, deadline, last_chance: deadline + 2, retries: 2 }
}

fn slots_for(tasks: [Task], capacity: Int) -> List<Int> {
  assign_slots(tasks, Calendar.new(1h, capacity))
}

test "a crowd is spread backward from its deadline" {
  expect slots_for(List.filled(5, task(0, 10)), 2) == [8, 9, 9, 10, 10]
}

test "a task with a wide window makes way for one with a narrow window" {
  expect slots_for([task(9, 10), task(0, 10), task(10, 10)], 1) == [9, 8, 10]
}

test "a closed slot is passed over" {
  var calendar = Calendar.new(1h, 1)
  calendar.set_capacity(9, 0)
  expect assign_slots([task(0, 10), task(0, 10)], calendar) == [8, 10]
}

test "a task that has lost its margin doesn't take another's" {
  expect slots_for([task(5, 4), task(5, 5)], 1) == [6, 5]
}

test "a task that has expired goes after those that can be saved" {
  expect slots_for([task(5, 0), task(5, 4), task(5, 4)], 1) == [7, 5, 6]
}

test "the distance between tasks costs nothing" {
  far = 1 << 58
  expect slots_for([task(-far, far), task(far, far)], 1) == [far - 1, far]
}

test "a task gives up its margin so that others don't expire" {
  late = task(0, -1)
  careful = Task { ready: 0, deadline: 0, last_chance: 9, retries: 9 }
  expect slots_for([careful, late, late], 1) == [2, 0, 1]
}
