// Plans and releases large schedules of several shapes, and prints how long each took. The number
// of items is the first argument, and is 100,000 by default.

import renewals { Item, Policy, Schedule }

type Shape = crowd | scattered | overloaded | one_parent | chain

fn hour(n: Int) -> Moment { Moment.epoch() + 1h * n }

fn item(shape: Shape, n: Int, count: Int) -> Item {
  plain = Item { id: "item {n}", earliest: hour(0), expires: hour(count) }
  match shape {
    :crowd => plain
    :scattered => Item {
      ..plain,
      earliest: hour(n * 7919 % 500),
      expires: hour(1000 + n * 104_729 % count),
    }
    :overloaded => Item { ..plain, expires: hour(12) }
    :one_parent => if n == 0 { plain } else { Item { ..plain, parent: "item 0" } }
    :chain => if n == 0 {
      plain
    } else {
      Item { ..plain, parent: "item {n - 1}", expires: hour(3 * count) }
    }
  }
}

fn main() {
  count = if Env.args() is [argument] {
    argument.to_int() else panic("give a number")
  } else {
    100_000
  }

  for shape in Shape.all {
    var schedule = Schedule.new(Policy { slot_length: 1h, capacity: 10 })
    for n in 0..count { schedule.register(item(shape, n, count)) }

    started = Clock.monotonic()
    plan = schedule.plan(hour(0))
    planned = Clock.monotonic()
    attempts = schedule.release(plan.bookings[0].starts)
    released = Clock.monotonic()

    // Ten slots of ten leave the overloaded crowd its margin.
    at_risk = if shape == :overloaded { count - 100 } else { 0 }
    if plan.bookings.size != count or plan.at_risk.size != at_risk or attempts.is_empty() {
      panic("{shape} has the wrong plan")
    }

    Console.print(
      "{shape}: plan {(planned - started).ms()} ms, release {(released - planned).ms()} ms"
    )
  }
}
