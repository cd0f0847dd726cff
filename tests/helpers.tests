import renewals { Capacity, Item, Policy, Schedule }

pub fn hour(n: Int) -> Moment { Moment.epoch() + 1h * n }

// Slot n is hour n, and each item has room for two retries.
pub fn hourly(capacity: Capacity) -> Schedule { Schedule.new(Policy { slot_length: 1h, capacity }) }

pub fn item(id: Str, earliest: Int, expires: Int) -> Item {
  Item { id, earliest: hour(earliest), expires: hour(expires) }
}

pub fn child(id: Str, parent: Str, earliest: Int, expires: Int) -> Item {
  Item { ..item(id, earliest, expires), parent }
}
