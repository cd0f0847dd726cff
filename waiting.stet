// Decides which renewal a child waits for.

part of renewals

// A child only waits for a renewal that was registered before its own. So a parent's next renewal
// doesn't hold it up again, and no renewals can wait for each other in a circle.
fn Schedule.awaited_parent(self, child: Renewal) -> read Renewal? {
  if not child.needs_parent { return none }
  parent = try @unfinished.get(try child.item.parent)
  if parent.number < child.number { parent } else { none }
}

// Returns the renewal that an item has to wait for, if it's registered now.
fn Schedule.required_parent(self, child: Item) -> read Renewal? {
  parent = try @unfinished.get(try child.parent)
  if parent.item.expires < child.expires { return parent }
  if @soonest_slot(parent) < @calendar.last_slot_by(child.expires) { parent } else { none }
}

// Returns the first slot that a renewal could have after those that it waits for, going only by
// their earliest times.
fn Schedule.soonest_slot(self, renewal: Renewal) -> Int {
  var soonest = @calendar.first_slot_from(renewal.item.earliest), id = renewal.item.id, steps = 0
  while @awaited_parent(@unfinished[id]) is some(parent) {
    steps += 1
    soonest = max(soonest, @calendar.first_slot_from(parent.item.earliest) + steps)
    id = parent.item.id
  }

  soonest
}
