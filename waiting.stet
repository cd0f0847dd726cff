// Decides which renewal a child waits for.

part of renewals

// A child only waits for a renewal that was registered before its own. So a parent's next renewal
// doesn't hold it up again, and no renewals can wait for each other in a circle.
fn Schedule.awaited_parent(self, child: Renewal) -> read Renewal? {
  if not child.needs_parent { return none }
  @registered_before(child, try child.item.parent)
}

fn Schedule.registered_before(self, renewal: Renewal, id: Str) -> read Renewal? {
  other = try @unfinished.get(id)
  if other.number < renewal.number { other } else { none }
}

// Whether an item has to wait for its parent, if it's registered now.
fn Schedule.must_wait(self, child: Item) -> Bool {
  id = child.parent else return false
  parent = @unfinished.get(id) else return false
  parent.item.expires < child.expires
    or @soonest_slot(parent) < @calendar.last_slot_by(child.expires)
}

// Leads from a renewal to one that it waits for, `length` parents up. `soonest` is the slot that it
// could have if that one and those above it were renewed.
type Step { to: Text, length: Size, soonest: Int }

// Returns the first slot that a renewal could have after those that it waits for, going only by
// their earliest times. This can't be stored, since it changes as they finish.
fn Schedule.soonest_slot(self, renewal: Renewal) -> Int {
  proved require @unfinished.get(renewal.item.id) == renewal
  claim result == @soonest(renewal)

  var soonest = Int.min_value(), id = renewal.item.id, climbed = 0
  loop {
    invariant @unfinished.get(id) is some(at)
      and @soonest(renewal) == max(soonest, @soonest(at) + climbed)
    invariant 0 <= climbed <= renewal.number - @unfinished[id].number
    decreases @unfinished[id].number

    at = @unfinished[id]
    proof step_is_sound(self, at)
    proof step_is_short(self, at)
    step =
      @step_up(at) else return max(soonest, @calendar.first_slot_from(at.item.earliest) + climbed)
    soonest = max(soonest, step.soonest + climbed)
    climbed += step.length
    id = step.to
  }
}

// Takes the renewal's shortcut if the one that it leads to is still unfinished, since then so are
// all those in between.
fn Schedule.step_up(self, renewal: Renewal) -> Step? {
  if renewal.shortcut is some(step) and @registered_before(renewal, step.to) is not none {
    return step
  }

  parent = try @awaited_parent(renewal)
  Step { to: parent.item.id, length: 1, soonest: @calendar.first_slot_from(renewal.item.earliest) }
}

// Joins the step to the parent with the next two, if those are equally long. Shortcuts then have
// lengths of 3, 7, 15 and so on, and a chain of n renewals is climbed in about log n steps.
fn Schedule.find_shortcut(self, renewal: Renewal) -> Step? {
  parent = try @awaited_parent(renewal)
  first = try @step_up(parent)
  proof step_is_short(self, parent)  // So the sums below can't overflow.
  second = try @step_up(@unfinished[first.to])
  if first.length != second.length { return none }
  own = @calendar.first_slot_from(renewal.item.earliest)
  soonest = max(own, 1 + max(first.soonest, first.length + second.soonest))
  Step { to: second.to, length: 1 + first.length + second.length, soonest }
}
