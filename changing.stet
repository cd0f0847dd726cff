// Changes the expiry of registered items.

part of renewals

// Gives each of these items a new expiry, which may be earlier, later or already past. Each is
// still the same renewal, with the same attempts. A refusal names the first id that can't have it.
// A change may alter who waits. Each looks at every item, so change many at once where you can.
pub fn Schedule.change_expiry(edit self, ids: [Text], expires: Moment) fails Refusal {
  for id in ids {
    if @renewed.has(id) { fail :already_renewed(id) }
    renewal = @unfinished.get(id) else fail :unknown_item(id)
    if renewal.item.earliest > expires { fail :earliest_after_expiry(id) }
  }

  changed = Set.of(ids.filter(id => @unfinished[id].item.expires != expires))
  if changed.is_empty() { return }
  for id in changed { @unfinished[id].item.expires = expires }
  @settle_waits(changed)
}

// Decides again whether these renewals, and all those below them, wait for their parents. A wait
// depends on those above it, and so does a shortcut, so the renewals are added to an empty schedule
// in the order of their registration.
fn Schedule.settle_waits(edit self, changed: Set<Text>) {
  var settled = Schedule.new(@policy), affected = Set<Text>()
  ids = @unfinished.keys()
  var in_order = copy ids
  in_order.sort_by_int(id => @unfinished[id].number)
  for id in in_order {
    var renewal = @unfinished[id]
    if changed.has(id) or (renewal.item.parent is some(parent) and affected.has(parent)) {
      affected.add(id)
      if settled.could_wait(renewal) { renewal.needs_parent = settled.must_wait(renewal.item) }
    }

    settled.add(renewal)
  }

  settled.reorder(ids)
  @unfinished = settled.unfinished
}

// It has never been released, and the renewal that it was registered under is still unfinished.
fn Schedule.could_wait(self, child: Renewal) -> Bool {
  id = child.item.parent else return false
  child.stage == :untried and @registered_before(child, id) is not none
}
