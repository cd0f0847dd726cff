type Slot = Int where -6 <= it <= 6

test "a set has the slots that were last added, in as few runs as it can" (
  changes: List<(Slot, Bool)>,
) {
  var set = SlotSet.new(), model = Set<Int>()
  for (slot, is_added) in changes {
    if is_added {
      set.add(slot)
      model.add(slot)
    } else {
      set.remove(slot)
      model.swap_remove(slot)
    }

    slots = set.runs.flat_map(run => List.filled_by(run.last - run.first + 1, i => run.first + i))
    expect slots == model.keys().sorted()
    expect set.runs.size == model.count(member => not model.has(member - 1))
  }
}

test "only runs that have ended are forgotten" {
  var set = SlotSet.new()
  for slot in [1, 2, 4, 5, 7] { set.add(slot) }
  set.forget_before(5)
  expect set.runs == [Run { first: 4, last: 5 }, Run { first: 7, last: 7 }]
}
