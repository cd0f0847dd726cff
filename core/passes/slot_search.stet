// Finds the nearest slot with room.

part of planner

// Looks for slots with room in one direction. It remembers the runs of full slots that it has
// passed, so a crowd doesn't walk over them again and again. That's only right if those slots stay
// full, which they do when the tasks nearest to where the searches start are moved first.
type SlotSearch { step: Int, skips: Map<Int, Int> = Map() }
  claim @step == 1 or @step == -1
  claim every from, to in @skips {
    if @step == 1 { from < to } else { to < from }
  }

fn SlotSearch.is_before(self, a: Int, b: Int) -> Bool {
  if @step > 0 { a < b } else { b < a }
}

// Returns the first slot with room from `goal` on, or `limit` if it gets there first.
fn SlotSearch.find(edit self, goal: Int, limit: Int, has_room: fn(Int) -> Bool) -> Int {
  claim @step == old @step
  claim result == limit
    or (has_room(result) and not @is_before(result, goal) and @is_before(result, limit))

  claim every slot: Int {
    if @lies_in(slot, goal, result) or @skips_over(slot) {
      (old self).skips_over(slot) or (@is_before(slot, limit) and not has_room(slot))
    }
  }

  var found = goal
  while @is_before(found, limit) and not has_room(found) {
    invariant not @is_before(found, goal)
    invariant every slot: Int {
      if @lies_in(slot, goal, found) {
        @skips_over(slot) or (@is_before(slot, limit) and not has_room(slot))
      }
    }

    found = @skips.get(found) else (found + @step)
  }

  var passed = goal
  while @is_before(passed, found) {
    invariant not @is_before(passed, goal)

    passed = @skips.put(passed, found) else (passed + @step)
  }

  if @is_before(found, limit) { found } else { limit }
}
