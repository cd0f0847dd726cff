// A set of slots that's kept as runs, so that a whole weekend can be passed over in one step.

// Both ends are included.
pub data Run { first: Int, last: Int } where first <= last

pub type SlotSet { pub readonly runs: List<Run> }

pub fn SlotSet.new() -> SlotSet { SlotSet { runs: [] } }

// Returns the index of the run that has this slot, or else of the first run after it.
pub fn SlotSet.index_from(self, slot: Int) -> Int { @runs.partition_point(run => run.last < slot) }

// Returns how many runs start at or before this slot.
pub fn SlotSet.count_by(self, slot: Int) -> Int { @runs.partition_point(run => run.first <= slot) }

pub fn SlotSet.add(edit self, slot: Int) {
  index = @index_from(slot)
  if index < @runs.size and @runs[index].first <= slot { return }

  var last = slot
  if index < @runs.size and @runs[index].first - 1 == slot { last = @runs.remove(index).last }
  if index > 0 and @runs[index - 1].last + 1 == slot {
    @runs[index - 1].last = last
  } else {
    @runs.insert(index, Run { first: slot, last })
  }
}

pub fn SlotSet.remove(edit self, slot: Int) {
  index = @index_from(slot)
  if index == @runs.size or @runs[index].first > slot { return }

  run = @runs.remove(index)
  if slot < run.last { @runs.insert(index, Run { first: slot + 1, last: run.last }) }
  if run.first < slot {
    @runs.insert(index, Run { first: run.first, last: slot - 1 })
  }
}

// Drops the runs that end before this slot.
pub fn SlotSet.forget_before(edit self, slot: Int) { @runs.remove_range(0, @index_from(slot)) }
