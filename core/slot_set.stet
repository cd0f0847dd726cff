// A set of slots that's kept as runs, so that a whole weekend can be passed over in one step.

// Both ends are included.
pub data Run { first: Int, last: Int } where first <= last

pub type SlotSet { pub readonly runs: List<Run> }
  claim every j in 0..@runs.size {
    every i in 0..j { @runs[i].last < @runs[j].first }
  }

pub spec fn SlotSet.has(self, slot: Int) -> Bool {
  any i in 0..@runs.size { @runs[i].first <= slot <= @runs[i].last }
}

pub fn SlotSet.new() -> SlotSet {
  claim every slot: Int { not result.has(slot) }

  SlotSet { runs: [] }
}

pub fn SlotSet.of(run: Run) -> SlotSet {
  claim every slot: Int { result.has(slot) == (run.first <= slot <= run.last) }

  SlotSet { runs: [run] }
}

// Returns the index of the run that has this slot, or else of the first run after it.
pub fn SlotSet.index_from(self, slot: Int) -> Int {
  claim 0 <= result <= @runs.size
  claim every i in 0..@runs.size { (i < result) == (@runs[i].last < slot) }

  @runs.partition_point(run => run.last < slot)
}

// Returns how many runs start at or before this slot.
pub fn SlotSet.count_by(self, slot: Int) -> Int {
  claim 0 <= result <= @runs.size
  claim every i in 0..@runs.size { (i < result) == (@runs[i].first <= slot) }

  @runs.partition_point(run => run.first <= slot)
}

pub fn SlotSet.add(edit self, slot: Int) {
  claim every other: Int { @has(other) == (other == slot or (old self).has(other)) }

  index = @index_from(slot)
  if index < @runs.size and @runs[index].first <= slot { return }

  var last = slot
  if index < @runs.size and @runs[index].first - 1 == slot { last = @runs.remove(index).last }
  if index > 0 and @runs[index - 1].last + 1 == slot {
    @runs[index - 1].last = last
  } else {
    @runs.insert(index, Run { first: slot, last })
  }
}

pub fn SlotSet.remove(edit self, slot: Int) {
  claim every other: Int { @has(other) == (other != slot and (old self).has(other)) }

  index = @index_from(slot)
  if index == @runs.size or @runs[index].first > slot { return }

  run = @runs.remove(index)
  if slot < run.last { @runs.insert(index, Run { first: slot + 1, last: run.last }) }
  if run.first < slot {
    @runs.insert(index, Run { first: run.first, last: slot - 1 })
  }
}

// Drops the runs that end before this slot.
pub fn SlotSet.forget_before(edit self, slot: Int) {
  claim every other: Int { other < slot or @has(other) == (old self).has(other) }

  @runs.remove_range(0, @index_from(slot))
}
