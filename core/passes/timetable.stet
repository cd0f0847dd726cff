// The slots that the passes have given out so far.

part of planner

// `slots` has each task's slot, and `load` counts the tasks in each slot. `last_retries` remembers
// where a task's retries end from that slot, since each of its children asks.
type Timetable {
  slots: List<Int>,
  load: Map<Int, Int>,
  last_retries: List<Int?>,
  // The slot whose load counts each task. It's none if the task is running, or isn't placed yet.
  counted: ProofOnly<List<Int?>>,
}
  claim @counted.size == @slots.size and @last_retries.size == @slots.size

fn Timetable.last_retry(edit self, tasks: [Task], index: Int, calendar: Calendar) -> Int {
  claim if (old self).knows_last_retries(tasks, calendar) {
    @knows_last_retries(tasks, calendar)
      and tasks[index].is_last_retry(@slots[index], result, calendar)
  }

  last_retry = @last_retries[index] else tasks[index].last_retry(@slots[index], calendar)
  @last_retries[index] = last_retry
  last_retry
}

fn Timetable.load_of(self, slot: Int) -> Int { @load.get(slot) else 0 }

fn Timetable.place(edit self, index: Int, slot: Int) {
  @slots[index] = slot
  @last_retries[index] = none
  @load.increment(slot)
  @counted = proof_only(@counted.with_item_at(index, slot))
}

fn Timetable.move(edit self, index: Int, slot: Int) {
  claim @slots == (old @slots).with_item_at(index, slot)
  claim @counted == (old @counted).with_item_at(index, slot)
  claim @last_retries == (old @last_retries).with_item_at(index, none)
  claim if (old self).counts_each_slot() and (old @counted)[index] == (old @slots)[index] {
    @counts_each_slot() and every other: Int {
      @load_of(other)
        == (old self).load_of(other) + Int(other == slot) - Int(other == (old @slots)[index])
    }
  }

  @load[@slots[index]] -= 1
  @place(index, slot)
}

// Returns the tasks' indexes, from the earliest slot to the latest.
fn in_slot_order(slots: [Int]) -> List<Int> {
  claim lists_each_once(result, slots.size)
  claim every j in 0..result.size {
    every i in 0..j { slots[result[i]] <= slots[result[j]] }
  }

  var indexes = List.filled_by(slots.size, index => index)
  indexes.sort_by_int(index => slots[index])
  indexes
}
