// Measures how badly a timetable treats its tasks, so that two can be compared.

part of planner

// A task misses its expiry `unwarned` if the last plan didn't say that it would.
type Harm = unharmed | lacks_margin | misses_expiry | misses_unwarned

fn Harm.is_expiry(self) -> Bool { self is :misses_expiry | :misses_unwarned }

// Of two plans, the one with the smaller total is better. So a task that was booked in time is only
// given up if fewer then expire, and never to win back margins.
fn total(harms: [Harm]) -> (Int, Int, Int) {
  (
    harms.count(harm => harm.is_expiry()),
    harms.count(harm => harm == :misses_unwarned),
    harms.count(harm => harm == :lacks_margin),
  )
}

fn Task.harm(self, slot: Int, is_too_close: Bool) -> Harm {
  if slot <= @last_chance {
    return if slot > @deadline or is_too_close { :lacks_margin } else { :unharmed }
  }

  if @was_warned() { :misses_expiry } else { :misses_unwarned }
}

// Returns the harm that each task comes to.
fn Timetable.harms(edit self, tasks: [Task], calendar: Calendar) -> List<Harm> {
  claim @slots == old @slots
  claim if (old self).is_usable(tasks, calendar) { @is_usable(tasks, calendar) }

  var harms = List<Harm>()
  for index, task in tasks {
    slot = @slots[index]
    is_too_close = task.parent is some(parent) and slot <= @last_retry(tasks, parent, calendar)
    harms.push(task.harm(slot, is_too_close))
  }

  harms
}

// Whether the last plan may have spared it this harm.
fn Task.may_have_escaped(self, harm: Harm) -> Bool {
  slot = @last_plan_slot else return false
  harm != :unharmed and @ready <= slot <= if harm.is_expiry() { @last_chance } else { @deadline }
}
