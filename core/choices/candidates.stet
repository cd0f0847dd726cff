// Tries several rankings, follows the least harmful in each stretch of time, and finishes the
// timetable that this gives.

part of planner

// What one ranking of the tasks led to.
type Candidate {
  timetable: Timetable,
  // The harm that each task comes to in that timetable.
  harms: List<Harm>,
  // Whether its latest round advanced no task.
  is_settled: Bool,
}

// Packs the tasks as they're ranked, and runs one round.
fn Candidate.new(
  ranked: [Task],
  tasks: [Task],
  calendar: Calendar,
  spare: SparePercent,
) -> Candidate {
  proved require is_well_formed(tasks) and is_ranking_of(ranked, tasks)
  claim result.timetable.is_usable(tasks, calendar)

  var timetable = pack_early(ranked, calendar)
  is_settled = timetable.run_round(tasks, calendar, spare, is_hopeful: true)
  harms = timetable.harms(tasks, calendar)
  Candidate { timetable, harms, is_settled }
}

// Ranks the tasks by their margins. If that leaves any harmed, it tries ranking them by their
// expiries, and then as the last plan had them. That lets the same tasks expire as were warned
// about. With parents, no quick way always finds the best plan, so it also keeps a good one from
// being lost when it's too late to find another.
fn Candidate.least_harmful(tasks: [Task], calendar: Calendar, spare: SparePercent) -> Candidate {
  proved require is_well_formed(tasks)
  claim result.timetable.is_usable(tasks, calendar)

  var best = Candidate.new(tasks, tasks, calendar, spare)
  if best.harms.all(harm => harm == :unharmed) { return best }

  by_margins = best
  by_expiries = tasks.map(task => Task { ..task, deadline: task.last_chance, retries: 0 })
  best.improve(by_expiries, tasks, calendar, spare)
  if any index, task in tasks { task.may_have_escaped(best.harms[index]) } {
    best.improve(following(tasks, tasks.map(task => task.last_plan_slot)), tasks, calendar, spare)
  }

  if best.harms.has(:lacks_margin) { best.regain(by_margins, tasks, calendar, spare) }
  best
}

// Follows another ranking in each stretch of time where that does less harm, so that a shortage in
// one doesn't cost margins in another.
fn Candidate.improve(
  edit self,
  ranked: [Task],
  tasks: [Task],
  calendar: Calendar,
  spare: SparePercent,
) {
  proved require is_well_formed(tasks)
    and is_ranking_of(ranked, tasks)
    and @timetable.is_usable(tasks, calendar)
  claim @timetable.is_usable(tasks, calendar)

  other = Candidate.new(ranked, tasks, calendar, spare)
  slots = blend(self, other)

  // A blend is usually just one of the two, which needn't be packed again.
  if slots == @timetable.slots { return }
  is_other = slots == other.timetable.slots
  if total(other.harms) < total(@harms) { self = other }
  if is_other { return }

  var timetable = Timetable.from_pinned(pinned(tasks, slots), tasks, calendar)
  harms = timetable.harms(tasks, calendar)
  if total(harms) <= total(@harms) { self = Candidate { timetable, harms, is_settled: false } }
}

// Returns the slots of `a`, except in the stretches where `b` does less harm.
fn blend(a: Candidate, b: Candidate) -> List<Int> {
  var slots = copy a.timetable.slots
  for stretch in stretches(a.timetable.slots, b.timetable.slots) {
    if total(stretch.map(index => b.harms[index])) < total(stretch.map(index => a.harms[index])) {
      for index in stretch { slots[index] = b.timetable.slots[index] }
    }
  }

  slots
}

// Cuts time wherever two timetables have placed the same tasks so far, and returns the indexes of
// those in each stretch. No two stretches share a slot, so each can follow either timetable.
fn stretches(a: [Int], b: [Int]) -> List<List<Int>> {
  earlier = List.filled_by(a.size, index => min(a[index], b[index]))
  var found = List<List<Int>>(), end = Int.min_value()
  for index in in_slot_order(earlier) {
    if earlier[index] > end { found.push([]) }
    found[found.size - 1].push(index)
    end = max(end, max(a[index], b[index]))
  }

  found
}

// Places tasks that have been pinned, without postponing any.
fn Timetable.from_pinned(ranked: [Task], tasks: [Task], calendar: Calendar) -> Timetable {
  proved require is_well_formed(tasks) and is_ranking_of(ranked, tasks)
  claim result.is_usable(tasks, calendar)

  var timetable = pack_early(ranked, calendar)
  timetable.hurry(tasks, timetable.goals(tasks), calendar)
  timetable
}

// A candidate gets this many rounds in all. A nearly full schedule can have so few free places to
// pass around that each round moves only a few tasks, and a crowd would take thousands.
const max_rounds = 8

// Runs the remaining rounds and then the trades, and returns the slot of each task.
fn Candidate.finish(
  take self,
  tasks: [Task],
  calendar: Calendar,
  spare: SparePercent,
) -> List<Int> {
  proved require is_well_formed(tasks) and @timetable.is_usable(tasks, calendar)
  claim keeps_the_rules(tasks, result, calendar) and hurries(tasks, result, calendar)

  var rounds_left = max_rounds - 1  // It had one when it was made.
  has_harmed_child = any index, task in tasks {
    task.parent is not none and @harms[index] != :unharmed
  }

  if not @is_settled {
    @timetable.settle(tasks, calendar, spare, edit rounds_left, is_hopeful: has_harmed_child)
  }

  // Once the children have advanced all they can, their parents needn't be earlier for them.
  if has_harmed_child {
    @timetable.settle(tasks, calendar, spare, edit rounds_left, is_hopeful: false)
  }

  // The trades come to an end, since each gives an earlier place to a task with a better claim.
  while trade(tasks, @timetable.slots, calendar) is some(traded) {
    @timetable = Timetable.from_pinned(traded, tasks, calendar)
    @timetable.settle(tasks, calendar, spare, edit rounds_left, is_hopeful: false)
  }

  @timetable.slots
}
