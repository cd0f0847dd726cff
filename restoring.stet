// Builds a schedule from what was saved.

part of renewals

// Why a text wasn't restored.
pub type RestoreRefusal =
  | damaged
  // Another version of this package wrote the text, in this version of the format.
  | unknown_version(Int)

RestoreRefusal is Shown {
  fn text(self) -> Text {
    match self {
      :damaged => "the saved schedule is damaged"
      :unknown_version(version) => "the schedule was saved in an unknown format, version {version}"
    }
  }
}

// Returns the schedule that `save` returned this text for. Its running attempts are still running,
// and `running` lists them.
pub fn Schedule.restore(text: Str) -> Schedule fails RestoreRefusal {
  saved = Saved.read(text)
  policy = saved.policy() else fail :damaged
  saved.to_schedule(policy) else fail :damaged
}

// Adds the renewals in the order of their registration, so that each finds its parents in place.
fn Saved.to_schedule(self, policy: Policy) -> Schedule? {
  calendar = try Calendar.restore(@calendar, policy.slot_length, policy.capacity)
  var schedule = Schedule { policy, calendar, renewed: @renewed }
  ids = @unfinished.keys()
  var in_order = copy ids
  in_order.sort_by_int(id => @unfinished[id].number)
  for id in in_order {
    schedule.add(try @unfinished[id].to_renewal(id))
    if @unfinished[id].planned is some(slot) { schedule.last_plan[id] = slot }
  }

  schedule.next_number = @next_number
  schedule.unfinished = Map.of(ids, id => (id, schedule.unfinished[id]))
  schedule
}
