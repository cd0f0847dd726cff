// Carries what's proved of the planner's list of slots over to a plan.

part of renewals

spec fn is_assigned(renewal: Renewal, slots: Map<Text, Int>, slot: Int) -> Bool {
  renewal.stage is not :running(_) and slots.get(renewal.item.id) == slot
}

spec fn assigned_to(renewals: [Renewal], slots: Map<Text, Int>, slot: Int) -> Int {
  renewals.count(renewal => is_assigned(renewal, slots, slot))
}

// Two lists have the same count if they pass their tests in the same places.
proof fn counts_match<A: Exact, B: Exact>(xs: [A], ys: [B], f: fn(A) -> Bool, g: fn(B) -> Bool) {
  require xs.size == ys.size, every i in 0..xs.size { f(xs[i]) == g(ys[i]) }
  claim xs.count(f) == ys.count(g)
}

spec fn Schedule.follows_parent(self, renewal: Renewal, slot: Int, slots: Map<Text, Int>) -> Bool {
  parent = @awaited_parent(renewal) else return true
  slots.get(parent.item.id) is some(parent_slot) and @leaves_retries(parent, parent_slot, slot)
}

spec fn Schedule.is_protected(self, renewal: Renewal, slots: Map<Text, Int>) -> Bool {
  slots.get(renewal.item.id) is some(slot)
    and @leaves_margin(renewal.item, slot)
    and @follows_parent(renewal, slot, slots)
}
