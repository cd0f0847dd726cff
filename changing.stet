// Changes the expiry of registered items.

part of renewals

// Gives each of these items a new expiry, which may be earlier, later or already past. Each is
// still the same renewal, with the same attempts. A refusal names the first id that can't have it.
pub fn Schedule.change_expiry(edit self, ids: [Text], expires: Moment) fails Refusal {
  for id in ids {
    if @renewed.has(id) { fail :already_renewed(id) }
    renewal = @unfinished.get(id) else fail :unknown_item(id)
    if renewal.item.earliest > expires { fail :earliest_after_expiry(id) }
  }

  for id in ids { @unfinished[id].item.expires = expires }
}
