// Writes a schedule as one text, and reads that text back into a record.
//
// The text is sealed, and holds "renewals-v", the format's version, a space and then a Saved as
// JSON. Every version has to stay readable, so a change to what's saved needs a new one.

part of renewals

const format_name = "renewals-v"
const format_version = 1

// Times are in microseconds, since JSON's dates don't reach as far as a Moment does.
data Saved {
  slot_length: Int,
  capacity: Capacity,
  retries: Retries,
  retry_gap: RetryGap,
  spare_percent: SparePercent,
  calendar: SavedCalendar,
  next_number: Size,
  // These keep their order, which breaks the ties in a plan's lists.
  unfinished: Map<Text, SavedRenewal>,
  renewed: Set<Text>,
}

Saved is Json { is_saved = true }

// A shortcut isn't saved, since it changes no answer, and restoring finds it again.
data SavedRenewal {
  earliest: Int,
  expires: Int,
  parent: Text?,
  retries: Retries?,
  number: Size,
  needs_parent: Bool,
  stage: Stage,
  attempts: Size,
  // Its slot in the plan that the latest release was based on.
  planned: Int?,
}

// Returns a text from which `Schedule.restore` gives this schedule back. Save after `release`, and
// store the text before you make any of its attempts, so that a crash can't repeat one.
pub fn Schedule.save(self) -> Text {
  seal.seal("{format_name}{format_version} {json.encode(@to_saved())}")
}

fn Schedule.to_saved(self) -> Saved {
  claim result.describes(self) and result.policy() == @policy

  var unfinished = Map<Text, SavedRenewal>()
  for id, renewal in @unfinished {
    unfinished[id] = SavedRenewal {
      earliest: renewal.item.earliest.micros(),
      expires: renewal.item.expires.micros(),
      parent: renewal.item.parent,
      retries: renewal.item.retries,
      number: renewal.number,
      needs_parent: renewal.needs_parent,
      stage: renewal.stage,
      attempts: renewal.attempts,
      planned: @last_plan.get(id),
    }
  }

  Saved {
    slot_length: @policy.slot_length.micros(),
    capacity: @policy.capacity,
    retries: @policy.retries,
    retry_gap: @policy.retry_gap,
    spare_percent: @policy.spare_percent,
    calendar: @calendar.save(),
    next_number: @next_number,
    unfinished,
    renewed: copy @renewed,
  }
}

fn Saved.read(text: Str) -> Saved fails RestoreRefusal {
  content = seal.unseal(text) else fail :damaged
  (label, body) = content.cut(' ')
  version = label.strip_prefix(format_name)?.to_int() else fail :damaged
  if version != format_version { fail :unknown_version(version) }
  json.decode_saved<Saved>(body else fail :damaged) catch _ { fail :damaged }
}

fn Saved.policy(self) -> Policy? {
  Policy {
    slot_length: try SlotLength.of(try Duration.checked_from_micros(@slot_length)),
    capacity: @capacity,
    retries: @retries,
    retry_gap: @retry_gap,
    spare_percent: @spare_percent,
  }
}

fn SavedRenewal.to_renewal(self, id: Str) -> Renewal? {
  item = Item {
    id,
    earliest: try Moment.checked_from_micros(@earliest),
    expires: try Moment.checked_from_micros(@expires),
    parent: @parent,
    retries: @retries,
  }

  Renewal { item, number: @number, needs_parent: @needs_parent, stage: @stage, attempts: @attempts }
}
