// Lemmas about where attempts fall among closed slots.

part of calendar

// An attempt passes over closed slots.
proof fn skip_closed(calendar: Calendar, count: Int, gap: Gap, from: Int, to: Int) {
  require from <= to, every slot in from..to { calendar.is_closed(slot) }
  claim every last: Int {
    calendar.attempts_fit(count, gap, from, last) == calendar.attempts_fit(count, gap, to, last)
  }

  decreases to - from

  if from < to { skip_closed(calendar, count, gap, from + 1, to) }
}

// Attempts in open slots are exactly a gap apart.
proof fn pass_open(calendar: Calendar, count: Int, gap: Gap, from: Int, passed: Int) {
  require 0 <= passed < count
  require every slot in from..=from + (passed - 1) * gap { not calendar.is_closed(slot) }
  claim every last: Int {
    calendar.attempts_fit(count, gap, from, last)
      == calendar.attempts_fit(count - passed, gap, from + passed * gap, last)
  }

  decreases passed

  if passed > 0 { pass_open(calendar, count - 1, gap, from + gap, passed - 1) }
}

// Closed slots at the end of a range are of no use to attempts.
proof fn skip_closed_backward(calendar: Calendar, count: Int, gap: Gap, from: Int, to: Int) {
  require to <= from, every slot in to + 1..=from { calendar.is_closed(slot) }
  claim every first: Int {
    calendar.attempts_fit(count, gap, first, from) == calendar.attempts_fit(count, gap, first, to)
  } by {
    drop_closed_end(calendar, count, gap, first, from, to)
  }
}

proof fn drop_closed_end(calendar: Calendar, count: Int, gap: Gap, first: Int, from: Int, to: Int) {
  require to <= from, every slot in to + 1..=from { calendar.is_closed(slot) }
  claim calendar.attempts_fit(count, gap, first, from)
    == calendar.attempts_fit(count, gap, first, to)
  decreases from - first + 1

  if count > 0 and first <= from {
    if calendar.is_closed(first) {
      drop_closed_end(calendar, count, gap, first + 1, from, to)
    } else {
      drop_closed_end(calendar, count - 1, gap, first + gap, from, to)
    }
  }
}

// The last attempts may as well take open slots at the end of a range, exactly a gap apart. Where
// those slots are forgotten, nothing fits either way.
proof fn pass_open_backward(calendar: Calendar, count: Int, gap: Gap, from: Int, passed: Int) {
  require 0 <= passed < count
  require every slot in from - (passed - 1) * gap..=from {
    slot < calendar.first_kept or not calendar.is_closed(slot)
  }

  claim every first: Int {
    calendar.attempts_fit(count, gap, first, from)
      == calendar.attempts_fit(count - passed, gap, first, from - passed * gap)
  }

  decreases passed

  if passed > 0 {
    prove every first: Int {
      calendar.attempts_fit(count, gap, first, from)
        == calendar.attempts_fit(count - 1, gap, first, from - gap)
    } by {
      drop_last_attempt(calendar, count, gap, first, from)
    }

    pass_open_backward(calendar, count - 1, gap, from - gap, passed - 1)
  }
}

proof fn drop_last_attempt(calendar: Calendar, count: Int, gap: Gap, first: Int, last: Int) {
  require count >= 1 and first >= Int.min_value()
  require last < calendar.first_kept or not calendar.is_closed(last)
  claim calendar.attempts_fit(count, gap, first, last)
    == (max(first, calendar.first_kept) <= last
      and calendar.attempts_fit(count - 1, gap, first, last - gap))
  claim if count > 1 and last < calendar.first_kept {
    not calendar.attempts_fit(count - 1, gap, first, last - gap)
  }

  decreases last - first + 1

  if first <= last {
    if calendar.is_closed(first) {
      drop_last_attempt(calendar, count, gap, first + 1, last)
    } else if count > 1 {
      drop_last_attempt(calendar, count - 1, gap, first + gap, last)
    }
  }
}

// Attempts that fit would still fit if they could start sooner.
pub proof fn fit_from_sooner(
  calendar: Calendar,
  count: Int,
  gap: Gap,
  sooner: Int,
  first: Int,
  last: Int,
) {
  require sooner <= first and calendar.attempts_fit(count, gap, first, last)
  claim calendar.attempts_fit(count, gap, sooner, last)
  decreases (last - first + 1, first - sooner)

  if count <= 0 or sooner == first { return }
  if calendar.is_closed(sooner) {
    fit_from_sooner(calendar, count, gap, sooner + 1, first, last)
  } else if calendar.is_closed(first) {
    fit_from_sooner(calendar, count, gap, sooner, first + 1, last)
  } else if count > 1 {
    fit_from_sooner(calendar, count - 1, gap, sooner + gap, first + gap, last)
  }
}

// Closed slots never help attempts to fit.
pub proof fn fit_takes_time(calendar: Calendar, count: Int, gap: Gap, first: Int, last: Int) {
  require count > 0 and calendar.attempts_fit(count, gap, first, last)
  claim first + (count - 1) * gap <= last
  decreases last - first + 1

  if calendar.is_closed(first) {
    fit_takes_time(calendar, count, gap, first + 1, last)
  } else if count > 1 {
    fit_takes_time(calendar, count - 1, gap, first + gap, last)
  }
}
