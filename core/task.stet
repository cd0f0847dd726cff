// What the planner knows about a renewal.

part of planner

// A renewal, with its times as slot numbers.
pub data Task {
  // The first slot that it may have.
  ready: Int,
  // The last open slot that leaves open slots for the retries that it has left.
  deadline: Int,
  // The last slot that ends before it expires.
  last_chance: Int,
  // How many retries it has left.
  retries: Size = 0,
  gap: Gap = 1,
  // A running task stays in its `ready` slot, where the calendar has already counted it.
  is_running: Bool = false,
  // This is none unless it has failed, and is waiting to be tried again.
  retry: Retry? = none,
  // The index of the task that it waits for, which is lower than its own.
  parent: Int? = none,
  // Its slot in the last plan, which is the one that the latest release was based on. That's before
  // `ready` if it has since failed there, or missed it.
  last_plan_slot: Int? = none,
}

pub data Retry {
  // The slot of the attempt that failed.
  last_tried: Int,
  // The last open slot that leaves the task its whole margin, as if it had never failed.
  last_safe: Int,
}

// A parent comes before its children, and a child can't be running.
pub spec fn is_well_formed(tasks: [Task]) -> Bool {
  every index, task in tasks {
    if task.parent is some(parent) { 0 <= parent < index and not task.is_running }
  }
}

pub fn Task.is_retry(self) -> Bool { @retry is not none }

// Whether the last plan said that it would miss its expiry.
fn Task.was_warned(self) -> Bool { @last_plan_slot is some(slot) and slot > @last_chance }

fn Task.last_retry(self, slot: Int, calendar: Calendar) -> Int {
  calendar.last_retry(slot, @retries, @gap)
}

// Returns the last slot that a task can have if its retries are to fit before its child's slot.
fn Task.precede(self, child_slot: Int, calendar: Calendar) -> Int {
  calendar.latest_start(child_slot - 1, @retries, @gap)
}

// Returns the first slot that a child should have after its parent's. It waits out its parent's
// margin, unless that would cost it its own.
fn Task.follow(self, parent_slot: Int, last_retry: Int) -> Int {
  if last_retry < @deadline { last_retry + 1 } else { parent_slot + 1 }
}
