// Simulated time, and what's due to happen in it.

// This is wide enough that adding up a scenario's delays can't overflow it.
pub type Tick = i128

type Entry<T> { at: Tick, is_at_end: Bool, number: Int, action: T }

pub type Agenda<T> { pub readonly now: Tick, entries: Heap<Entry<T>>, added_count: Int }

pub fn Agenda.new<T>() -> Agenda<T> { Agenda { now: 0, entries: Heap(), added_count: 0 } }

// Actions that are due at the same tick happen in the order in which they were added, except that
// those for the end of the tick wait until no other is left.
fn is_earlier<T>(a: Entry<T>, b: Entry<T>) -> Bool {
  (a.at, a.is_at_end, a.number) < (b.at, b.is_at_end, b.number)
}

// Returns the tick at which the action is due.
pub fn Agenda.after(
  edit self,
  delay: Int,
  take action: T,
  is_at_end: Bool = false,
) -> ignorable Tick {
  require delay >= 0

  at = @now + delay
  @entries.push(Entry { at, is_at_end, number: @added_count, action }, is_earlier)
  @added_count += 1
  at
}

// Moves time on to the next action, unless there's none or it's due after `deadline`.
pub fn Agenda.next(edit self, deadline: Size?) -> T? {
  at = (try @entries.peek()).at
  if deadline is some(last) and at > last { return none }
  @now = at
  entry = @entries.pop(is_earlier) else panic("an entry was just seen")
  take entry.action
}

test "actions come in order of time, and then of arrival" {
  var agenda = Agenda<Int>()
  for (delay, action) in [(5, 1), (2, 2), (5, 3), (6, 4)] { agenda.after(delay, action) }
  for action in [2, 1, 3] { expect agenda.next(5) == action }
  expect agenda.next(5) is none and agenda.now == 5
  expect agenda.next(none) == 4 and agenda.next(none) is none
}

test "an action for the end of a tick waits for those that are added during that tick" {
  var agenda = Agenda<Int>()
  agenda.after(5, 1, is_at_end: true)
  for (delay, action) in [(6, 2), (5, 3)] { agenda.after(delay, action) }
  expect agenda.next(none) == 3
  agenda.after(0, 4)
  for action in [4, 1] { expect agenda.next(5) == action }
  expect agenda.next(none) == 2
}
