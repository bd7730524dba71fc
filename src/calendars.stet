// How far the cycles have got, which says whether a line that's missing may still come.
// A parameter named `first` is the cycle that loaded an item's first log line.

pub const max_window = 10

// How many more cycles the files have in which to settle what a cycle's log has.
pub type Window = Int where 0 <= it <= max_window

pub data Calendar {
  incomplete: Set<Int>,  // The planned cycles that still lack a batch.

  // Each planned cycle's window. It may leave out a cycle that no window in question can reach.
  windows: Map<Int, Window>,
}

pub fn Calendar.due_cycle(self, first: Int) -> Int { first + (@windows.get(first) else 0) }

pub fn Calendar.is_window_open(self, first: Int) -> Bool {
  claim result == not @has_window_ended(first)

  for cycle in first..@due_cycle(first) + 1 {
    if not @windows.has(cycle) or @incomplete.has(cycle) { return true }
  }

  false
}

// Whether each cycle of the window has been planned, and has all of its batches.
pub spec fn Calendar.has_window_ended(self, first: Int) -> Bool {
  @windows.get(first) is some(window)
    and every cycle in first..=first + window { @windows.has(cycle) and not @incomplete.has(cycle) }
}

// The cycles whose items can be affected by a change to this one.
pub fn cycles_reaching(cycle: Int) -> List<Int> {
  List.filled_by(max_window + 1, back => cycle - back)
}

// Whether the items of this cycle go by anything that has changed since `earlier`.
pub fn Calendar.differs_for(self, cycle: Int, earlier: Calendar) -> Bool {
  @incomplete.has(cycle) != earlier.incomplete.has(cycle)
    or @due_cycle(cycle) != earlier.due_cycle(cycle)
    or @is_window_open(cycle) != earlier.is_window_open(cycle)
}
