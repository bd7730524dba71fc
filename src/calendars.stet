// How far the cycles have got, which says whether a line that's missing may still come.
// A parameter named `first` is the cycle that loaded an item's first log line.

pub const max_window = 10

// How many more cycles the files have in which to settle what a cycle's log has.
pub type Window = Int where 0 <= it <= max_window

pub data Calendar {
  incomplete: Set<Int>,  // The planned cycles that still lack a batch.

  // Each planned cycle's window. It may leave out a cycle that no window in question can reach.
  windows: Map<Int, Window>,
}

pub fn Calendar.due_cycle(self, first: Int) -> Int { first + (@windows.get(first) else 0) }
