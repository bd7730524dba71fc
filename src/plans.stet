// Which batches each settlement cycle expects, and which of them have arrived.
import error
import json { Json }
import sql { Row }
import server/db { Tx }
import ./calendars { Calendar, Window, max_window }
import ./database { batch_rows, cycle_rows }
import ./lines { Source }

pub type CycleNumber = Int where 1 <= it <= 999_999_999_999_999

// A source that has nothing to report sends one empty batch, so that silence is never an answer.
pub type BatchNumber = Int where 1 <= it <= 1000

// How many batches each source has in a cycle. They are numbered from 1.
pub data Plan is Json {
  log_batches: BatchNumber,
  network_batches: BatchNumber,
  bank_batches: BatchNumber,
  window: Window = 0,
}

pub Plan is Row { window as "window_size" }  // SQL reserves the word "window".

pub fn Plan.batches_from(self, source: Source) -> BatchNumber {
  match source {
    :log => @log_batches
    :network => @network_batches
    :bank => @bank_batches
  }
}

// Takes the higher of each pair of counts, and the longer window.
pub fn Plan.raised_to(self, other: Plan) -> Plan {
  Plan {
    log_batches: max(@log_batches, other.log_batches),
    network_batches: max(@network_batches, other.network_batches),
    bank_batches: max(@bank_batches, other.bank_batches),
    window: max(@window, other.window),
  }
}

pub spec fn Plan.lowers(self, earlier: Plan) -> Bool {
  @log_batches < earlier.log_batches
    or @network_batches < earlier.network_batches
    or @bank_batches < earlier.bank_batches
    or @window < earlier.window
}

// The items in transit that closing a cycle hands on. `refunded` is what isn't booked of the
// refunds.
pub data Carried is Json { items: Int, paid: Int, refunded: Int }

pub Carried is Row {
  items as "carried_items"
  paid as "carried_paid"
  refunded as "carried_refunded"
}

pub data Cycle is Row {
  number: Int,
  plan: Plan,
  proposed_plan: json.AsText<Plan>?,  // What `planned_by` asked for, if that waits for an approver.
  planned_by: Int,
  closed_at: Moment?,
  carried: Carried,  // It's saved when the cycle closes.
  log_loaded: Set<Int>,
  network_loaded: Set<Int>,
  bank_loaded: Set<Int>,
}

pub fn Cycle.missing_from(self, source: Source) -> List<Int> {
  var missing = List<Int>()
  for number in 1..@plan.batches_from(source) + 1 {
    if not @has_batch(source, number) { missing.push(number) }
  }

  missing
}

pub fn Cycle.has_batch_beyond(self, plan: Plan) -> Bool {
  @log_loaded.any(number => number > plan.log_batches)
    or @network_loaded.any(number => number > plan.network_batches)
    or @bank_loaded.any(number => number > plan.bank_batches)
}

fn Cycle.has_batch(self, source: Source, number: Int) -> Bool {
  match source {
    :log => @log_loaded.has(number)
    :network => @network_loaded.has(number)
    :bank => @bank_loaded.has(number)
  }
}

pub fn Cycle.is_complete(self) -> Bool {
  claim result
    == ((every number in 1..=@plan.log_batches { @log_loaded.has(number) })
      and (every number in 1..=@plan.network_batches { @network_loaded.has(number) })
      and (every number in 1..=@plan.bank_batches { @bank_loaded.has(number) }))

  @missing_from(:log).is_empty()
    and @missing_from(:network).is_empty()
    and @missing_from(:bank).is_empty()
}

pub fn cycles() -> sql.Rows<Cycle> {
  """
    select cycle.*,
      array(select number from {batch_rows()} where batch.cycle = cycle.number and source = 'log') as log_loaded,
      array(select number from {batch_rows()} where batch.cycle = cycle.number and source = 'network') as network_loaded,
      array(select number from {batch_rows()} where batch.cycle = cycle.number and source = 'bank') as bank_loaded
    from {cycle_rows()}
    """
}

pub fn look_up(edit tx: Tx, number: Int) -> Cycle? {
  tx.one<Cycle>("select * from {cycles()} as found where number = {number}")
}

pub fn find(edit tx: Tx, number: Int) -> Cycle {
  look_up(edit tx, number)
    else fail error.new(404, "No such cycle has been planned.", code: "unknown_cycle")
}

pub fn end_request(edit tx: Tx, number: Int) {
  tx.must_change("update {cycle_rows()} set proposed_plan = null where number = {number}")
}

// The numbers of the cycles that still lack a batch.
fn incomplete(edit tx: Tx) -> Set<Int> {
  claim if succeeds {
    last Tx.all<Cycle> returned found
      and (every cycle in found { cycle.is_complete() or result.has(cycle.number) })
      and (every number in result {
        any cycle in found { cycle.number == number and not cycle.is_complete() }
      })
  }

  found = tx.all<Cycle>("select * from {cycles()} as found where closed_at is null")
  Set.of(found.filter(cycle => not cycle.is_complete()).map(cycle => cycle.number))
}

data WindowRow is Row { number: Int, window_size: Window }

// For items whose first log lines were loaded by the cycles in `firsts`. It reads just the windows
// that those need, since cycles are kept for ever.
pub fn calendar(edit tx: Tx, firsts: [Int]) -> Calendar {
  claim if succeeds {
    last incomplete returned found and identical(result.incomplete, found)
  }

  within_reach = firsts.flat_map(first => List.filled_by(max_window + 1, ahead => first + ahead))
  planned = tx.all<WindowRow>(
    "select number, window_size from {cycle_rows()} where number = any({within_reach})"
  )
  Calendar {
    incomplete: incomplete(edit tx),
    windows: Map.of(planned, row => (row.number, row.window_size)),
  }
}

pub fn calendar_around(edit tx: Tx, cycle: Int) -> Calendar {
  calendar(edit tx, calendars.cycles_reaching(cycle))
}
