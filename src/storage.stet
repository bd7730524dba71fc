// Reads dossiers from the database, and saves what has changed in them.
import sql { Row }
import server/db { Tx }
import ./access
import ./calendars { Calendar }
import ./database { adjustment_rows, payment_rows, refund_rows }
import ./dossiers { Action, Adjustment, Dossier, State }
import ./groups { Group }
import ./ledger { Ledger }
import ./lines { Amount, FileLine, Line, LogLine, Reference, Source }
import ./loads { Loaded, PaymentRow, RefundRow }
import ./open_items
import ./plans

data LogRow is Row { cycle: Int, batch: Int, line: LogLine }
data FileRow is Row { cycle: Int, source: Source, batch: Int, line: FileLine }
pub data AdjustmentRow is Row { payment: Reference, state: State, adjustment: Adjustment }

pub data FullAdjustmentRow is Row {
  row: AdjustmentRow,
  note: Text?,
  proposed_at: Moment,
  answered_by: Int?,
  answered_at: Moment?,
}

// A confirmation or a reversal that was stored without an amount was proposed for the log's.
pub fn adjustments() -> sql.Rows<FullAdjustmentRow> {
  """
    select adjustment.*, coalesce(proposed_amount, (
      select amount from log_line
      where adjustment.action <> 'sign_off'
        and log_line.payment = adjustment.payment and log_line.refund is null
      order by arrival limit 1)) as amount
    from {adjustment_rows()}
    """
}

// With the longest names, this many fit in a request's memory beside a full batch.
const lines_at_once = 20_000

data LineCount is Row { payment: Reference, count: Size }

// For the rest of the transaction, has Postgres use an index wherever one serves. With no
// statistics for a table, or with a plan from when it was small, it would read all of it for each
// group, and nothing corrects either while one transaction fills the table. A connection keeps its
// plans, so even a read of one payment calls this. JIT is off since any scan that's left now looks
// costly.
fn insist_on_indexes(edit tx: Tx) {
  _ = tx.one<Text>(
    "select set_config('enable_seqscan', 'off', true) || set_config('jit', 'off', true)"
  )
}

pub fn in_groups(edit tx: Tx, payments: [Reference]) -> List<Group> {
  insist_on_indexes(edit tx)
  counts = tx.all<LineCount>("""
    select payment, count(*) as count from (
      select payment from log_line where payment = any({payments})
      union all select payment from file_line where payment = any({payments})) as line
    group by payment
    """)
  groups.split(Set.of(payments), Map.of(counts, row => (row.payment, row.count)), lines_at_once)
}

// For a change, which has to have taken its turn. Leaves out a payment that no line has named.
pub fn load(edit tx: Tx, group: Group) -> Loaded { read_dossiers(edit tx, group.payments.keys()) }

// For a query, which needs no turn.
pub fn look_up(edit tx: Tx, payment: Reference) -> Dossier? {
  found = read_dossiers(edit tx, [payment])
  found.dossiers.get(payment)
}

// A line is stored again when it's repeated in another cycle. It's read just once, with its cycles,
// since the limit on a payment's lines doesn't count those rows.
data LoggedIn is Row { cycles: List<Int>, line: LogLine }
data FiledIn is Row { cycles: List<Int>, source: Source, line: FileLine }

fn read_dossiers(edit tx: Tx, payments: [Reference]) -> Loaded {
  insist_on_indexes(edit tx)
  var loaded = Loaded.new(load_ledgers(edit tx, payments))
  logged = tx.all<LoggedIn>("""
    select payment, refund, customer, amount, status, at,
      array_agg(cycle order by arrival) as cycles
    from log_line where payment = any({payments})
    group by payment, refund, customer, amount, status, at order by min(arrival)
    """)
  for row in logged {
    line: Line = :log(row.line)
    for cycle in row.cycles { _ = loaded.add(cycle, line) }
  }

  filed = tx.all<FiledIn>("""
    select payment, refund, source, id, amount, status, array_agg(cycle) as cycles
    from file_line where payment = any({payments})
    group by payment, refund, source, id, amount, status order by min(arrival)
    """)
  for row in filed {
    line: Line = if row.source is :network { :network(row.line) } else { :bank(row.line) }
    for cycle in row.cycles { _ = loaded.add(cycle, line) }
  }

  // They're sorted here, since `order by id` would let Postgres walk the whole table by that index.
  var standing = tx.all<AdjustmentRow>("""
    select payment, state, id, refund, action, amount, lines_seen, proposed_by, charged
    from {adjustments()} as found
    where payment = any({payments}) and state <> 'withdrawn'
    """)
  standing.sort_by(row => row.adjustment.id)
  for row in standing { loaded.remember(row.payment, row.adjustment, row.state) }

  loaded
}

fn load_ledgers(edit tx: Tx, payments: [Reference]) -> Map<Reference, Ledger> {
  stored = tx.all<PaymentRow>("select * from {payment_rows()} where reference = any({payments})")
  refunds = tx.all<RefundRow>("select * from {refund_rows()} where payment = any({payments})")
  loads.ledgers_from(stored, refunds)
}

data ProposalRow is Row {
  payment: Reference,
  action: Action,
  proposed_amount: Amount?,
  lines_seen: Int,
  proposed_by: Int,
}

// Brings each dossier up to date with its lines, and saves the result. What the decision table
// proposes goes under the name of `account`, whose request led to it.
pub fn reconcile(edit tx: Tx, take loaded: Loaded, account: Int) {
  calendar = plans.calendar(edit tx, loaded.first_cycles())
  withdrawn = loaded.catch_up(calendar)
  var proposals = List<ProposalRow>()
  for payment, dossier in loaded.dossiers {
    if dossier.new_proposal(calendar) is some(action) {
      proposals.push(ProposalRow {
        payment,
        action,
        proposed_amount: dossier.amount_for(none, action),
        lines_seen: dossier.payment.records.size(),
        proposed_by: account,
      })
    }
  }

  save_ledgers(edit tx, loaded.changed_payments(), loaded.changed_refunds())
  tx.execute("update {adjustment_rows()} set state = 'withdrawn' where id = any({withdrawn})")
  _ = tx.insert_all(adjustment_rows(), proposals)
  open_items.replace_for(edit tx, loaded.dossiers, calendar)
}

const payments_at_once = 5000

// How long a request that calls `reconcile_around` may take. It does about a million payments a
// minute.
pub const cycle_time_limit = 30m

// For after a change to a cycle's plan or batches, where `earlier` is what `plans.calendar_around`
// gave before it. Goes over that cycle and those whose windows reach it, if they were affected.
pub fn reconcile_around(edit tx: Tx, cycle: Int, earlier: Calendar, account: Int) {
  now = plans.calendar_around(edit tx, cycle)
  for number in calendars.cycles_reaching(cycle) {
    if now.differs_for(number, earlier) { reconcile_cycle(edit tx, number, account) }
  }
}

// It skips a payment that a match confirmed and that's resolved, unless the cycle has a refund of
// it, since no missing line can change that. One that people confirmed may still lack a file's
// line.
fn reconcile_cycle(edit tx: Tx, cycle: Int, account: Int) {
  // This is done once for the whole cycle, so a scan may well be best.
  tx.execute("set local enable_seqscan to default")

  // Even the references of a cycle's payments may not fit in memory, so they wait in a table.
  count = tx.execute_and_count("""
    insert into to_reconcile (position, payment)
    select row_number() over (order by payment), payment from (
      select payment from log_line where cycle = {cycle}
      union select payment from file_line where cycle = {cycle}
      except select reference from {payment_rows()} where outcome = 'confirmed'
      union (
        select payment from {adjustment_rows()} where state = 'approved' and action = 'confirm'
        intersect (
          select payment from log_line where cycle = {cycle}
          union all select payment from file_line where cycle = {cycle}))
      union select payment from open_item where {cycle} = any(cycles)
      union select payment from log_line where cycle = {cycle} and refund is not null
      union select payment from file_line where cycle = {cycle} and refund is not null) as affected
    """)
  reconcile_queued(edit tx, count, account)
}

// Brings what an older build stored up to today's rules. Otherwise a cycle could close over a
// refund that's now unresolved, or be blocked by a payment that can no longer be signed off.
pub fn catch_up_with_rules() {
  // It asks first, so that an ordinary start doesn't wait behind another copy's long write.
  if db.one<Text>("select name from rule_change limit 1") is none { return }
  db.change(tx => {
    renew_blockers(edit tx)
    tx.record(())
  })
}

fn renew_blockers(edit tx: Tx) {
  access.take_turn(edit tx)
  if tx.execute_and_count("delete from rule_change") == 0 { return }

  // The rules that have changed are about decided payments, for which the table proposes nothing.
  count = tx.execute_and_count("""
    insert into to_reconcile (position, payment)
    select row_number() over (order by payment), payment from (
      (select payment from {adjustment_rows()} where state = 'approved'
        union select payment from open_item where refund is not null)
      intersect select reference from {payment_rows()} where outcome <> 'undecided') as affected
    """)
  reconcile_queued(edit tx, count, access.admin_id)
}

fn reconcile_queued(edit tx: Tx, count: Int, account: Int) {
  insist_on_indexes(edit tx)
  for done in 0..count by payments_at_once {
    payments = tx.execute_all<Reference>("""
      delete from to_reconcile where position > {done} and position <= {done + payments_at_once}
      returning payment
      """)
    for group in in_groups(edit tx, payments) {
      loaded = load(edit tx, group)
      reconcile(edit tx, loaded, account)
    }
  }
}

fn save_ledgers(edit tx: Tx, payments: [PaymentRow], refunds: [RefundRow]) {
  _ = tx.insert_all(database.payments_to_save(), payments, """
    (reference) do update set
      amount = excluded.amount, outcome = excluded.outcome, charged = excluded.charged,
        refunded = excluded.refunded
    """)
  _ = tx.insert_all(
    database.refunds_to_save(),
    refunds,
    "(payment, reference) do update set booked = excluded.booked",
  )
}

pub fn save_lines(edit tx: Tx, cycle: Int, batch: Int, added: [Line]) {
  var log_rows = List<LogRow>(), file_rows = List<FileRow>()
  for each_line in added {
    match each_line {
      :log(line) => log_rows.push(LogRow { cycle, batch, line })
      :network(line) => file_rows.push(FileRow { cycle, source: :network, batch, line })
      :bank(line) => file_rows.push(FileRow { cycle, source: :bank, batch, line })
    }
  }

  _ = tx.insert_all_into("log_line", log_rows)
  _ = tx.insert_all_into("file_line", file_rows)
}
