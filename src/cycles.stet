// The routes that plan a settlement cycle, show what keeps it open or is in transit, and close it.
import error
import json { Json }
import sql { Row }
import server/db { Page, Tx }
import server/http { SignedIn }
import server/owned
import server/row
import server/verbs { Verbs }
import ./access { Approver, Engineer }
import ./database { adjustment_rows, batch_rows, cycle_rows, refund_rows }
import ./dossiers { Issue }
import ./lines { Source, Totals }
import ./plans { Carried, Cycle, CycleNumber, Plan }
import ./storage

pub fn add_routes(edit router: http.Router<Text>) {
  router.with(http.Options { time_limit: storage.cycle_time_limit }, group => {
    group.change("PUT /cycles/:number", plan_cycle)
    group.change("POST /cycles/:number/plan/approve", approve_plan)
    group.change("POST /cycles/:number/close", close_cycle)
  })

  router.query("GET /cycles", list_cycles)
  router.query("GET /cycles/:number", show_cycle)
  router.query("GET /cycles/:number/blockers", list_blockers)
  router.query("GET /in-transit", list_in_transit)
}

// Opens a cycle, or corrects its plan. What it lowers waits for an approver, since dropping a batch
// or shortening the window makes missing lines count as evidence.
fn plan_cycle(engineer: Engineer, edit tx: Tx, number: CycleNumber, asked: Plan) -> http.Response {
  access.take_turn(edit tx)
  var plan = asked
  if plans.look_up(edit tx, number) is some(cycle) {
    if cycle.closed_at is not none {
      fail error.conflict("That cycle is closed.", code: "cycle_closed")
    }

    if cycle.has_batch_beyond(asked) {
      fail error.conflict("A plan can't leave out a batch that has been loaded.")
    }

    plan = cycle.plan.raised_to(asked)
  }

  proposed_plan = if plan == asked { none } else { some(json.AsText(asked)) }
  save_plan(edit tx, PlanRow { number, plan, proposed_plan, planned_by: engineer.id })
  http.empty(if plan == asked { 204 } else { 202 })
}

// The approver sends the plan, so that a request that has replaced the one they saw isn't
// applied.
fn approve_plan(approver: Approver, edit tx: Tx, number: CycleNumber, plan: Plan) {
  access.take_turn(edit tx)
  cycle = plans.find(edit tx, number)
  if cycle.proposed_plan?.value != plan {
    fail error.conflict("No such plan is waiting for an answer.", code: "not_proposed")
  }

  if cycle.planned_by == approver.id {
    fail error.conflict("A second person has to approve it.", code: "own_proposal")
  }

  save_plan(edit tx, PlanRow {
    number,
    plan,
    planned_by: cycle.planned_by,
    approved_by: approver.id,
  })
}

data PlanRow is Row {
  number: Int,
  plan: Plan,
  proposed_plan: json.AsText<Plan>? = none,
  planned_by: Int,
  approved_by: Int? = none,
}

fn save_plan(edit tx: Tx, saved: PlanRow) {
  earlier = plans.calendar_around(edit tx, saved.number)
  _ = tx.insert_all(cycle_rows(), [saved], """
    (number) do update set
      log_batches = excluded.log_batches, network_batches = excluded.network_batches,
      bank_batches = excluded.bank_batches, window_size = excluded.window_size,
      proposed_plan = excluded.proposed_plan, planned_by = excluded.planned_by,
      approved_by = excluded.approved_by
    """)
  storage.reconcile_around(edit tx, saved.number, earlier, saved.planned_by)
}

data SourceView { batches: Int, missing_batches: List<Int>, totals: Totals }
data IssueCount is Row { issue: Issue, count: Int }

data CycleView is Json {
  number: Int,
  closed_at: Moment?,
  can_close: Bool,
  log: SourceView,
  network: SourceView,
  bank: SourceView,
  window: Int,
  proposed_plan: Plan?,
  blockers: List<IssueCount>,
  carried: Carried,
}

fn cycle_view(edit tx: Tx, cycle: Cycle) -> CycleView {
  counts = count_blockers(edit tx, cycle)
  CycleView {
    number: cycle.number,
    closed_at: cycle.closed_at,
    can_close: cycle.closed_at is none and cycle.is_complete() and counts.is_empty(),
    log: source_view(edit tx, cycle, :log),
    network: source_view(edit tx, cycle, :network),
    bank: source_view(edit tx, cycle, :bank),
    window: cycle.plan.window,
    proposed_plan: cycle.proposed_plan?.value,
    blockers: counts,
    carried: if cycle.closed_at is none { count_to_carry(edit tx, cycle) } else { cycle.carried },
  }
}

fn source_view(edit tx: Tx, cycle: Cycle, source: Source) -> SourceView {
  totals = row.required(tx.one<Totals>("""
    select
      coalesce(sum(new_lines), 0) as new_lines,
      coalesce(sum(repeated_lines), 0) as repeated_lines,
      coalesce(sum(paid), 0)::bigint as paid,
      coalesce(sum(refunded), 0)::bigint as refunded
    from {batch_rows()} where cycle = {cycle.number} and source = {source}
    """))
  SourceView {
    batches: cycle.plan.batches_from(source),
    missing_batches: cycle.missing_from(source),
    totals,
  }
}

data CycleFilter is http.Query { is_open: Bool? }

fn list_cycles(
  _: SignedIn<Text>,
  edit tx: Tx,
  filter: CycleFilter,
  paging: owned.Wanted<100>,
) -> Page<CycleView> {
  var rows = plans.cycles()
  if filter.is_open is some(is_open) { rows = rows.where("(closed_at is null) = {is_open}") }
  page = tx.page<Cycle>(rows, "number", paging.page())
  Page { items: page.items.map(cycle => cycle_view(edit tx, cycle)), next: page.next }
}

fn show_cycle(_: SignedIn<Text>, edit tx: Tx, number: CycleNumber) -> CycleView {
  cycle = plans.find(edit tx, number)
  cycle_view(edit tx, cycle)
}

data Blocker is Row {
  payment: Text,
  refund: Text?,
  issue: Issue,
  due_cycle: Int?,
  customer: Text?,
  amount: Int?,
  proposal: Int?,  // The adjustment that's waiting for an answer.
  item: Text = "",
}

Blocker is Json { skip item }

data Unresolved is Row { row: Blocker, cycles: List<Int>, was_carried: Bool, can_be_carried: Bool }

// Reports filter every row on those two flags, so neither is a subquery that runs for each row.
fn unresolved() -> sql.Rows<Unresolved> {
  """
    select open_item.*,
      (select id from {adjustment_rows()}
        where state = 'proposed' and adjustment.payment = open_item.payment
          and coalesce(adjustment.refund, '') = open_item.item) as proposal,
      carried_item.payment is not null as was_carried,
      issue = 'in_transit'
        and due_cycle not in (select number from {cycle_rows()} where closed_at is not null)
        as can_be_carried
    from open_item left join carried_item using (payment, item)
    """
}

// A closed cycle has none. If a late line reopens one of its payments, that blocks the line's
// cycle.
fn blockers(cycle: Cycle) -> sql.Rows<Blocker> {
  """
    select * from {unresolved()} as found where {cycle.closed_at is none} and (
      ({cycle.number} = any(cycles) and not (can_be_carried and due_cycle <> {cycle.number}))
      or (due_cycle = {cycle.number} and was_carried))
    """
}

// What a cycle mentions that's unresolved, but doesn't block it.
fn to_carry(cycle: Cycle) -> sql.Rows<Unresolved> {
  unresolved()
    .where("{cycle.number} = any(cycles) and can_be_carried and due_cycle <> {cycle.number}")
}

fn count_to_carry(edit tx: Tx, cycle: Cycle) -> Carried {
  row.required(tx.one<Carried>("""
    select
      count(*) as carried_items,
      coalesce(sum(amount) filter (where found.refund is null), 0)::bigint as carried_paid,
      coalesce(sum(amount - coalesce(booked, 0)) filter (where found.refund is not null), 0)::bigint
        as carried_refunded
    from {to_carry(cycle)} as found
    left join {refund_rows()} on refund.payment = found.payment and refund.reference = found.refund
    """))
}

fn count_blockers(edit tx: Tx, cycle: Cycle) -> List<IssueCount> {
  tx.all<IssueCount>(
    "select issue, count(*) as count from {blockers(cycle)} as blocker group by issue order by issue"
  )
}

data BlockerFilter is http.Query { issue: Issue? }

fn list_blockers(
  _: SignedIn<Text>,
  edit tx: Tx,
  number: CycleNumber,
  filter: BlockerFilter,
  paging: owned.Wanted<1000>,
) -> Page<Blocker> {
  var rows = blockers(plans.find(edit tx, number))
  if filter.issue is some(issue) { rows = rows.where("issue = {issue}") }
  tx.page<Blocker>(rows, "payment, item", paging.page())
}

fn list_in_transit(_: SignedIn<Text>, edit tx: Tx, paging: owned.Wanted<1000>) -> Page<Blocker> {
  rows: sql.Rows<Blocker> = "select * from {unresolved()} as found where issue = 'in_transit'"
  tx.page<Blocker>(rows, "due_cycle, payment, item", paging.page())
}

fn close_cycle(engineer: Engineer, edit tx: Tx, number: CycleNumber) -> CycleView {
  access.take_turn(edit tx)
  cycle = plans.find(edit tx, number)
  if not cycle.is_complete() {
    fail error.conflict("Some batches haven't arrived.", code: "batches_missing")
  }

  if not count_blockers(edit tx, cycle).is_empty() {
    fail error.conflict("Some payments or refunds are unresolved.", code: "blocked")
  }

  if cycle.closed_at is none {
    carried = carry_forward(edit tx, cycle)
    mark_closed(edit tx, number, carried, engineer)
  }

  closed = plans.find(edit tx, number)
  cycle_view(edit tx, closed)
}

// From now on each of those items blocks its due cycle, whenever it's unresolved.
fn carry_forward(edit tx: Tx, cycle: Cycle) -> Carried {
  tx.execute("""
    insert into carried_item (payment, item) select payment, item from {to_carry(cycle)} as found
    on conflict do nothing
    """)
  count_to_carry(edit tx, cycle)
}

fn mark_closed(edit tx: Tx, number: Int, carried: Carried, engineer: Engineer) {
  tx.execute("""
    update {cycle_rows()} set
      closed_at = now(), closed_by = {engineer.id}, proposed_plan = null,
      carried_items = {carried.items}, carried_paid = {carried.paid},
      carried_refunded = {carried.refunded}
    where number = {number}
    """)
}
