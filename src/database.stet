// The tables, and the rules that the database keeps whoever writes to it.
import sql
import server/db
import server/db_rules
import server/idempotency_sql
import server/row_ids
import server/tables

pub type Migrations {}

// At startup the server runs any of these that it hasn't run before. To change a table, add a step
// at the end, and never edit one that has run.
pub Migrations is db.Schema {
  steps = [
    // This keeps the server from starting on another app's database.
    db.app_id("5f2a24a1606f64e8"),
    idempotency_sql.create_table,
    db.step(
      "create_account",
      """
        create table account (
          id bigserial primary key,
          name text not null,
          role text not null,
          token_hash bytea unique);
        insert into account (name, role) values ('admin', 'admin')
        """,
    ),
    db.step(
      "create_write_turn",
      "create table write_turn (id int primary key); insert into write_turn values (1)",
    ),
    db.step(
      "create_cycle",
      """
        create table cycle (
          number bigint primary key,
          log_batches int not null,
          network_batches int not null,
          bank_batches int not null,
          planned_by bigint not null references account)
        """,
    ),
    db.step(
      "create_batches_and_lines",
      """
        create table batch (
          cycle bigint not null references cycle,
          source text not null,
          number int not null,
          digest bytea not null,
          new_lines int not null,
          repeated_lines int not null,
          paid bigint not null,
          refunded bigint not null,
          loaded_by bigint not null references account,
          loaded_at timestamptz not null default now(),
          primary key (cycle, source, number));
        create table log_line (
          arrival bigserial primary key,
          cycle bigint not null,
          batch int not null,
          payment text not null,
          refund text,
          customer text not null,
          amount bigint not null,
          status text not null,
          at timestamptz not null);
        create index log_line_by_payment on log_line (payment);
        create table file_line (
          arrival bigserial primary key,
          cycle bigint not null,
          source text not null check (source in ('network', 'bank')),
          batch int not null,
          id text not null,
          payment text not null,
          refund text,
          amount bigint not null,
          status text not null);
        create index file_line_by_payment on file_line (payment)
        """,
    ),
    db_rules.always(
      "batch_is_planned",
      "cycle",
      """
        not exists (
          select 1 from batch where batch.cycle = cycle.number and batch.number > case batch.source
            when 'log' then cycle.log_batches
            when 'network' then cycle.network_batches
            else cycle.bank_batches end)
        """,
      message: "A plan can't leave out a batch that has been loaded.",
    ),
    db.step(
      "create_payment",
      """
        create table payment (
          reference text primary key,
          amount bigint not null check (amount > 0),
          outcome text not null check (outcome in ('undecided', 'confirmed', 'reversed')))
        """,
    ),
    db_rules.on_update(
      "outcome_is_final",
      "payment",
      "new.amount = old.amount and (old.outcome = 'undecided' or new.outcome = old.outcome)",
    ),
    db.step(
      "create_adjustment",
      """
        create table adjustment (
          id bigserial primary key,
          payment text not null,
          action text not null,
          lines_seen bigint not null,
          state text not null default 'proposed',
          proposed_by bigint not null references account,
          proposed_at timestamptz not null default now(),
          answered_by bigint references account,
          answered_at timestamptz,
          constraint second_person check (answered_by <> proposed_by),
          constraint answer_has_author
            check ((answered_by is not null) = (state in ('approved', 'rejected'))));
        create index adjustment_by_payment on adjustment (payment);
        create index adjustment_by_state on adjustment (state, id);
        create unique index decided_once on adjustment (payment)
          where state = 'approved' and action in ('confirm', 'reverse');
        create index log_line_by_cycle on log_line (cycle);
        create index file_line_by_cycle on file_line (cycle)
        """,
    ),
    db_rules.on_update("answer_is_final", "adjustment", "old.state = 'proposed'"),
    db_rules.on_update(
      "reversal_is_approved",
      "payment",
      """
        new.outcome <> 'reversed' or exists (
          select 1 from adjustment
          where adjustment.payment = new.reference and action = 'reverse' and state = 'approved')
        """,
    ),
    db.step(
      "create_refund",
      """
        create table refund (
          payment text not null references payment,
          reference text not null,
          booked bigint not null check (booked > 0),
          primary key (payment, reference));
        alter table payment
          add column refunded bigint not null default 0,
          add constraint refunds_fit check (refunded between 0 and amount),
          add constraint refunds_follow_confirmation check (refunded = 0 or outcome = 'confirmed')
        """,
    ),
    db_rules.always(
      "refunds_add_up",
      "payment",
      "refunded = (select coalesce(sum(booked), 0) from refund where refund.payment = payment.reference)",
    ),
    db.step(
      "add_proposals_by_hand",
      """
        alter table adjustment add column refund text, add column note text;
        create unique index one_proposal_at_a_time on adjustment (payment, coalesce(refund, ''))
          where state = 'proposed'
        """,
    ),
    db.step(
      "close_cycles",
      """
        create table open_item (
          payment text not null,
          refund text,
          item text not null generated always as (coalesce(refund, '')) stored,
          issue text not null,
          cycles bigint[] not null,
          customer text,
          amount bigint,
          primary key (payment, item));
        alter table cycle
          add column closed_at timestamptz,
          add column closed_by bigint references account
        """,
    ),
    db_rules.on_update("closing_is_final", "cycle", "old.closed_at is null"),
    db_rules.on_update(
      "closes_when_clear",
      "cycle",
      """
        new.closed_at is null or (
          new.log_batches + new.network_batches + new.bank_batches
            = (select count(*) from batch where batch.cycle = new.number)
          and not exists (select 1 from open_item where new.number = any(open_item.cycles)))
        """,
    ),
    db.step(
      "add_waiting_customers",
      """
        alter table open_item
          add column logged_at timestamptz,
          add column awaited bigint not null default 0,
          add constraint waiter_is_known
            check (awaited = 0 or (customer is not null and logged_at is not null));
        create index open_item_by_customer on open_item (customer, logged_at) where awaited > 0
        """,
    ),
    db.step(
      "create_to_reconcile",
      "create table to_reconcile (position bigint primary key, payment text not null)",
    ),

    // The rules above look at updates, so these stop a delete or an insert from getting round them.
    db_rules.on_delete("payment_is_kept", "payment", "false"),
    db_rules.on_delete("adjustment_is_kept", "adjustment", "false"),
    db_rules.on_delete("batch_is_kept", "batch", "false"),
    db_rules.on_insert("cycle_starts_open", "cycle", "new.closed_at is null"),

    // A payment can be decided for less than the log says.
    db.step("add_proposed_amount", "alter table adjustment add column proposed_amount bigint"),
    db_rules.on_update(
      "decision_is_final",
      "payment",
      """
        new.amount <= old.amount
          and (old.outcome = 'undecided' or (new.outcome = old.outcome and new.amount = old.amount))
        """,
    ),
    db_rules.drop("outcome_is_final"),
    db.step(
      "add_proposed_plan",
      """
        alter table cycle
          add column proposed_plan jsonb,
          add column approved_by bigint references account
        """,
    ),
    db_rules.on_update(
      "lowering_is_approved",
      "cycle",
      """
        (new.log_batches >= old.log_batches
          and new.network_batches >= old.network_batches
          and new.bank_batches >= old.bank_batches)
        or (new.approved_by <> old.planned_by
          and new.log_batches = (old.proposed_plan ->> 'log_batches')::int
          and new.network_batches = (old.proposed_plan ->> 'network_batches')::int
          and new.bank_batches = (old.proposed_plan ->> 'bank_batches')::int)
        """,
    ),
    db.step("add_charged", "alter table payment add column charged bigint not null default 0"),

    // An older build would reverse payments whose window is open, so it mustn't start.
    db.step("add_window", "alter table cycle add column window_size int not null default 0")
      .block_rollback(),
    db_rules.on_update(
      "shortening_is_approved",
      "cycle",
      """
        new.window_size >= old.window_size
        or (new.approved_by <> old.planned_by
          and new.window_size = (old.proposed_plan ->> 'window')::int)
        """,
    ),
    db.step(
      "add_due_cycle",
      """
        alter table open_item add column due_cycle bigint;
        update open_item set due_cycle = logged.cycle
        from (
          select distinct on (payment, refund) payment, refund, cycle from log_line
          where payment in (select payment from open_item)
          order by payment, refund, arrival) as logged
        where logged.payment = open_item.payment and coalesce(logged.refund, '') = open_item.item
        """,
    ),
    db.step(
      "carry_forward",
      """
        create table carried_item (payment text, item text, primary key (payment, item));
        alter table cycle
          add column carried_items bigint not null default 0,
          add column carried_paid bigint not null default 0,
          add column carried_refunded bigint not null default 0
        """,
    ),
    db.step(
      "index_in_transit",
      """
        create index concurrently if not exists open_item_in_transit
        on open_item (due_cycle, payment, item) where issue = 'in_transit'
        """,
    ),
    db_rules.on_delete("carried_item_is_kept", "carried_item", "false"),
    db_rules.on_update(
      "closes_when_clear_or_carried",
      "cycle",
      """
        new.closed_at is null or (
          new.log_batches + new.network_batches + new.bank_batches
            = (select count(*) from batch where batch.cycle = new.number)
          and not exists (
            select 1 from open_item left join carried_item
              on carried_item.payment = open_item.payment and carried_item.item = open_item.item
            where case
              when carried_item.payment is null then new.number = any(open_item.cycles)
              when open_item.due_cycle = new.number then true
              else new.number = any(open_item.cycles) and (
                open_item.issue <> 'in_transit' or open_item.due_cycle in (
                  select number from cycle where closed_at is not null)) end))
        """,
    ),
    db_rules.drop("closes_when_clear"),

    // A refund can be confirmed too, so a payment and each of its refunds get one decision apiece.
    db.step(
      "index_item_decided_once",
      """
        create unique index concurrently if not exists item_decided_once
        on adjustment (payment, coalesce(refund, ''))
        where state = 'approved' and action in ('confirm', 'reverse')
        """,
    ),
    db.step("drop_decided_once", "drop index concurrently if exists decided_once"),
    db.step("add_adjustment_charged", "alter table adjustment add column charged bigint"),

    // A row in this table has the next start go over the payments that `storage.renew_blockers`
    // picks.
    db.step("create_rule_change", "create table rule_change (name text primary key)"),
    db.step(
      "change_room_declines_and_late_lines",
      "insert into rule_change values ('room, declines and late lines')",
    ),
  ]

  plain = tables.plain([
    "write_turn", "log_line", "file_line", "open_item", "carried_item", "to_reconcile",
    "rule_change",
  ])
}

// These tables' rows belong to the whole company, even those that name who wrote them.
pub type Cycles {}
Cycles is tables.Shared { name = "cycle" }
pub fn cycle_rows() -> sql.Writable<Cycles, sql.Everyone> { Cycles.rows() }

pub type Batches {}
Batches is tables.Shared { name = "batch" }
pub fn batch_rows() -> sql.Writable<Batches, sql.Everyone> { Batches.rows() }

pub type Payments {}
Payments is tables.Shared { name = "payment" }
pub fn payment_rows() -> sql.Rows<Payments> { Payments.rows().read_only() }
pub fn payments_to_save() -> sql.Writable<Payments, sql.Everyone> { Payments.rows() }

pub type Refunds {}
Refunds is tables.Shared { name = "refund" }
pub fn refund_rows() -> sql.Rows<Refunds> { Refunds.rows().read_only() }
pub fn refunds_to_save() -> sql.Writable<Refunds, sql.Everyone> { Refunds.rows() }

pub type Adjustments {}
Adjustments is tables.Shared { name = "adjustment" }
pub fn adjustment_rows() -> sql.Writable<Adjustments, sql.Everyone> { Adjustments.rows() }

pub Adjustments is row_ids.Table {
  Key = Int
  fn column() -> row_ids.Column { Adjustments.whole().ids_in("id") }
}
