// The tables, and the rules that the database keeps whoever writes to it.
import server/db
import server/idempotency_sql
import server/tables

pub type Migrations {}

// At startup the server runs any of these that it hasn't run before. To change a table, add a step
// at the end, and never edit one that has run.
pub Migrations is db.Schema {
  steps = [
    // This keeps the server from starting on another app's database.
    db.app_id("5f2a24a1606f64e8"),
    idempotency_sql.create_table,
    db.step(
      "create_account",
      """
        create table account (
          id bigserial primary key,
          name text not null,
          role text not null,
          token_hash bytea unique);
        insert into account (name, role) values ('admin', 'admin')
        """,
    ),
    db.step(
      "create_write_turn",
      "create table write_turn (id int primary key); insert into write_turn values (1)",
    ),
    db.step(
      "create_cycle",
      """
        create table cycle (
          number bigint primary key,
          log_batches int not null,
          network_batches int not null,
          bank_batches int not null,
          planned_by bigint not null references account)
        """,
    ),
  ]

  plain = tables.plain(["write_turn", "cycle"])
}

// These tables name the account that wrote a row, but their rows belong to the whole company.
pub type Cycles {}
pub Cycles is tables.Shared { name = "cycle" }
