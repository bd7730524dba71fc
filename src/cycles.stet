// Settlement cycles, and how many batches each of them expects.
import json { Json }
import sql { Row }
import server/db { Tx }
import server/http
import server/verbs { Verbs }
import ./access { Engineer }

pub fn add_routes(edit router: http.Router<Text>) {
  router.change("PUT /cycles/:number", plan_cycle)
}

pub type CycleNumber = Int where 1 <= it <= 999_999_999_999_999

// A source that has nothing to report sends one empty batch, so that silence is never an answer.
pub type BatchNumber = Int where 1 <= it <= 1000

// How many batches each source has in a cycle. They are numbered from 1.
data Plan is Json, Row {
  log_batches: BatchNumber,
  network_batches: BatchNumber,
  bank_batches: BatchNumber,
}

// Opens a cycle, or corrects its plan.
fn plan_cycle(engineer: Engineer, edit tx: Tx, number: CycleNumber, plan: Plan) {
  tx.execute("""
    insert into cycle (number, log_batches, network_batches, bank_batches, planned_by)
    values ({number}, {plan.log_batches}, {plan.network_batches}, {plan.bank_batches}, {engineer.id})
    on conflict (number) do update set
      log_batches = excluded.log_batches, network_batches = excluded.network_batches,
      bank_batches = excluded.bank_batches, planned_by = excluded.planned_by
    """)
}
