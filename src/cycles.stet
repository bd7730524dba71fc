// Settlement cycles, and how many batches each of them expects.
import error
import json { Json }
import sql { Row }
import server/db { Tx }
import server/http
import server/verbs { Verbs }
import ./access { Engineer }
import ./database { cycle_rows }
import ./lines { Source }

pub fn add_routes(edit router: http.Router<Text>) {
  router.change("PUT /cycles/:number", plan_cycle)
}

pub type CycleNumber = Int where 1 <= it <= 999_999_999_999_999

// A source that has nothing to report sends one empty batch, so that silence is never an answer.
pub type BatchNumber = Int where 1 <= it <= 1000

// How many batches each source has in a cycle. They are numbered from 1.
pub data Plan is Json, Row {
  log_batches: BatchNumber,
  network_batches: BatchNumber,
  bank_batches: BatchNumber,
}

pub fn Plan.batches_from(self, source: Source) -> BatchNumber {
  match source {
    :log => @log_batches
    :network => @network_batches
    :bank => @bank_batches
  }
}

pub data Cycle is Row { number: Int, plan: Plan }

pub fn find(edit tx: Tx, number: Int) -> Cycle {
  tx.one<Cycle>("select * from {cycle_rows()} where number = {number}")
    else fail error.new(404, "No such cycle has been planned.", code: "unknown_cycle")
}

// Opens a cycle, or corrects its plan.
fn plan_cycle(engineer: Engineer, edit tx: Tx, number: CycleNumber, plan: Plan) {
  access.take_turn(edit tx)
  tx.execute("""
    insert into {cycle_rows()} (number, log_batches, network_batches, bank_batches, planned_by)
    values ({number}, {plan.log_batches}, {plan.network_batches}, {plan.bank_batches}, {engineer.id})
    on conflict (number) do update set
      log_batches = excluded.log_batches, network_batches = excluded.network_batches,
      bank_batches = excluded.bank_batches, planned_by = excluded.planned_by
    """)
}
