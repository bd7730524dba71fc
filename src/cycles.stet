// The routes for settlement cycles.
import server/db { Tx }
import server/http
import server/verbs { Verbs }
import ./access { Engineer }
import ./database { cycle_rows }
import ./plans { CycleNumber, Plan }
import ./storage

pub fn add_routes(edit router: http.Router<Text>) {
  router.change("PUT /cycles/:number", plan_cycle)
}

// Opens a cycle, or corrects its plan.
fn plan_cycle(engineer: Engineer, edit tx: Tx, number: CycleNumber, plan: Plan) {
  access.take_turn(edit tx)
  was_incomplete = plans.incomplete(edit tx).has(number)
  tx.execute("""
    insert into {cycle_rows()} (number, log_batches, network_batches, bank_batches, planned_by)
    values ({number}, {plan.log_batches}, {plan.network_batches}, {plan.bank_batches}, {engineer.id})
    on conflict (number) do update set
      log_batches = excluded.log_batches, network_batches = excluded.network_batches,
      bank_batches = excluded.bank_batches, planned_by = excluded.planned_by
    """)
  if plans.incomplete(edit tx).has(number) != was_incomplete {
    storage.reconcile_cycle(edit tx, number, engineer.id)
  }
}
