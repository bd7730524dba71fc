// Routes that list adjustments, and let a second person approve or reject them.
import error
import json { Json }
import sql { Row }
import server/db { Page, Tx }
import server/http { SignedIn }
import server/owned
import server/row
import server/row_ids { Id }
import server/verbs { Verbs }
import ./access { Approver }
import ./database { Adjustments, adjustment_rows, payment_rows }
import ./dossiers { Action, Refusal, State }
import ./lines { Reference }
import ./plans
import ./storage

pub fn add_routes(edit router: http.Router<Text>) {
  router.read("GET /adjustments", list_adjustments)
  router.change("POST /adjustments/:id/approve", approve)
  router.change("POST /adjustments/:id/reject", reject)
}

data AdjustmentView is Json, Row {
  id: Id<Adjustments>,
  payment: Reference,
  action: Action,
  amount: Int?,
  state: State,
  proposed_by: Int,
  proposed_at: Moment,
  answered_by: Int?,
  answered_at: Moment?,
}

fn views() -> sql.Rows<AdjustmentView> {
  """
    select adjustment.*, payment.amount from {adjustment_rows()}
    left join {payment_rows()} on payment.reference = adjustment.payment
    """
}

data Filter is http.Query { state: State?, payment: Reference? }

fn list_adjustments(
  _: SignedIn<Text>,
  filter: Filter,
  paging: owned.Wanted<1000>,
) -> Page<AdjustmentView> {
  var rows = views()
  if filter.state is some(state) { rows = rows.where("state = {state}") }
  if filter.payment is some(payment) { rows = rows.where("payment = {payment}") }
  db.page<AdjustmentView>(rows, "id", paging.page())
}

fn approve(approver: Approver, edit tx: Tx, id: Int) -> AdjustmentView {
  access.take_turn(edit tx)
  proposal = find_proposal(edit tx, id)
  var loaded = storage.load(edit tx, [proposal.payment])
  incomplete = plans.incomplete(edit tx)
  loaded.dossier(proposal.payment).approve(approver.id, incomplete) catch refusal {
    fail refused(refusal)
  }

  save_answer(edit tx, id, :approved, approver)
  storage.reconcile(edit tx, loaded, approver.id)
  row.required(tx.find<AdjustmentView>(views(), id))
}

fn reject(approver: Approver, edit tx: Tx, id: Int) -> AdjustmentView {
  access.take_turn(edit tx)
  proposal = find_proposal(edit tx, id)
  save_answer(edit tx, id, :rejected, approver)
  loaded = storage.load(edit tx, [proposal.payment])
  storage.reconcile(edit tx, loaded, approver.id)
  row.required(tx.find<AdjustmentView>(views(), id))
}

fn find_proposal(edit tx: Tx, id: Int) -> AdjustmentView {
  found = error.found(tx.find<AdjustmentView>(views(), id))
  if found.state is not :proposed {
    fail error.conflict("That adjustment has been {found.state}.", code: "{found.state}")
  }

  found
}

fn save_answer(edit tx: Tx, id: Int, state: State, approver: Approver) {
  tx.must_change("""
    update {adjustment_rows()} set state = {state}, answered_by = {approver.id}, answered_at = now()
    where id = {id}
    """)
}

fn refused(refusal: Refusal) -> error.Error { error.conflict(explain(refusal), code: "{refusal}") }

table explain(refusal: Refusal) -> error.Sentence {
  :not_proposed     => "Nothing is proposed for that."
  :own_proposal     => "A second person has to approve it."
  :lines_changed    => "More lines have arrived since it was proposed."
  :already_decided  => "The payment has been confirmed or reversed already."
  :not_in_log       => "The company's log has no such payment."
  :awaiting_batches => "A batch that could change this hasn't arrived."
  :has_refund       => "A payment that has a refund can't be reversed."
}
