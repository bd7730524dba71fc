// Routes that list and propose adjustments, and let a second person approve or reject them.
import error
import json { Json }
import sql { Row }
import server/db { Page, Tx }
import server/http { Created, SignedIn }
import server/owned
import server/row
import server/row_ids { Id }
import server/verbs { Verbs }
import ./access { Approver, Engineer }
import ./database { Adjustments, adjustment_rows }
import ./dossiers { Action, Refusal, State }
import ./groups { Group }
import ./lines { Reference }
import ./loads { Loaded }
import ./plans
import ./storage { AdjustmentRow }

pub fn add_routes(edit router: http.Router<Text>) {
  router.read("GET /adjustments", list_adjustments)
  router.change("POST /adjustments", propose)
  router.change("POST /adjustments/:id/approve", approve)
  router.change("POST /adjustments/:id/reject", reject)
}

data AdjustmentView is Json, Row {
  id: Id<Adjustments>,
  payment: Reference,
  refund: Reference?,
  action: Action,
  amount: Int?,  // A sign-off has none, since it moves no money.
  note: Text?,   // What the decision table proposes has none.
  state: State,
  proposed_by: Int,
  proposed_at: Moment,
  answered_by: Int?,
  answered_at: Moment?,
}

fn views() -> sql.Rows<AdjustmentView> { "select * from {storage.adjustments()} as found" }

data Filter is http.Query { state: State?, payment: Reference? }

fn list_adjustments(
  _: SignedIn<Text>,
  filter: Filter,
  paging: owned.Wanted<1000>,
) -> Page<AdjustmentView> {
  var rows = views()
  if filter.state is some(state) { rows = rows.where("state = {state}") }
  if filter.payment is some(payment) { rows = rows.where("payment = {payment}") }
  db.page<AdjustmentView>(rows, "id", paging.page())
}

type Note = Text where not it.is_blank() and it.char_count() <= 2000
data NewAdjustment is Json { payment: Reference, refund: Reference?, action: Action, note: Note }

// For what the decision table leaves to people.
fn propose(engineer: Engineer, edit tx: Tx, new: NewAdjustment) -> Created<AdjustmentView> {
  access.take_turn(edit tx)
  loaded = storage.load(edit tx, Group.of_one(new.payment))
  dossier = error.found(loaded.dossiers.get(new.payment))
  calendar = plans.calendar(edit tx, loaded.first_cycles())
  lines_seen = dossier.check_proposal(new.refund, new.action, calendar) catch refusal {
    fail refused(refusal)
  }

  amount = dossier.amount_for(new.refund, new.action)
  id = row.required(tx.execute_one<Int>("""
    insert into {adjustment_rows()}
      (payment, refund, action, proposed_amount, note, lines_seen, proposed_by)
    values (
      {new.payment}, {new.refund}, {new.action}, {amount}, {new.note}, {lines_seen},
      {engineer.id})
    returning id
    """))
  Created(row.required(tx.find<AdjustmentView>(views(), id)))
}

fn approve(approver: Approver, edit tx: Tx, id: Int) -> AdjustmentView {
  // What an approval decides is saved only after the approval is.
  claim before storage.save_ledgers(_, _, _) {
    every Loaded.approve(_, _, adjustment, _, _) returned _ {
      any save_answer(_, answered, state, _, _) returned _ {
        answered == adjustment.id and state is :approved
      }
    }
  }

  access.take_turn(edit tx)
  proposal = find_proposal(edit tx, id)
  var loaded = storage.load(edit tx, Group.of_one(proposal.payment))
  calendar = plans.calendar(edit tx, loaded.first_cycles())
  loaded.approve(proposal.payment, proposal.adjustment, approver.id, calendar) catch refusal {
    fail refused(refusal)
  }

  approved = loaded.dossiers[proposal.payment].item(proposal.adjustment.refund)?.approved
  save_answer(edit tx, proposal.adjustment.id, :approved, approver, approved?.charged)
  storage.reconcile(edit tx, loaded, approver.id)
  row.required(tx.find<AdjustmentView>(views(), id))
}

fn reject(approver: Approver, edit tx: Tx, id: Int) -> AdjustmentView {
  access.take_turn(edit tx)
  proposal = find_proposal(edit tx, id)
  save_answer(edit tx, id, :rejected, approver, charged: none)
  loaded = storage.load(edit tx, Group.of_one(proposal.payment))
  storage.reconcile(edit tx, loaded, approver.id)
  row.required(tx.find<AdjustmentView>(views(), id))
}

fn find_proposal(edit tx: Tx, id: Int) -> AdjustmentRow {
  found = error.found(tx.find<AdjustmentRow>(storage.adjustments(), id))
  if found.state is not :proposed {
    fail error.conflict("That adjustment has been {found.state}.", code: "{found.state}")
  }

  found
}

fn save_answer(edit tx: Tx, id: Int, state: State, approver: Approver, charged: Int?) {
  tx.must_change("""
    update {adjustment_rows()} set
      state = {state}, answered_by = {approver.id}, answered_at = now(), charged = {charged}
    where id = {id}
    """)
}

fn refused(refusal: Refusal) -> error.Error { error.conflict(explain(refusal), code: "{refusal}") }

table explain(refusal: Refusal) -> error.Sentence {
  :nothing_to_resolve    => "Nothing about that is unresolved."
  :awaiting_batches      => "A batch that could change this hasn't arrived."
  :in_transit            => "It may still be settled within its window."
  :only_sign_off         => "Only an undecided payment that's in the log can be confirmed or reversed. A refund can only be confirmed, if it has one line in the log and isn't fully booked."
  :needs_decision        => "The payment has to be confirmed or reversed."
  :has_refund            => "A payment can't be reversed while a refund of it may have been paid."
  :payment_not_confirmed => "A refund can't be booked unless its payment is confirmed."
  :exceeds_payment       => "The payment's refunds would come to more than its amount."
  :already_proposed      => "Another proposal for that is waiting for an answer."
  :not_proposed          => "That isn't what is proposed."
  :own_proposal          => "A second person has to approve it."
  :lines_changed         => "More lines have arrived since it was proposed."
  :amount_differs        => "It was proposed for more than was charged."
}
