// Which customers are waiting for an answer or for their money, and since when.
import json { Json }
import sql { Row }
import server/db { Page }
import server/http { SignedIn }
import server/owned
import server/verbs { Verbs }
import ./charges
import ./dossiers { Dossier, Item }
import ./lines { Records, Reference }
import ./refunds { has_two_versions, money_settled }

pub fn add_routes(edit router: http.Router<Text>) {
  router.read("GET /customers/waiting", list_waiting)
}

// For an item that's unresolved: the amount that its customer is waiting on, which is 0 if the
// trouble is only between the company and the network or the bank.
pub fn amount_awaited(dossier: Dossier, refund: Reference?, item: Item) -> Int {
  spec charge = max(money_settled(item.records.network), money_settled(item.records.bank))
  spec growth =
    charge - max(dossier.ledger?.charged else 0, dossier.payment.approved?.charged else 0)

  // A customer with no answer waits for the payment's amount, as does one who was charged for a
  // failure. Any customer waits for what they were charged beyond the log, unless that was dealt
  // with.
  claim if refund is none
      and dossier.outcome() is not :reversed
      and dossier.amount() is some(amount)
      and item.records.first_logged() is some(logged) {
    result
      == max(min(charge - logged.amount, growth), 0)
        + if dossier.outcome() is :undecided and has_no_true_answer(item.records) {
          amount
        } else {
          0
        }
  }

  // A reversal answers for all that had been charged by then, and so does a later sign-off.
  claim if refund is none and dossier.outcome() is :reversed { result == growth }

  // Nobody waits again for a charge that people have dealt with.
  claim if refund is none and dossier.payment.approved?.charged is some(then) and charge <= then {
    result <= if dossier.outcome() is :undecided { dossier.amount() else 0 } else { 0 }
  }

  // One who is owed a refund waits for the unpaid part, even if another line says it failed, until
  // people confirm that it was paid.
  claim if refund is some(name) {
    paid = money_paid(item.records, dossier.ledger?.booked_for(name) else 0)
    if not item.was_confirmed and any logged in item.records.log { logged.status is not :failed } {
      any logged in item.records.log {
        logged.status is not :failed and result == max(logged.amount - paid, 0)
      }
    } else {
      result == 0
    }
  }

  records = item.records
  if refund is some(name) {
    if item.was_confirmed { return 0 }
    owed = records.log.keys().first_where(line => line.status is not :failed)?.amount else return 0
    return max(owed - refunds.paid_amount(records, dossier.ledger?.booked_for(name) else 0), 0)
  }

  charged = charges.charge(records)
  dealt_with = dossier.charge_dealt_with()
  if dossier.outcome() is :reversed { return charged - dealt_with }

  logged = records.first_logged() else return 0
  amount = dossier.amount() else panic("a payment that's in the log has an amount")
  excess = max(charged - max(Int(logged.amount), dealt_with), 0)
  is_charged = records.network.any(line => line.status is :settled)
    or records.bank.any(line => line.status is :settled)
  lacks_answer = dossier.outcome() is :undecided
    and records.log.any(
      line => line.status is :timed_out or (line.status is :failed and is_charged)
    )
  if lacks_answer { amount + excess } else { excess }
}

spec fn money_paid(records: Records, booked: Int) -> Int {
  if records.log.size > 1 or has_two_versions(records.network) or has_two_versions(records.bank) {
    booked
  } else {
    min(money_settled(records.network), money_settled(records.bank))
  }
}

spec fn has_no_true_answer(records: Records) -> Bool {
  any logged in records.log {
    match logged.status {
      :succeeded => false
      :timed_out => true
      :failed => not (every line in records.network { line.status is :declined })
        or not (every line in records.bank { line.status is :declined })
    }
  }
}

data WaitingCustomer is Json, Row {
  customer: Text,
  since: Moment,
  oldest_payment: Text,
  items: Int,
  amount: Int,
}

// The longest wait comes first.
fn list_waiting(_: SignedIn<Text>, paging: owned.Wanted<1000>) -> Page<WaitingCustomer> {
  rows: sql.Rows<WaitingCustomer> = """
    select distinct on (customer)
      customer, logged_at as since, payment as oldest_payment,
      count(*) over (partition by customer) as items,
      (sum(awaited) over (partition by customer))::bigint as amount
    from open_item where awaited > 0 order by customer, logged_at, payment
    """
  db.page<WaitingCustomer>(rows, "since, customer", paging.page())
}
