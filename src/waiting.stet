// Which customers are waiting for an answer or for their money, and since when.
import json { Json }
import sql { Row }
import server/db { Page }
import server/http { SignedIn }
import server/owned
import server/verbs { Verbs }
import ./dossiers { Dossier, Item }
import ./lines { Reference }
import ./refunds

pub fn add_routes(edit router: http.Router<Text>) {
  router.read("GET /customers/waiting", list_waiting)
}

// For an item that's unresolved: the amount that its customer is waiting on, which is 0 if the
// trouble is only between the company and the network or the bank.
pub fn amount_awaited(dossier: Dossier, refund: Reference?, item: Item) -> Int {
  records = item.records
  if refund is some(name) {
    return max(refunds.expected_amount(records) - (dossier.ledger?.booked_for(name) else 0), 0)
  }

  books = dossier.ledger else return 0
  if books.outcome is not :undecided { return 0 }
  is_charged = records.network.any(line => line.status is :settled)
    or records.bank.any(line => line.status is :settled)
  is_waiting =
    records.log.any(line => line.status is :timed_out or (line.status is :failed and is_charged))
  if is_waiting { books.amount } else { 0 }
}

data WaitingCustomer is Json, Row {
  customer: Text,
  since: Moment,
  oldest_payment: Text,
  items: Int,
  amount: Int,
}

// The longest wait comes first.
fn list_waiting(_: SignedIn<Text>, paging: owned.Wanted<1000>) -> Page<WaitingCustomer> {
  rows: sql.Rows<WaitingCustomer> = """
    select distinct on (customer)
      customer, logged_at as since, payment as oldest_payment,
      count(*) over (partition by customer) as items,
      (sum(awaited) over (partition by customer))::bigint as amount
    from open_item where awaited > 0 order by customer, logged_at, payment
    """
  db.page<WaitingCustomer>(rows, "since, customer", paging.page())
}
