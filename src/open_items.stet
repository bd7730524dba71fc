// The table open_item has a row for each payment or refund that's unresolved. It's worked out from
// the dossiers whenever one changes, so that reports needn't read any lines.
import sql { Row }
import server/db { Tx }
import ./dossiers { Dossier, Issue }
import ./lines { Reference }
import ./waiting

data OpenItem is Row {
  payment: Reference,
  refund: Reference?,
  issue: Issue,
  cycles: List<Int>,  // It keeps each of these from closing.
  customer: Reference?,
  amount: Int?,
  logged_at: Moment?,
  awaited: Int,
}

fn open_items(payment: Reference, dossier: Dossier, incomplete: Set<Int>) -> List<OpenItem> {
  var found = List<OpenItem>()
  for refund in dossier.item_names() {
    issue = dossier.issue(refund, incomplete) else continue
    item = dossier.item(refund) else panic("each name has an item")
    logged = item.records.first_logged()
    found.push(OpenItem {
      payment,
      refund,
      issue,
      cycles: item.records.cycles.keys(),
      customer: logged?.customer,
      amount: logged?.amount,
      logged_at: logged?.at,
      awaited: waiting.amount_awaited(dossier, refund, item),
    })
  }

  found
}

pub fn replace_for(edit tx: Tx, changed: Map<Reference, Dossier>, incomplete: Set<Int>) {
  var rows = List<OpenItem>()
  for payment, dossier in changed { rows += open_items(payment, dossier, incomplete) }
  tx.execute("delete from open_item where payment = any({changed.keys()})")
  _ = tx.insert_all_into("open_item", rows)
}
