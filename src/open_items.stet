// The table open_item has a row for each payment or refund that's unresolved. It's worked out from
// the dossiers whenever one changes, so that reports needn't read any lines.
import sql { Row }
import server/db { Tx }
import ./calendars { Calendar }
import ./dossiers { Dossier, Issue, Item }
import ./lines { Reference }
import ./waiting

data OpenItem is Row {
  payment: Reference,
  refund: Reference?,
  issue: Issue,
  cycles: List<Int>,  // It keeps each of these from closing, unless it can be carried.
  due_cycle: Int?,
  customer: Reference?,
  amount: Int?,
  logged_at: Moment?,
  awaited: Int,
}

fn open_items(payment: Reference, dossier: Dossier, calendar: Calendar) -> List<OpenItem> {
  // Whatever is unresolved gets a row, which has its due cycle and every cycle that mentions it,
  // and says who is waiting for how much.
  claim if dossier.issue(none, calendar, dossier.unbooked()) is not none {
    lists(result, payment, dossier, none, dossier.payment, calendar)
  }

  claim every name, item in dossier.refunds {
    if dossier.issue(name, calendar, dossier.unbooked()) is not none {
      lists(result, payment, dossier, name, item, calendar)
    }
  }

  var found = List<OpenItem>()
  names = dossier.item_names()
  unbooked = dossier.unbooked()
  for at, refund in names {
    invariant every name in names[..at] {
      if dossier.issue(name, calendar, unbooked) is not none and dossier.item(name) is some(done) {
        lists(found, payment, dossier, name, done, calendar)
      }
    }

    issue = dossier.issue(refund, calendar, unbooked) else continue
    item = dossier.item(refund) else panic("each name has an item")
    logged = item.records.first_logged()
    found.push(OpenItem {
      payment,
      refund,
      issue,
      cycles: item.records.cycles.keys(),
      due_cycle: item.due_cycle(calendar),
      customer: logged?.customer,
      amount: if refund is none { dossier.amount() } else { logged?.amount },
      logged_at: logged?.at,
      awaited: waiting.amount_awaited(dossier, refund, item),
    })
  }

  found
}

spec fn lists(
  rows: [OpenItem],
  payment: Reference,
  dossier: Dossier,
  refund: Reference?,
  item: Item,
  calendar: Calendar,
) -> Bool {
  any row in rows {
    row.payment == payment
      and row.refund == refund
      and row.cycles == item.records.cycles.keys()
      and row.due_cycle == item.due_cycle(calendar)
      and row.customer == item.records.first_logged()?.customer
      and row.logged_at == item.records.first_logged()?.at
      and row.awaited == waiting.amount_awaited(dossier, refund, item)
  }
}

pub fn replace_for(edit tx: Tx, changed: Map<Reference, Dossier>, calendar: Calendar) {
  var rows = List<OpenItem>()
  for payment, dossier in changed { rows += open_items(payment, dossier, calendar) }
  tx.execute("delete from open_item where payment = any({changed.keys()})")
  _ = tx.insert_all_into("open_item", rows)
}
