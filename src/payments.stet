// Routes that explain what the service makes of a payment.
import error
import json { Json }
import server/db { Tx }
import server/http { SignedIn }
import server/verbs { Verbs }
import ./calendars { Calendar }
import ./decisions { Evidence, Verdict }
import ./dossiers { Dossier, Issue }
import ./ledger { Outcome }
import ./lines { Amount, FileLine, LogLine, Records, Reference }
import ./plans
import ./refunds
import ./storage

pub fn add_routes(edit router: http.Router<Text>) {
  router.read("GET /decision-table", (_: SignedIn<Text>) => decisions.whole_table())
  router.query("GET /payments/:reference*", show_by_path)

  // A reference can be any text, but a path can't have a control character or a segment like "..".
  router.query("GET /payments", show_by_query)
}

data RecordsView {
  cycles: List<Int>,
  log: List<LogLine>,
  network: List<FileLine>,
  bank: List<FileLine>,
}

fn records_view(records: Records) -> RecordsView {
  RecordsView {
    cycles: records.cycles.keys().sorted(),
    log: records.log.keys(),
    network: records.network.keys(),
    bank: records.bank.keys(),
  }
}

data RefundView {
  refund: Text,
  expected: Int,
  network_settled: Int,
  bank_settled: Int,
  booked: Int,
  issue: Issue?,
  due_cycle: Int?,
  records: RecordsView,
}

fn refund_views(dossier: Dossier, calendar: Calendar) -> List<RefundView> {
  unbooked = dossier.unbooked()
  dossier.refunds.map((refund, item) => RefundView {
    refund,
    expected: refunds.expected_amount(item.records),
    network_settled: refunds.settled_total(item.records.network),
    bank_settled: refunds.settled_total(item.records.bank),
    booked: dossier.ledger?.booked_for(refund) else 0,
    issue: dossier.issue(refund, calendar, unbooked),
    due_cycle: item.due_cycle(calendar),
    records: records_view(item.records),
  })
}

data PaymentView is Json {
  payment: Text,
  amount: Amount?,
  outcome: Outcome,
  refunded: Int,
  issue: Issue?,
  due_cycle: Int?,
  evidence: Evidence,
  verdict: Verdict,
  records: RecordsView,
  refunds: List<RefundView>,
}

fn show_by_path(_: SignedIn<Text>, edit tx: Tx, reference: http.WithSlashes) -> PaymentView {
  payment_view(edit tx, error.found(Reference.of(reference.text)))
}

data Sought is http.Query { reference: Reference }

fn show_by_query(_: SignedIn<Text>, edit tx: Tx, sought: Sought) -> PaymentView {
  payment_view(edit tx, sought.reference)
}

fn payment_view(edit tx: Tx, payment: Reference) -> PaymentView {
  dossier = error.found(storage.look_up(edit tx, payment))
  calendar = plans.calendar(edit tx, dossier.first_cycles())
  evidence = decisions.evidence(
    dossier.payment.records,
    dossier.payment.is_complete(calendar),
    dossier.may_wait(calendar),
  )
  PaymentView {
    payment,
    amount: dossier.amount(),
    outcome: dossier.outcome(),
    refunded: dossier.ledger?.refunded else 0,
    issue: dossier.issue(none, calendar, dossier.unbooked()),
    due_cycle: dossier.payment.due_cycle(calendar),
    evidence,
    verdict: evidence.verdict(),
    records: records_view(dossier.payment.records),
    refunds: refund_views(dossier, calendar),
  }
}
