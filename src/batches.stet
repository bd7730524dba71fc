// Loads numbered batches, which may come in any order and any number of times.
import error
import json { Json }
import sha256
import sql { Row }
import server/db { Db, Tx }
import server/http
import server/verbs { Verbs }
import ./access { Engineer }
import ./database { batch_rows }
import ./lines { FileLine, Line, LogLine, Reference, Source, Totals }
import ./loads { Loaded }
import ./plans { BatchNumber, CycleNumber }
import ./queues
import ./storage

pub fn add_routes(edit router: http.Router<Text>) {
  router.with(http.Options { max_body: 16 << 20, time_limit: storage.cycle_time_limit }, group => {
    // A batch's number makes a retry safe, so it needs no idempotency key.
    group.write("POST /batches", receive_batch)
  })
}

// The claims in main.stet are about `db.change`, so use that, though there is no note to record.
fn receive_batch(engineer: Engineer, batch: Batch) -> http.Response {
  queues.wait_in(:batches, () => db.change(tx => {
    reply = load_batch(engineer, edit tx, batch)
    tx.record(())
    reply
  })) catch Crowded(crowded) {
    crowded.response()
  }
}

// The different lines that one payment may have, with its refunds. With the longest names, 35,000
// just fit in a request's memory beside a full batch, but leave too little for the cycles that
// repeat them. slow/crowded_payments.sh tries that.
const max_payment_lines = 30_000

// An error.Error won't do, since its message is logged and so can't hold a name.
data Crowded { payment: Reference }
data CrowdedView is Json { error: Text, code: Text, payment: Text }

fn Crowded.response(self) -> http.Response {
  http.json(409, json.encode(CrowdedView {
    error: "The payment {@payment} would have more than {max_payment_lines} lines with its refunds.",
    code: "too_many_lines",
    payment: @payment,
  }))
}

const max_lines = 10_000

type LogLines = List<LogLine> where it.size <= max_lines
type FileLines = List<FileLine> where it.size <= max_lines

// A batch says which one it is, so that a slip in a URL can't pass it off as another.
data LogBatch { cycle: CycleNumber, number: BatchNumber, lines: LogLines }
data FileBatch { cycle: CycleNumber, number: BatchNumber, lines: FileLines }
type Batch = log(LogBatch) | network(FileBatch) | bank(FileBatch)
Batch is Json { tag = :member("source") }

data Label is Json, Row { cycle: Int, source: Source, number: Int }

fn Batch.label(self) -> Label {
  match self {
    :log(batch) => Label { cycle: batch.cycle, source: :log, number: batch.number }
    :network(batch) => Label { cycle: batch.cycle, source: :network, number: batch.number }
    :bank(batch) => Label { cycle: batch.cycle, source: :bank, number: batch.number }
  }
}

fn Batch.lines(self) -> List<Line> {
  match self {
    :log(batch) => batch.lines.map(line => Line.log(line))
    :network(batch) => batch.lines.map(line => Line.network(line))
    :bank(batch) => batch.lines.map(line => Line.bank(line))
  }
}

data BatchRow is Row { label: Label, digest: List<u8>, totals: Totals, loaded_by: Int }

fn load_batch(engineer: Engineer, edit tx: Tx, batch: Batch) -> http.Response {
  // Nothing at all is written for a batch that's found to have been loaded before.
  claim before Db.write() {
    last find_batch(_, sought) returned none and sought == batch.label()
  }

  label = batch.label()
  digest: List<u8> = copy sha256.sha256(json.encode(batch))[..]

  access.take_turn(edit tx)
  if find_batch(edit tx, label) is some(earlier) {
    if earlier.digest != digest {
      fail error.conflict("That batch was loaded with other lines.", code: "batch_differs")
    }

    return http.json(200, json.encode(earlier.totals))
  }

  cycle = plans.find(edit tx, label.cycle)
  if cycle.closed_at is not none {
    fail error.conflict("That cycle is closed.", code: "cycle_closed")
  }

  if label.number > cycle.plan.batches_from(label.source) {
    fail error.conflict("The cycle's plan has no such batch.", code: "unplanned_batch")
  }

  if cycle.proposed_plan is some(asked) and label.number > asked.value.batches_from(label.source) {
    plans.end_request(edit tx, label.cycle)
  }

  calendar_before = plans.calendar_around(edit tx, label.cycle)

  // Its row comes first, so that the batch isn't missing when its own payments are reconciled.
  var totals = Totals {}
  _ = tx.insert_all(batch_rows(), [BatchRow { label, digest, totals, loaded_by: engineer.id }])

  arrived = batch.lines()
  for group in storage.in_groups(edit tx, arrived.map(line => line.payment())) {
    var loaded = storage.load(edit tx, group)
    own_lines = arrived.filter(line => group.payments.has(line.payment()))
    add_lines(edit tx, edit loaded, edit totals, label, own_lines)
    storage.reconcile(edit tx, loaded, engineer.id)
  }

  save_totals(edit tx, label, totals)
  storage.reconcile_around(edit tx, label.cycle, calendar_before, engineer.id)
  http.json(201, json.encode(totals))
}

fn find_batch(edit tx: Tx, label: Label) -> BatchRow? {
  tx.one<BatchRow>("""
    select * from {batch_rows()}
    where cycle = {label.cycle} and source = {label.source} and number = {label.number}
    """)
}

fn save_totals(edit tx: Tx, label: Label, totals: Totals) {
  tx.must_change("""
    update {batch_rows()} set
      new_lines = {totals.new_lines}, repeated_lines = {totals.repeated_lines},
      paid = {totals.paid}, refunded = {totals.refunded}
    where cycle = {label.cycle} and source = {label.source} and number = {label.number}
    """)
}

fn add_lines(edit tx: Tx, edit loaded: Loaded, edit totals: Totals, label: Label, arrived: [Line]) {
  var added = List<Line>()
  for line in arrived {
    novelty = loaded.add(label.cycle, line)
    if novelty is :new and loaded.dossiers[line.payment()].line_count > max_payment_lines {
      fail Crowded { payment: line.payment() }
    }

    totals.count(line, novelty)

    // A repeat is kept if it ties its payment to another cycle, whose batches it then waits for.
    if novelty is not :repeat { added.push(line) }
  }

  storage.save_lines(edit tx, label.cycle, label.number, added)
}
