// Plays random histories against the server, and checks NOTES.md's rules after every step. The
// model is a plain list of the batches that were accepted, and calls none of the server's code.
import json
import keys { KeyChecks }
import random { Rng }
import server/scenarios
import server/test_db
import ./office { Office, filed, logged, with_office }

with scenarios
with Keys, KeyChecks = office.test_keys()

const sources: List<Text> = ["log", "network", "bank"]
const payments: List<Text> = ["p1", "p2", "p3"]
const cycles: List<Int> = [1, 2, 3]

data Line { source: Text, payment: Text, refund: Text?, status: Text, amount: Int, id: Text }
data Batch { cycle: Int, source: Text, number: Int, lines: List<Line> }

data Model {
  bank_batches: Map<Int, Int> = Map(),  // By cycle. The other sources have one batch each.
  batches: List<Batch> = [],
  closed: Set<Int> = Set(),
  outcomes: Map<Text, Text> = Map(),
}

fn pick<T: Copy>(edit rng: Rng, choices: [T]) -> T { choices[rng.below(choices.size)] }

fn random_line(edit rng: Rng, source: Text, among: [Text]) -> Line {
  payment = pick(edit rng, among)
  refund = pick<Text?>(edit rng, [none, none, "r1", "r2"])
  amount = pick(edit rng, if refund is none { [10, 10, 10, 10, 9] } else { [6, 6, 6, 3, 3] })
  if source == "log" {
    status = pick<Text>(edit rng, ["succeeded", "timed_out", "timed_out", "failed"])
    return Line { source, payment, refund, status, amount, id: "a" }
  }

  status = pick<Text>(edit rng, ["settled", "settled", "settled", "declined"])
  Line { source, payment, refund, status, amount, id: pick<Text>(edit rng, ["a", "a", "a", "b"]) }
}

fn send(team: Office, batch: Batch) -> Int {
  sent = batch.lines.map(line => {
    refund: Str? = line.refund
    if line.source == "log" {
      logged(line.payment, line.status, line.amount, refund)
    } else {
      filed(line.payment, line.status, line.amount, refund, line.id)
    }
  })

  team.load(batch.source, sent, batch.cycle, batch.number).status()
}

// ## The model

fn Model.missing(self, cycle: Int) -> List<Batch> {
  var missing = List<Batch>()
  for source in sources {
    for number in 1..=if source == "bank" { @bank_batches[cycle] } else { 1 } {
      if @batches.any(
        batch => (batch.cycle, batch.source, batch.number) == (cycle, source, number)
      ) {
        continue
      }

      missing.push(Batch { cycle, source, number, lines: [] })
    }
  }

  missing
}

fn Model.cycles_of(self, payment: Text, refund: Text?) -> List<Int> {
  @batches
    .filter(batch => batch.lines.any(line => line.payment == payment and line.refund == refund))
    .map(batch => batch.cycle)
}

fn Model.lines(self) -> List<Line> { Set.of(@batches.flat_map(batch => batch.lines)).keys() }

fn moved(lines: [Line], source: Str) -> Int {
  lines
    .filter(line => line.source == source and line.status is "settled" | "succeeded")
    .sum(line => line.amount)
}

// Whether both files have settled the payment, and the log has it, with nothing to the contrary.
fn Model.is_settled(self, payment: Text) -> Bool {
  own = @lines().filter(line => line.payment == payment and line.refund is none)
  own.size == 3
    and sources.all(source => own.any(line => line.source == source))
    and own.all(line => line.amount == own[0].amount and line.status is not "declined" | "failed")
}

// ## The rules

data Open { payment: Text, refund: Text?, issue: Text }

fn items_of(team: Office, path: Str) -> json.Doc { json.parse(team.approver.get(path).body) }

// Checks each payment's books, and returns what's unresolved.
fn check_payments(team: Office, edit model: Model) -> List<Open> {
  var open = List<Open>()
  for payment in payments {
    lines = model.lines().filter(line => line.payment == payment)
    if lines.is_empty() { continue }
    shown = items_of(team, "/payments/{payment}")
    outcome = shown.at("outcome").text()
    earlier = model.outcomes.get(payment) else "undecided"
    expect earlier == "undecided" or outcome == earlier
    if outcome != earlier and not team.adjustments_of(payment).contains("approved") {
      expect outcome == "confirmed" and model.is_settled(payment)
    }

    if outcome == "reversed" and earlier != "reversed" {
      expect lines.all(line => line.refund is none)
    }

    model.outcomes[payment] = outcome

    refunded = shown.at("refunded").int()
    pieces = lines.filter(line => line.refund is not none)
    expect refunded <= if outcome == "confirmed" { shown.at("amount").int() } else { 0 }
    expect refunded <= min(moved(pieces, "network"), moved(pieces, "bank"))

    if shown.at("issue").opt_text() is some(issue) {
      open.push(Open { payment, refund: none, issue })
    }

    for refund in shown.at("refunds").items() {
      issue = refund.at("issue").opt_text() else continue
      open.push(Open { payment, refund: refund.at("refund").text(), issue })
    }
  }

  open
}

fn check_rules(team: Office, edit model: Model) -> List<Open> {
  open = check_payments(team, edit model)
  for item in open {
    expect model.cycles_of(item.payment, item.refund).any(cycle => not model.closed.has(cycle))
  }

  // What's stored for the reports is what the lines now call for.
  for cycle in cycles.filter(number => not model.closed.has(number)) {
    listed = items_of(team, "/cycles/{cycle}/blockers").at("items").items().map(item => Open {
      payment: item.at("payment").text(),
      refund: item.at("refund").opt_text(),
      issue: item.at("issue").text(),
    })

    expect Set.of(listed)
      == Set.of(open.filter(item => model.cycles_of(item.payment, item.refund).has(cycle)))
  }

  for proposal in items_of(team, "/adjustments?state=proposed").at("items").items() {
    (payment, refund) = (proposal.at("payment").text(), proposal.at("refund").opt_text())
    expect model.cycles_of(payment, refund).all(cycle => model.missing(cycle).is_empty())
      or (proposal.at("action").text() == "confirm" and model.is_settled(payment))
  }

  shown = items_of(team, "/cycles")
  for source in sources {
    totals = shown.at("items").items().map(cycle => cycle.at(source).at("totals"))
    expect totals.sum(total => total.at("paid").int() + total.at("refunded").int())
      == moved(model.lines(), source)
  }

  open
}

// ## The steps

fn load_next(team: Office, edit model: Model, edit rng: Rng) {
  missing = cycles.flat_map(cycle => model.missing(cycle))
  if missing.is_empty() { return }
  var batch = pick(edit rng, missing.first_items(4))

  // Random lines seldom agree. So p1 matches in cycle 1, and the later cycles are mostly about it.
  if batch.cycle == 1 {
    status = if batch.source == "log" { "succeeded" } else { "settled" }
    batch.lines.push(Line {
      source: batch.source,
      payment: "p1",
      refund: none,
      status,
      amount: 10,
      id: "a",
    })
  }

  among: List<Text> = if batch.cycle == 1 { ["p2", "p3"] } else { ["p1", "p1", "p1", "p2", "p3"] }
  for _ in 0..rng.below(5) { batch.lines.push(random_line(edit rng, batch.source, among)) }
  expect send(team, batch) == 201
  model.batches.push(batch)
}

fn take_step(team: Office, edit model: Model, edit rng: Rng, open: [Open]) {
  cycle = pick(edit rng, cycles)
  match rng.below(12) {
    0 => if not model.batches.is_empty() {
      before = test_db.read_rows()
      expect send(team, pick(edit rng, model.batches)) == 200 and test_db.read_rows() == before
    }
    1 => {
      count = pick(edit rng, [1, 2])
      if team.plan(cycle, bank: count).status() == 204 { model.bank_batches[cycle] = count }
    }
    2 => {
      is_clear = model.missing(cycle).is_empty()
        and not open.any(item => model.cycles_of(item.payment, item.refund).has(cycle))
      expect team.close(cycle).status()
        == if is_clear or model.closed.has(cycle) { 200 } else { 409 }
      if is_clear { model.closed.add(cycle) }
    }
    3 | 4 => if not open.is_empty() {
      item = pick(edit rng, open)
      action = pick<Text>(edit rng, ["confirm", "reverse", "sign_off"])
      expect team.propose(item.payment, action, item.refund).status() is 201 | 409
    }
    5..=7 => if proposal_ids(team).first() is some(id) {
      reply = if rng.below(4) == 0 { team.reject(id) } else { team.approve(id) }
      expect reply.status() == 200
    }
    else => load_next(team, edit model, edit rng)
  }
}

fn proposal_ids(team: Office) -> List<Int> {
  items_of(team, "/adjustments?state=proposed").at("items").items().map(item => item.at("id").int())
}

// However tangled the history, two people can resolve all of it, and then nobody is waiting.
fn finish(team: Office, edit model: Model, edit rng: Rng) {
  while cycles.any(cycle => not model.missing(cycle).is_empty()) {
    load_next(team, edit model, edit rng)
    _ = check_rules(team, edit model)
  }

  while check_rules(team, edit model).first() is some(item) {
    if proposal_ids(team).is_empty()
        and team.propose(item.payment, "confirm", item.refund).status() != 201 {
      expect team.propose(item.payment, "sign_off", item.refund).status() == 201
    }

    expect team.approve(proposal_ids(team)[0]).status() == 200
  }

  for cycle in cycles { expect team.close(cycle).status() == 200 }
  expect team.approver.get("/customers/waiting").int_at("items.size") == 0
}

test "the rules hold through a random history" {
  set_time_limit(5m)
  var rng = random.new(u64(each(0..40)))
  with_office(team => {
    var model = Model {}, open = List<Open>()
    for cycle in cycles {
      _ = team.plan(cycle)
      model.bank_batches[cycle] = 1
    }

    for _ in 0..30 {
      take_step(team, edit model, edit rng, open)
      open = check_rules(team, edit model)
    }

    finish(team, edit model, edit rng)
  })
}
