// Helpers for tests that run the real server beside an empty database, on a simulated network and
// clock.
import json
import keys { FakeKeys }
import server/db { Schema }
import server/scenarios { Reply, TestClient, as_user }
import server/test_db
import ./database
import ./main

const admin_token: Str = "the admin's token for tests"

// The test database accepts any client, so its password is empty.
pub fn test_keys() -> FakeKeys {
  FakeKeys.with_keys([("DATABASE_URL", "".bytes), ("ADMIN_TOKEN", admin_token.bytes)])
}

fn with_token(name: Str, token: Str) -> TestClient {
  as_user(name).with_header("authorization", "Bearer {token}")
}

pub fn admin() -> TestClient { with_token("admin", admin_token) }

pub fn add_account(name: Str, role: Str) -> TestClient {
  body = json.object().text("name", name).text("role", role).finish()
  id = admin().post("/accounts", body).int_at("id")
  with_token(name, admin().post("/accounts/{id}/token", "").text_at("token"))
}

// Their accounts are 2 and 3.
pub data Office { engineer: TestClient, approver: TestClient }

pub fn with_server(scene: fn()) { test_db.run(main.main, database.Migrations.steps, scene) }

pub fn with_office(scene: fn(Office)) {
  with_server(() => {
    scene(Office {
      engineer: add_account("ann", "engineer"),
      approver: add_account("bo", "approver"),
    })
  })
}

// A path for each route that only reads, given a cycle 1 and a payment "p1".
pub const reports: List<Text> = [
  "/cycles", "/cycles/1", "/cycles/1/blockers", "/payments/p1", "/payments?reference=p1",
  "/adjustments", "/customers/waiting", "/decision-table", "/in-transit",
]

pub fn plan_body(log: Int = 1, network: Int = 1, bank: Int = 1, window: Int? = none) -> Text {
  counts =
    json.object().int("log_batches", log).int("network_batches", network).int("bank_batches", bank)
  if window is some(size) { counts.int("window", size).finish() } else { counts.finish() }
}

pub fn Office.plan(
  self,
  cycle: Int,
  log: Int = 1,
  network: Int = 1,
  bank: Int = 1,
  window: Int? = none,
) -> Reply {
  @engineer.put("/cycles/{cycle}", plan_body(log, network, bank, window))
}

pub fn Office.approve_plan(
  self,
  cycle: Int,
  log: Int = 1,
  network: Int = 1,
  bank: Int = 1,
  window: Int? = none,
) -> Reply {
  @approver.post("/cycles/{cycle}/plan/approve", plan_body(log, network, bank, window))
}

// ## Lines, as JSON

pub fn logged(
  payment: Str,
  status: Str,
  amount: Int = 1000,
  refund: Str? = none,
  customer: Str = "cy",
  at: Str = "2027-03-01T08:00:00Z",
) -> Text {
  line_about(payment, refund, amount, status).text("customer", customer).text("at", at).finish()
}

pub fn filed(
  payment: Str,
  status: Str,
  amount: Int = 1000,
  refund: Str? = none,
  id: Str = "1",
) -> Text {
  line_about(payment, refund, amount, status).text("id", id).finish()
}

fn line_about(payment: Str, refund: Str?, amount: Int, status: Str) -> json.Writer {
  line = json.object().text("payment", payment).int("amount", amount).text("status", status)
  if refund is some(name) { line.text("refund", name) } else { line }
}

pub fn batch_body(source: Str, lines: [Text], cycle: Int = 1, number: Int = 1) -> Text {
  """
    \{"source":"{source}","cycle":{cycle},"number":{number},"lines":[{lines.join(",")}]}
    """
}

pub fn Office.load(self, source: Str, lines: [Text], cycle: Int = 1, number: Int = 1) -> Reply {
  @engineer.post("/batches", batch_body(source, lines, cycle, number))
}

// Loads a cycle that has one batch from each source.
pub fn Office.load_cycle(
  self,
  log: [Text],
  network: [Text],
  bank: [Text],
  cycle: Int = 1,
  window: Int? = none,
) {
  expect @plan(cycle, window: window).status() == 204
  expect @load("log", log, cycle).status() == 201
  expect @load("network", network, cycle).status() == 201
  expect @load("bank", bank, cycle).status() == 201
}

// A payment's outcome and issue, as in "undecided awaiting_batches", or just "confirmed".
pub fn Office.state_of(self, payment: Str) -> Text {
  shown = json.parse(@engineer.get("/payments/{payment}").body)
  outcome = shown.at("outcome").text()
  if shown.at("issue").opt_text() is some(issue) { "{outcome} {issue}" } else { outcome }
}

// A payment's adjustments, oldest first, as in "reverse withdrawn, confirm proposed".
pub fn Office.adjustments_of(self, payment: Str) -> Text {
  shown = json.parse(@engineer.get("/adjustments?payment={payment}").body)
  shown.at("items")
    .items()
    .map(item => "{item.at("action").text()} {item.at("state").text()}")
    .join(", ")
}

pub fn Office.proposal_for(self, payment: Str) -> Int {
  @approver.get("/adjustments?state=proposed&payment={payment}").int_at("items.0.id")
}

pub fn Office.approve(self, id: Int) -> Reply { @approver.post("/adjustments/{id}/approve", "") }
pub fn Office.reject(self, id: Int) -> Reply { @approver.post("/adjustments/{id}/reject", "") }

// A payment's refunds, with what's booked for each, as in "r1 600, r2 0 exceeds_payment".
pub fn Office.refunds_of(self, payment: Str) -> Text {
  shown = json.parse(@engineer.get("/payments/{payment}").body)
  var described = List<Text>()
  for item in shown.at("refunds").items() {
    booked = "{item.at("refund").text()} {item.at("booked").int()}"
    described.push(
      if item.at("issue").opt_text() is some(issue) { "{booked} {issue}" } else { booked }
    )
  }

  described.join(", ")
}

// Loads cycle 1, in which all three sources agree on a payment "p1" of 1000.
pub fn Office.load_matched_payment(self) {
  @load_cycle([logged("p1", "succeeded")], [filed("p1", "settled")], [filed("p1", "settled")])
}

pub fn refund_logged(refund: Str, amount: Int, status: Str = "succeeded") -> Text {
  logged("p1", status, amount, refund)
}

pub fn piece(refund: Str, amount: Int, id: Str = "1") -> Text {
  filed("p1", "settled", amount, refund, id)
}

pub fn Office.propose(self, payment: Str, action: Str, refund: Str? = none) -> Reply {
  var body =
    json.object().text("payment", payment).text("action", action).text("note", "I rang the bank.")
  if refund is some(name) { body = body.text("refund", name) }
  @engineer.post("/adjustments", body.finish())
}

// Proposes an adjustment by hand, and has it approved.
pub fn Office.resolve(self, payment: Str, action: Str, refund: Str? = none) {
  expect @approve(@propose(payment, action, refund).int_at("id")).status() == 200
}

pub fn Office.close(self, cycle: Int) -> Reply { @engineer.post("/cycles/{cycle}/close", "") }

// What keeps a cycle open, as in "p1 not_in_log, p2 r1 exceeds_payment".
pub fn Office.blockers_of(self, cycle: Int) -> Text {
  shown = json.parse(@engineer.get("/cycles/{cycle}/blockers").body)
  shown.at("items")
    .items()
    .map(
      item => ["payment", "refund", "issue"].filter_map(name => item.at(name).opt_text()).join(" ")
    )
    .join(", ")
}

// A cycle's `carried`, as items/paid/refunded.
pub fn Office.carried_by(self, cycle: Int) -> Text {
  shown = @engineer.get("/cycles/{cycle}")
  ["items", "paid", "refunded"].map(name => "{shown.int_at("carried.{name}")}").join("/")
}

// As in "p1 r1 3", with each item's due cycle. It reads them one to a page.
pub fn Office.in_transit(self) -> List<Text> {
  @one_by_one("/in-transit", item => {
    names = ["payment", "refund"].filter_map(name => item.at(name).opt_text()).join(" ")
    "{names} {item.at("due_cycle").int()}"
  })
}

// As in "cy p1 1000", with each customer's oldest payment and total. It reads them one to a page.
pub fn Office.waiting(self) -> List<Text> {
  @one_by_one("/customers/waiting", item => {
    "{item.at("customer").text()} {item.at("oldest_payment").text()} {item.at("amount").int()}"
  })
}

fn Office.one_by_one(self, path: Str, describe: fn(json.Node) -> Text) -> List<Text> {
  var found = List<Text>(), after = ""
  loop {
    page = json.parse(@approver.get("{path}?limit=1&after={after}").body)
    for item in page.at("items").items() { found.push(describe(item)) }
    after = page.at("next").opt_text() else return found
  }
}
