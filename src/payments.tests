import keys { KeyChecks }
import random
import server/scenarios { Reply }
import ./office { Office, filed, logged, with_office }

with scenarios
with Keys, KeyChecks = office.test_keys()

test "the decision table can be read" {
  with_office(team => {
    rows = team.approver.get("/decision-table")
    expect rows.int_at("size") == 500
    expect rows.text_at("0.evidence.log") == "succeeded" and rows.text_at("0.verdict") == "matched"
    unsettled = `"log":"timed_out","network":"missing","bank":"missing","is_complete":true`
    expect rows.body.contains(unsettled + `,"may_wait":false},"verdict":"reverse"`)
    expect rows.body.contains(unsettled + `,"may_wait":true},"verdict":"wait_for_settlement"`)
  })
}

test "three lines that agree confirm a payment, in whichever order they come" {
  with_office(team => {
    _ = team.plan(1, log: 2)
    _ = team.load("bank", [filed("a/b", "settled")])
    _ = team.load("log", [logged("a/b", "succeeded")])
    expect team.state_of("a%2Fb") == "undecided awaiting_batches"
    _ = team.load("network", [filed("a/b", "settled")])
    expect team.state_of("a%2Fb") == "confirmed"

    shown = team.approver.get("/payments/a%2Fb")
    expect shown.int_at("amount") == 1000 and shown.text_at("records.bank.0.status") == "settled"
    expect team.approver.get("/payments/other").status() == 404
  })
}

test "a line is missing only once every source's last batch is in" {
  with_office(team => {
    _ = team.plan(1, bank: 3)
    _ = team.load("log", [logged("p1", "failed")])
    _ = team.load("bank", [], number: 3)
    _ = team.load("bank", [filed("stray", "settled")], number: 1)
    _ = team.load("network", [])
    expect team.state_of("p1") == "undecided awaiting_batches"
    expect team.state_of("stray") == "undecided awaiting_batches"

    _ = team.load("bank", [], number: 2)
    expect team.state_of("p1") == "undecided"
    expect team.state_of("stray") == "undecided not_in_log"
  })
}

test "a payment waits for a side that settles in a later cycle" {
  with_office(team => {
    team.load_cycle([logged("p1", "succeeded")], [filed("p1", "settled")], [])
    expect team.state_of("p1") == "undecided awaiting_settlement"
    team.load_cycle([], [], [filed("p1", "settled")], cycle: 2)
    expect team.state_of("p1") == "confirmed"

    // A second charge doesn't undo that, but somebody has to look at it.
    team.load_cycle([], [], [filed("p1", "settled", id: "2")], cycle: 3)
    expect team.state_of("p1") == "confirmed contradicts_outcome"
  })
}

// Asks by the path, or by the query if the server won't take that path.
fn look_up(team: Office, payment: Str) -> Reply {
  by_path = team.approver.get("/payments/{payment.percent_encode()}")
  if by_path.status() != 400 { return by_path }
  team.approver.get("/payments?reference={payment.percent_encode()}")
}

test "a payment whose name kept the end of a file's line can be looked up" {
  with_office(team => {
    team.load_cycle([], [], [filed("p1\r", "settled")])
    expect team.blockers_of(1) == "p1\r not_in_log"
    shown = look_up(team, "p1\r")
    expect shown.status() == 200 and shown.int_at("records.bank.0.amount") == 1000
  })
}

// Whatever has a meaning in a path, a query, JSON or a Postgres array. No batch may have a NUL.
const awkward: List<Text> = [
  "a",
  ".",
  "..",
  "/",
  "\\",
  "%",
  "%2F",
  "?",
  "#",
  "&",
  "+",
  " ",
  "\t",
  "\n",
  "\u{7f}",
  "\"",
  "\{",
  ",",
  "NULL",
  "é",
]

test "any payment that a batch can name can be looked up and resolved" {
  var rng = random.new(u64(each(0..5)))
  drawn = List.filled_by(20, _ => List.filled_by(3, _ => awkward[rng.below(awkward.size)]).join(""))
  names = Set.of(awkward + drawn).keys()
  with_office(team => {
    team.load_cycle(names.map(name => logged(name, "timed_out")), [], [])
    for name in names {
      expect team.approve(team.proposal_for(name.percent_encode())).text_at("payment") == name
      shown = look_up(team, name)
      expect shown.status() == 200
      expect shown.text_at("payment") == name and shown.text_at("outcome") == "reversed"
    }

    expect team.close(1).status() == 200
  })
}

test "a late line contradicts a decision by hand only if it doesn't agree with it" {
  with_office(team => {
    payments: List<Text> = ["p1", "p2", "p3", "p4"]
    team.load_cycle(payments.map(name => logged(name, "succeeded", customer: name)), [], [])
    for payment in ["p1", "p4"] { team.resolve(payment, "reverse") }
    for payment in ["p2", "p3"] { team.resolve(payment, "confirm") }
    expect team.close(1).status() == 200

    network = [
      filed("p1", "declined"),
      filed("p2", "settled"),
      filed("p3", "declined"),
      filed("p4", "settled"),
    ]
    team.load_cycle([], network, [filed("p1", "declined")], cycle: 2)
    expect team.state_of("p1") == "reversed" and team.state_of("p2") == "confirmed"
    expect team.blockers_of(2) == "p3 contradicts_outcome, p4 contradicts_outcome"
    expect team.waiting() == ["p4 p4 1000"]
  })
}

test "a late line agrees with a confirmation if it settles the amount that was confirmed" {
  (amount, state, status) = each(
    (900, "confirmed", 200),
    (899, "confirmed contradicts_outcome", 409),
    (1000, "confirmed contradicts_outcome", 409),
  )
  with_office(team => {
    team.load_cycle([logged("p1", "failed")], [filed("p1", "settled", 900)], [])
    team.resolve("p1", "confirm")
    expect team.close(1).status() == 200

    team.load_cycle([], [], [filed("p1", "settled", amount)], cycle: 2)
    expect team.state_of("p1") == state and team.close(2).status() == status
  })
}

test "a decision that a late line agrees with still awaits any batch that a plan then adds" {
  (action, status) = each(("confirm", "settled"), ("reverse", "declined"))
  with_office(team => {
    team.load_cycle([logged("p1", "succeeded")], [], [])
    team.resolve("p1", action)
    team.load_cycle([], [filed("p1", status)], [], cycle: 2)
    expect team.blockers_of(2) == ""

    _ = team.plan(1, bank: 2)
    expect team.blockers_of(2) == "p1 awaiting_batches" and team.close(2).status() == 409
    _ = team.load("bank", [], number: 2)
    expect team.close(2).status() == 200
  })
}

test "a second line in the log contradicts any decision" {
  action = each("confirm", "reverse")
  with_office(team => {
    team.load_cycle([logged("p1", "succeeded")], [], [])
    team.resolve("p1", action)
    team.load_cycle([logged("p1", "timed_out")], [], [], cycle: 2)
    expect team.blockers_of(2) == "p1 contradicts_outcome"
  })
}
