// What a payment is decided for, when the files settled less than the log says.
import keys { KeyChecks }
import server/scenarios
import ./office { Office, filed, logged, piece, refund_logged, with_office }

with scenarios
with Keys, KeyChecks = office.test_keys()

fn amount_of(team: Office, payment: Str) -> Int {
  team.approver.get("/payments/{payment}").int_at("amount")
}

test "a payment that was charged short is confirmed, and refunded, for no more than was charged" {
  with_office(team => {
    log = [logged("p1", "timed_out"), refund_logged("r1", 1000), refund_logged("r2", 100)]
    settled = [filed("p1", "settled", 100), piece("r1", 1000), piece("r2", 100)]
    team.load_cycle(log, settled, settled)
    expect team.state_of("p1") == "undecided records_disagree" and amount_of(team, "p1") == 100
    expect team.approver.get("/cycles/1/blockers").int_at("items.0.amount") == 100
    expect team.waiting() == ["cy p1 100"]

    proposed = team.propose("p1", "confirm")
    expect proposed.int_at("amount") == 100
    expect team.approve(proposed.int_at("id")).int_at("amount") == 100
    expect team.refunds_of("p1") == "r1 0 exceeds_payment, r2 100" and team.waiting().is_empty()
    expect team.close(1).text_at("code") == "blocked"
  })
}

test "a payment's amount follows the files until it's decided, and an adjustment keeps its own" {
  with_office(team => {
    team.load_cycle([logged("p2", "failed")], [filed("p2", "settled", 100)], [])
    expect team.propose("p2", "reverse").int_at("amount") == 100

    team.load_cycle([], [filed("p2", "settled", 50, id: "2")], [], cycle: 2)
    expect team.adjustments_of("p2") == "reverse withdrawn" and amount_of(team, "p2") == 150
    expect team.approve(team.propose("p2", "reverse").int_at("id")).int_at("amount") == 150

    team.load_cycle([], [filed("p2", "settled", 200, id: "3")], [], cycle: 3)
    expect team.state_of("p2") == "reversed contradicts_outcome" and amount_of(team, "p2") == 150
    expect team.waiting() == ["cy p2 200"]
    listed = team.approver.get("/adjustments")
    expect listed.int_at("items.0.amount") == 100 and listed.int_at("items.1.amount") == 150
  })
}
