// Tests of settlement windows, and of what's in transit during them.
import json
import keys { KeyChecks }
import server/scenarios
import ./office { Office, filed, logged, piece, refund_logged, with_office }

with scenarios
with Keys, KeyChecks = office.test_keys()

// The due cycles of a payment and then of its refunds, as in "3 4 none".
fn due_cycles_of(team: Office, payment: Str) -> Text {
  shown = json.parse(team.approver.get("/payments/{payment}").body)
  ([shown.root()] + shown.at("refunds").items().list())
    .map(item => item.at("due_cycle").opt_int().map(due => "{due}") else "none")
    .join(" ")
}

test "each item goes by the cycle that loaded its first log line" {
  with_office(team => {
    team.load_cycle([], [filed("p1", "declined"), piece("unlogged", 5)], [], cycle: 4, window: 7)
    expect due_cycles_of(team, "p1") == "none none"

    team.load_cycle([logged("p1", "succeeded")], [], [], cycle: 5, window: 2)
    later = [logged("p1", "succeeded"), logged("p1", "failed"), refund_logged("r1", 5)]
    team.load_cycle(later, [], [], cycle: 1, window: 1)
    expect due_cycles_of(team, "p1") == "7 2 none"
    expect team.approver.get("/cycles/1/blockers").int_at("items.0.due_cycle") == 7

    _ = team.plan(5, window: 3)
    expect due_cycles_of(team, "p1") == "8 2 none"
    expect team.approver.get("/cycles/1/blockers").int_at("items.0.due_cycle") == 8
  })
}
