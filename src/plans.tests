import keys { KeyChecks }
import server/scenarios
import ./office { Office, logged, plan_body, with_office }

with scenarios
with Keys, KeyChecks = office.test_keys()

// The counts that a cycle expects, and any that are proposed, as in "1/2/2, proposed 1/1/1".
fn plan_of(team: Office, cycle: Int) -> Text {
  shown = json.parse(team.approver.get("/cycles/{cycle}").body)
  sources = ["log", "network", "bank"]
  expected = sources.map(source => "{shown.at(source).at("batches").int()}").join("/")
  proposed =
    sources.filter_map(source => shown.at("proposed_plan").at("{source}_batches").opt_int())
  if proposed.is_empty() { return expected }
  "{expected}, proposed {proposed.map(count => "{count}").join("/")}"
}

test "a batch that's dropped from a plan is still due until a second person agrees" {
  with_office(team => {
    _ = team.plan(1, network: 2, bank: 2)
    _ = team.load("log", [logged("p3", "timed_out")])
    _ = (team.load("network", []), team.load("bank", []))
    lowered = team.plan(1)
    expect team.state_of("p3") == "undecided awaiting_batches" and team.adjustments_of("p3") == ""
    expect lowered.status() == 202

    shown = team.approver.get("/cycles/1")
    expect shown.json_at("proposed_plan") == plan_body(window: 0)
    expect shown.json_at("network.missing_batches") == "[2]"
    expect shown.json_at("bank.missing_batches") == "[2]"

    expect team.engineer.post("/cycles/1/plan/approve", plan_body()).status() == 403
    expect team.approve_plan(1, bank: 2).status() == 409
    expect team.approve_plan(1).status() == 204
    expect team.adjustments_of("p3") == "reverse proposed"
    expect team.approver.get("/adjustments").int_at("items.0.proposed_by") == 2
    expect not team.approver.get("/cycles/1").body.contains("proposed_plan")
    expect team.approve_plan(1).status() == 409
  })
}

test "counts that are raised apply at once, and a batch beyond the lowered ones ends the request" {
  with_office(team => {
    _ = team.plan(1, network: 2)
    expect team.plan(1, bank: 2).status() == 202
    expect plan_of(team, 1) == "1/2/2, proposed 1/1/2"
    expect team.load("network", [], number: 2).status() == 201
    expect plan_of(team, 1) == "1/2/2" and team.approve_plan(1, bank: 2).status() == 409
  })
}

test "a later plan replaces or ends a request, unless it's refused" {
  with_office(team => {
    other = Office { ..team, engineer: office.add_account("cy", "engineer") }
    _ = team.plan(1, bank: 4)
    _ = (team.load("log", [logged("p1", "timed_out")]), team.load("network", []))
    expect team.plan(1).status() == 202 and team.plan(1, bank: 4).status() == 204
    expect plan_of(team, 1) == "1/1/4"

    _ = (team.plan(1, bank: 3), other.plan(1, bank: 2))
    _ = (team.load("bank", []), team.load("bank", [], number: 2))
    expect team.plan(1, log: 2).status() == 409
    expect plan_of(team, 1) == "1/1/4, proposed 1/1/2"
    expect team.approve_plan(1, bank: 3).status() == 409
    expect team.approve_plan(1, bank: 2).status() == 204
    expect team.approver.get("/adjustments").int_at("items.0.proposed_by") == 4
    expect team.approve_plan(2).text_at("code") == "unknown_cycle"
  })
}

// A cycle's window, and any that's proposed.
fn windows_of(team: Office, cycle: Int) -> (Int, Int?) {
  shown = json.parse(team.approver.get("/cycles/{cycle}").body)
  (shown.at("window").int(), shown.at("proposed_plan").at("window").opt_int())
}

test "a window is raised at once, and shortened only by a second person" {
  with_office(team => {
    expect team.plan(1).status() == 204 and windows_of(team, 1) == (0, none)
    for window in [-1, 11] { expect team.plan(1, window: window).status() == 400 }
    expect team.plan(1, window: 10).status() == 204 and windows_of(team, 1) == (10, none)

    expect team.plan(1, bank: 2, window: 3).status() == 202
    expect windows_of(team, 1) == (10, 3) and plan_of(team, 1) == "1/1/2, proposed 1/1/2"
    expect team.approve_plan(1, bank: 2).status() == 409
    expect team.approve_plan(1, bank: 2, window: 3).status() == 204
    expect windows_of(team, 1) == (3, none)

    expect team.plan(1, window: 4).status() == 202
    expect windows_of(team, 1) == (4, 4) and plan_of(team, 1) == "1/1/2, proposed 1/1/1"
  })
}

test "closing a cycle fixes its window, and ends a request to shorten it" {
  with_office(team => {
    team.load_cycle([], [], [], window: 2)
    expect team.plan(1, window: 1).status() == 202 and team.close(1).status() == 200
    expect team.approve_plan(1, window: 1).text_at("code") == "not_proposed"
    expect team.plan(1, window: 3).text_at("code") == "cycle_closed"
    expect windows_of(team, 1) == (2, none)
  })
}
