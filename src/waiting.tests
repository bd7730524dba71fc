import json
import keys { KeyChecks }
import server/scenarios
import ./office { Office, filed, logged, piece, with_office }

with scenarios
with Keys, KeyChecks = office.test_keys()

// As in "cy p1 1000", with each customer's oldest payment and total. It reads them one to a page.
fn waiting(team: Office) -> List<Text> {
  var found = List<Text>(), after = ""
  loop {
    page = json.parse(team.approver.get("/customers/waiting?limit=1&after={after}").body)
    for item in page.at("items").items() {
      found.push(
        "{item.at("customer").text()} {item.at("oldest_payment").text()} {item.at("amount").int()}"
      )
    }

    after = page.at("next").opt_text() else return found
  }
}

test "customers are listed by their oldest wait, and then by name" {
  with_office(team => {
    expect waiting(team).is_empty()
    _ = team.plan(1)
    _ = team.load("log", [
      logged("p1", "timed_out", 10, customer: "zed", at: "2027-03-01T08:00:00Z"),
      logged("p2", "timed_out", 20, customer: "zed", at: "2027-03-01T09:00:00+02:00"),
      logged("p3", "timed_out", 30, customer: "flo", at: "2027-03-01T07:30:00Z"),
      logged("p4", "timed_out", 40, customer: "eve", at: "2027-03-01T07:30:00Z"),
      logged("p5", "timed_out", 50, customer: "abe", at: "9999-12-31T00:00:00Z"),
      logged("p6", "timed_out", 60, customer: "old", at: "0000-01-01T00:00:00Z"),
    ])
    expect waiting(team) == ["old p6 60", "zed p2 30", "eve p4 40", "flo p3 30", "abe p5 50"]

    _ = (team.load("network", []), team.load("bank", []))
    for payment in ["p2", "p5", "p6"] { _ = team.approve(team.proposal_for(payment)) }
    expect waiting(team) == ["eve p4 40", "flo p3 30", "zed p1 10"]
  })
}

test "a customer who has had a true answer isn't waiting, but one who is owed money is" {
  with_office(team => {
    _ = team.plan(1)
    _ = team.load("log", [
      logged("p1", "succeeded", customer: "paid"),
      logged("p2", "failed", customer: "refused"),
      logged("p3", "failed", customer: "charged"),
    ])
    expect waiting(team).is_empty()
    settled = [filed("p1", "settled"), filed("p3", "settled")]
    _ = (team.load("network", settled), team.load("bank", settled))
    expect waiting(team) == ["charged p3 1000"]

    refund = logged("p1", "succeeded", 600, "r1", "paid", "2027-03-01T08:30:00Z")
    team.load_cycle([refund], [piece("r1", 600)], [piece("r1", 250)], cycle: 2)
    expect waiting(team) == ["charged p3 1000", "paid p1 350"]
    team.load_cycle([], [], [piece("r1", 350, "2")], cycle: 3)
    expect waiting(team) == ["charged p3 1000"]
  })
}

test "a customer who was told that it failed is waiting as soon as either file has charged them" {
  with_office(team => {
    team.load_cycle(
      ["bank", "network", "neither"].map(name => logged(name, "failed", customer: name)),
      [filed("network", "settled"), filed("neither", "declined")],
      [filed("bank", "settled"), filed("network", "declined")],
    )
    expect waiting(team) == ["bank bank 1000", "network network 1000"]
  })
}

test "a customer's row counts only what that customer is waiting for" {
  with_office(team => {
    _ = team.plan(1)
    _ = team.load("log", [
      logged("p1", "timed_out", 10, customer: "eve", at: "2027-03-01T07:00:00Z"),
      logged("p1", "succeeded", 4, "r1", "eve", "2027-03-01T07:30:00Z"),
      logged("p2", "succeeded", 20, customer: "eve", at: "2027-03-01T06:00:00Z"),
      logged("p3", "timed_out", 30, customer: "flo"),
    ])
    expect team.approver.get("/customers/waiting").json_at("items")
      == `[{"customer":"eve","since":"2027-03-01T07:00:00.000Z","oldest_payment":"p1","items":2,"amount":14},`
        + `{"customer":"flo","since":"2027-03-01T08:00:00.000Z","oldest_payment":"p3","items":1,"amount":30}]`
  })
}

test "a customer waits for a refund that the log says both failed and succeeded, in either order" {
  statuses = each(["succeeded", "failed"], ["failed", "succeeded"])
  with_office(team => {
    team.load_matched_payment()
    team.load_cycle(
      statuses.map(status => office.refund_logged("r1", 600, status)),
      [],
      [],
      cycle: 2,
    )
    expect team.refunds_of("p1") == "r1 0 records_disagree"
    expect waiting(team) == ["cy p1 600"]
  })
}
