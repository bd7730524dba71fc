import keys { KeyChecks }
import server/scenarios
import ./office { with_office }

with scenarios
with Keys, KeyChecks = office.test_keys()

test "the decision table can be read" {
  with_office(team => {
    rows = team.approver.get("/decision-table")
    expect rows.int_at("size") == 250
    expect rows.text_at("0.evidence.log") == "succeeded" and rows.text_at("0.verdict") == "matched"
  })
}
