// Tests of signing in, and of who may do what.
import server/scenarios { anonymous }
import ./office { admin, plan_body, with_office }

with scenarios
with Keys, KeyChecks = office.test_keys()

test "only the admin hands out tokens, and a new token ends the last one" {
  with_office(team => {
    expect team.engineer.post("/accounts/3/token", "").status() == 403
    expect team.approver.post("/accounts", `{"name":"cy","role":"engineer"}`).status() == 403
    expect team.plan(1).status() == 204
    expect admin().post("/accounts/2/token", "").status() == 201
    expect team.plan(1).status() == 401
  })
}

test "only an engineer plans a cycle" {
  with_office(team => {
    expect anonymous().put("/cycles/1", plan_body()).status() == 401
    expect team.approver.put("/cycles/1", plan_body()).status() == 403
    expect admin().put("/cycles/1", plan_body()).status() == 403
    expect team.plan(1, bank: 0).status() == 400
    expect team.plan(1).status() == 204
  })
}
