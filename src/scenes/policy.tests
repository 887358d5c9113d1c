// The team's policy. A closing's own is in closing_policy.tests.
import server/scenarios
import ../main { with_server }
import ./helpers/requests { add_engineer, admin }

with scenarios

test "a lead changes part of the policy, and an engineer can only read it" {
  with_server(() => {
    ann = add_engineer("ann")
    expect ann.patch("/policy", `{"rest_threshold_minutes":480}`).status() == 403
    expect admin().patch("/policy", `{"rest_threshold_minutes":0}`).status() == 400
    expect admin().patch("/policy", `{"merge_gap_minutes":30}`).status() == 200
    expect ann.get("/policy").body
      == `{"rest_threshold_minutes":360,"merge_gap_minutes":30,"lost_weekend_minutes":60}`
  })
}
