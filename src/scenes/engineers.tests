// Engineers, their roles and their tokens.
import server/scenarios { anonymous }
import ../main { with_server }
import ./helpers/fixtures { with_anns_year }
import ./helpers/replies { all_balances, lines }
import ./helpers/requests { add_engineer, admin, close, sign_in_as, with_token }

with scenarios

test "the admin adds an engineer, and a stranger can't" {
  with_server(() => {
    expect admin().put("/engineers/ann", `{"role":"engineer"}`).text_at("name") == "ann"
    expect admin().put("/engineers/ann", `{"role":"boss"}`).status() == 400
    expect admin().put("/engineers/Ann", `{"role":"engineer"}`).status() == 404
    expect anonymous().put("/engineers/bo", `{"role":"lead"}`).status() == 401
  })
}

test "only leads hand out roles and tokens" {
  with_server(() => {
    (ann, lee) = (add_engineer("ann"), add_engineer("lee", "lead"))
    expect ann.put("/engineers/ann", `{"role":"lead"}`).status() == 403
    expect ann.post("/engineers/lee/token", "").status() == 403
    expect lee.post("/engineers/nobody/token", "").status() == 404

    expect lee.put("/engineers/ann", `{"role":"lead"}`).status() == 200
    expect ann.get("/engineers").json_at("items")
      == `[{"name":"ann","role":"lead"},{"name":"lee","role":"lead"}]`
  })
}

test "a token stops working once it's replaced or revoked" {
  with_server(() => {
    first = add_engineer("lee", "lead")
    second = with_token("lee again", first.post("/engineers/lee/token", "").text_at("token"))
    expect first.get("/engineers").status() == 401 and second.get("/engineers").status() == 200

    expect admin().delete("/engineers/lee/token").status() == 204
    expect second.get("/engineers").status() == 401
  })
}

test "revoking a token leaves its owner's history, and the tokens that they made for others" {
  with_anns_year(() => {
    (lee, _) = (add_engineer("lee", "lead"), sign_in_as("ann"))
    bo = with_token("bo", lee.post("/engineers/bo/token", "").text_at("token"))
    for name in ["lee", "ann"] {
      expect admin().delete("/engineers/{name}/token").status() == 204
    }

    expect bo.get("/policy").status() == 200 and lee.get("/policy").status() == 401

    report = admin().get("/report?from=2026-01-01&to=2026-12-31")
    expect report.text_at("engineers.0.name") == "ann"
      and report.int_at("engineers.0.total.recovery_minutes") == 240
    expect lines(close("2026-06-01", "2026-06-30")) == ["ann 120 120"]
    expect all_balances() == ["ann 120 0 120"]
  })
}
