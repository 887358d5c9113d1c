// Leads keep the list of engineers, and hand out their tokens.
import json { Json }
import sql { Row }
import server/auth
import server/db { Tx }
import server/http
import server/owned
import server/verbs { Verbs }
import ./access { Lead, Role }
import ./names { Name }

pub fn add_routes(edit router: access.Router) {
  router.read("GET /engineers", list_engineers)
  router.change("PUT /engineers/:name", put_engineer)
  router.change("POST /engineers/:name/token", replace_token)
  router.change("DELETE /engineers/:name/token", revoke_token)
}

data Engineer is Json, Row { name: Text, role: Role }
data GivenRole is Json { role: Role }

fn list_engineers(lead: Lead, paging: owned.Wanted<1000>) -> db.Page<Engineer> {
  db.page<Engineer>(access.engineers(lead), "name", paging.page())
}

fn put_engineer(lead: Lead, edit tx: Tx, name: Name, given: GivenRole) -> Engineer {
  tx.execute("""
    insert into {access.engineers(lead)} (name, role) values ({name}, {given.role})
    on conflict (name) do update set role = excluded.role
    """)
  Engineer { name, role: given.role }
}

// The engineer's last token stops working.
fn replace_token(lead: Lead, edit tx: Tx, name: Name) -> http.Response {
  token = auth.new_token()
  tx.must_change(
    "update {access.engineers(lead)} set token_hash = {token.hash} where name = {name}"
  )
  http.json_with_token(201, "token", token)
}

// This is for someone who has left. They stay in the reports of the time that they were on call.
fn revoke_token(lead: Lead, edit tx: Tx, name: Name) {
  tx.must_change("update {access.engineers(lead)} set token_hash = null where name = {name}")
}
