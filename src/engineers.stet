// Leads keep the list of engineers.
import json { Json }
import sql { Row }
import server/db { Tx }
import server/http
import server/verbs { Verbs }
import ./access { Lead, Role }
import ./names { Name }

pub fn add_routes(edit router: http.Router<Text>) {
  router.change("PUT /engineers/:name", put_engineer)
}

data Engineer is Json, Row { name: Text, role: Role }
data GivenRole is Json { role: Role }

fn put_engineer(lead: Lead, edit tx: Tx, name: Name, given: GivenRole) -> Engineer {
  tx.execute("""
    insert into {access.engineers(lead)} (name, role) values ({name}, {given.role})
    on conflict (name) do update set role = excluded.role
    """)
  Engineer { name, role: given.role }
}
