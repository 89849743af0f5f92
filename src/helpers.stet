// The owner adds the helpers who work at the counter, and hands out their tokens.
import json { Json }
import sql { Row }
import server/auth
import server/db { Page, Tx }
import server/http { Created }
import server/row
import server/row_ids { Id }
import server/verbs { Verbs }
import ./access { Helpers, Owner, Person }
import ./fields { Name, Paging }

pub fn add_routes(edit router: http.Router<Person>) {
  router.read("GET /helpers", list_helpers)
  router.change("POST /helpers", add_helper)

  // A token is never stored, so a retry can't be sent the same one. It gets a new one.
  router.change("POST /helpers/:id/token", replace_token, key: :ignored)
  router.change("DELETE /helpers/:id/token", revoke_token)
}

data Helper is Json, Row { id: Id<Helpers>, name: Text }
data NewHelper is Json { name: Name }

fn list_helpers(owner: Owner, paging: Paging) -> Page<Helper> {
  db.page<Helper>(access.helpers(owner), "id", paging.page())
}

fn add_helper(owner: Owner, edit tx: Tx, new: NewHelper) -> Created<Helper> {
  added = tx.execute_one<Helper>(
    "insert into {access.helpers(owner)} (name) values ({new.name}) returning *"
  )
  Created(row.required(added))
}

// The helper's last token stops working.
fn replace_token(owner: Owner, edit tx: Tx, id: Int) -> http.Response {
  token = auth.new_token()
  tx.must_change("update {access.helpers(owner)} set token_hash = {token.hash} where id = {id}")
  http.json_with_token(201, "token", token)
}

fn revoke_token(owner: Owner, edit tx: Tx, id: Int) {
  tx.must_change("update {access.helpers(owner)} set token_hash = null where id = {id}")
}
