// A corner shop's item book, on Postgres. Any number of copies can share the database.
// database.stet has the tables, access.stet says who may do what, and NOTES.md lists the rules.

import cores
import keys
import settings
import system
import server/config
import server/db { Db }
import server/http
import ./access { Person, Role }
import ./database
import ./entries
import ./helpers
import ./labels
import ./merge_records
import ./merges
import ./orders
import ./packs
import ./products
import ./scans
import ./suppliers
import ./undos

// No other route does a merge's work, where the database wouldn't know to check it.
claim never uses suppliers.move_listings except [merges.merge]
claim never uses merges.save_orders except [merges.merge]

// The only routes by which a helper may save anything.
spec fn is_counter_work(route: Str) -> Bool {
  route is "POST /entries" | "POST /customers" | "DELETE /customers/:id" | "POST /orders"
    | "PUT /orders/:id" | "DELETE /orders/:id"
}

fn add_routes(edit router: http.Router<Person>) {
  // Only the shop's own people use the book.
  claim before http.Router.adds(_, route, _) {
    route.entry is :credential | :staff or route.text == "GET /healthz"
  }

  claim before http.Router.adds(_, route, _) {
    if route.writes { route.entry is :staff or is_counter_work(route.text) }
  }

  products.add_routes(edit router)
  helpers.add_routes(edit router)
  packs.add_routes(edit router)
  labels.add_routes(edit router)
  scans.add_routes(edit router)
  entries.add_routes(edit router)
  suppliers.add_routes(edit router)
  orders.add_routes(edit router)
  merges.add_routes(edit router)
  merge_records.add_routes(edit router)
  undos.add_routes(edit router)
  router.health("/healthz", () => true)
}

// HOSTS lists the names that the server answers to, and DATABASE_URL names the database.
pub fn main() {
  system.private_file_modes()  // so that this machine's other users can't read what it saves
  host = settings.host("HOST") else "127.0.0.1"
  port = settings.port("PORT") else 8080
  owner_token = Keys.get("OWNER_TOKEN") else fail config.invalid("OWNER_TOKEN", "it isn't set")
  if not keys.has_min_size(owner_token, 16) {
    fail config.invalid("OWNER_TOKEN", "it's under 16 bytes, so it could be guessed")
  }

  http_config = http.Config { max_body: 65_536, staff_role: Int(Role.owner) }

  // Check the settings first, since a migration can't be undone.
  http_config.validate(host)

  // Transactions behave as if they ran one at a time, across all copies of the server. So what a
  // handler has checked is still true when it commits.
  var opened = db.open_from_settings(db.all_serializable())
  opened.migrate<database.Migrations>()

  // Up to four cores serve requests. They share what's created above, and the database's
  // connections.
  cores.each(config.core_count(port), _ => {
    with Db = opened {
      http.serve(
        host,
        port,
        http_config,
        request => access.sign_in(request, owner_token),
        http.json_errors,
        add_routes,
      )
    }
  })
}
