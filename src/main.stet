// A diocese's service for uniting and dividing parishes, and for their shares of the stipends. Any
// number of copies can share the database. NOTES.md has the rules that must always hold.

import cores
import keys
import settings
import system
import server/config
import server/db { Db }
import server/http
import server/slots
import ./access { Credential, Role }
import ./accounts
import ./billings
import ./churches
import ./database
import ./houses
import ./obligations
import ./parishes
import ./payments
import ./posts
import ./reorganization
import ./rises
import ./schemes
import ./statements
import ./turns

const max_body = 65_536

// The plan that's carried out was made in the same transaction, and hasn't been touched since.
claim before reorganization.carry_out(_, _, _, carried) inside db.change {
  any reorganization.plan_for(_, _, _) returned made { identical(made, carried) }
}

// Nothing carries a plan out without checking the office's approval.
claim never uses reorganization.carry_out except [schemes.enact]

fn add_routes(edit router: http.Router<Credential>) {
  // Only the office changes anything, and it alone reads more than one parish's obligations or
  // entries.
  claim before http.Router.adds(_, route, _) {
    route.entry is :staff
      or (not route.writes and route.text is "GET /obligations" | "GET /statement" | "GET /healthz")
  }

  // A GET doesn't wait for its turn.
  claim before http.Router.adds(_, route, _) {
    if route.writes {
      not route.text.starts_with("GET") and not route.text.starts_with("HEAD")
    }
  }

  parishes.add_routes(edit router)
  churches.add_routes(edit router)
  houses.add_routes(edit router)
  posts.add_routes(edit router)
  rises.add_routes(edit router)
  accounts.add_routes(edit router)
  obligations.add_routes(edit router)
  schemes.add_routes(edit router)
  billings.add_routes(edit router)
  payments.add_routes(edit router)
  statements.add_routes(edit router)
  router.health("/healthz", () => true)
}

// HOSTS lists the names that the server answers to, and DATABASE_URL names the database.
pub fn main() {
  system.private_file_modes()  // so that this machine's other users can't read what it saves
  host = settings.host("HOST") else "127.0.0.1"
  port = settings.port("PORT") else 8080
  admin_token = Keys.get("ADMIN_TOKEN") else fail config.invalid("ADMIN_TOKEN", "it isn't set")
  if not keys.has_min_size(admin_token, 16) {
    fail config.invalid("ADMIN_TOKEN", "it's under 16 bytes, so it could be guessed")
  }

  http_config = http.Config { max_body, time_limit: turns.time_limit, staff_role: Int(Role.office) }

  // Check the settings first, since a migration can't be undone.
  http_config.validate(host)

  var opened = db.open_from_settings(turns.isolation())
  opened.migrate<database.Migrations>()

  // Up to four cores serve requests. They share what's created above, and the database's
  // connections. Each has its own copy of anything that's created inside this call.
  with slots.Slots = slots.SlotTable.new() {
    cores.each(config.core_count(port), _ => {
      with Db = opened {
        http.serve(
          host,
          port,
          http_config,
          request => access.sign_in(request, admin_token),
          http.json_errors,
          add_routes,
          order: turns.Queue { max_body },
        )
      }
    })
  }
}
