// Compares a robot cell's revised parts list with the purchases under way, and drafts the changes.
// Any number of copies can share the database. NOTES.md lists the rules that must always hold.

import cores
import keys
import settings
import system
import server/config
import server/db { Db, Tx }
import server/http
import ./access { Role }
import ./accounts
import ./changes
import ./coverage
import ./database
import ./deliveries
import ./lines
import ./projects
import ./revisions
import ./suppliers
import ./undos
import ./waste

// Each of these claims that it redrafts the parts that it changes, and nothing else may write a
// line or a list. So give a new route that claim before you add it here. If it saves a part name
// that it was sent, it also needs the claim that it has called `part_names.check`.
claim never uses access.Locked.items except [revisions.revise]

claim never uses access.Locked.lines_by_key except [
  lines.add_line,
  lines.advance,
  lines.discard,
  lines.forget_refusals,
  deliveries.record,
  undos.undo,
  changes.approve,
  suppliers.accept,
  suppliers.refuse,
]

// The first claims that a reference has no hidden character, and the second can't change one.
claim never uses access.Locked.deliveries except [deliveries.record, undos.undo]

// The library only refuses an unknown field in a body that the handler takes, so each write has to
// take one, named `new` or `body`. A table can only be written after one of these three calls.
spec fn has_read_body() -> Bool {
  any http.has_read(_, name, _) returned _ { name == "new" or name == "body" }
}

claim before access.lock(_, _) inside http.run_route { has_read_body() }
claim before access.accounts_for_admin(_) inside http.run_route { has_read_body() }
claim before access.projects_for_lead(_) inside http.run_route { has_read_body() }

fn add_routes(edit router: http.Router<Text>) {
  accounts.add_routes(edit router)
  projects.add_routes(edit router)
  revisions.add_routes(edit router)
  lines.add_routes(edit router)
  deliveries.add_routes(edit router)
  undos.add_routes(edit router)
  coverage.add_routes(edit router)
  changes.add_routes(edit router)
  suppliers.add_routes(edit router)
  waste.add_routes(edit router)
  router.health("/healthz", () => true)
}

// HOSTS lists the names that the server answers to, and DATABASE_URL names the database.
fn main() {
  system.private_file_modes()  // so that this machine's other users can't read what it saves
  host = settings.host("HOST") else "127.0.0.1"
  port = settings.port("PORT") else 8080
  admin_token = Keys.get("ADMIN_TOKEN") else fail config.invalid("ADMIN_TOKEN", "it isn't set")
  if not keys.has_min_size(admin_token, 16) {
    fail config.invalid("ADMIN_TOKEN", "it's under 16 bytes, so it could be guessed")
  }

  http_config = http.Config { max_body: 65_536, staff_role: Int(Role.admin) }

  // Check the settings first, since a migration can't be undone.
  http_config.validate(host)

  // A project's writes take turns by its lock (access.Locked). So a large revision waits once,
  // where a serializable one would start again each time that a buyer got in first.
  var opened = db.open_from_settings(db.all_read_committed())
  opened.migrate<database.Migrations>()

  // Up to four cores serve requests. They share what's created above, and the database's
  // connections. Each has its own copy of anything that's created inside this call
  // (`stet doc SERVICE.cores`).
  cores.each(config.core_count(port), _ => {
    with Db = opened {
      http.serve(
        host,
        port,
        http_config,
        request => access.sign_in(request, admin_token),
        http.json_errors,
        add_routes,
      )
    }
  })
}
