// A service that walks a roadside mechanic through a guide's checks, and estimates from finished
// jobs how the repair will go. Any number of copies can share the database. NOTES.md has the rules
// that must always hold, and README.md says what keeps each of them.

import cores
import keys
import settings
import system
import server/config
import server/db { Db, Tx }
import server/http
import ./access { Credential, Role }
import ./accounts
import ./advice { TowPolicy }
import ./counts
import ./database
import ./editing
import ./entries
import ./jobs
import ./library
import ./refusals
import ./vans

// An answer is only saved by the handler whose claims say that the job allows it.
claim never uses entries.add except [jobs.record_answer]

// Nor is a job closed or counted anywhere else.
claim never uses counts.add except [jobs.close_job]
claim never uses jobs.set_status except [jobs.close_job]

// A job's time limit only changes at the two routes for that, while it's locked and open.
claim never uses jobs.save_limit except [jobs.set_limit, jobs.remove_limit]

claim before jobs.save_limit(_, _, id, _) inside db.change {
  jobs.lock_open_job(_, _, id) returned _
}

// These are all that write to the database, so a new writer has to be checked against the rules.
claim never uses Db.write except [
  accounts.add_account,
  accounts.replace_token,
  vans.add_van,
  vans.set_tools,
  library.publish,
  jobs.open_job,
  jobs.set_status,
  jobs.save_limit,
  entries.add,
  counts.add,
]

// Nothing is saved with a token that has been replaced.
claim before Db.write inside db.change { access.hold_token returned _ }

fn add_routes(edit router: http.Router<Credential>) {
  accounts.add_routes(edit router)
  vans.add_routes(edit router)
  editing.add_routes(edit router)

  // The largest guide takes a few hundred milliseconds to load and weigh.
  router.with(http.Options { cpu: 5s }, group => jobs.add_routes(edit group))

  router.health("/healthz", () => true)
}

// HOSTS lists the names that the server answers to, and DATABASE_URL names the database.
fn main() {
  system.private_file_modes()  // so that this machine's other users can't read what it saves
  host = settings.host("HOST") else "127.0.0.1"
  port = settings.port("PORT") else 8080
  admin_token = Keys.get("ADMIN_TOKEN") else fail config.invalid("ADMIN_TOKEN", "it isn't set")
  if not keys.has_min_size(admin_token, 16) {
    fail config.invalid("ADMIN_TOKEN", "it's under 16 bytes, so it could be guessed")
  }

  var tow_policy = TowPolicy {}
  if settings.int("TOW_BELOW_PERCENT", 1, 100) is some(percent) {
    tow_policy.below_percent = percent
  }

  http_config = http.Config { max_body: 65_536, staff_role: Int(Role.admin) }

  // Check the settings first, since a migration can't be undone.
  http_config.validate(host)

  // Every job on a guide reads and adds to the same counts, so serializable transactions would keep
  // undoing each other. Instead, a change first locks the row that its checks depend on.
  var opened = db.open_from_settings(db.all_read_committed())
  opened.migrate<database.Migrations>()

  // Up to four cores serve requests. They share what's created above, and the database's
  // connections. Each has its own copy of anything that's created inside this call
  // (`stet doc SERVICE.cores`).
  cores.each(config.core_count(port), _ => {
    with Db = opened, settings.Given = settings.give(tow_policy) {
      http.serve(
        host,
        port,
        http_config,
        request => access.sign_in(request, admin_token),
        refusals.respond,
        add_routes,
      )
    }
  })
}
