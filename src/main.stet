// Limits how many returnable crates and bottles each bar may hold. NOTES.md lists the rules that
// must always hold, and README.md says what checks each one.

import cores
import settings
import system
import server/auth
import server/config
import server/http
import server/members
import server/saved_state
import server/saved_state_disk
import ./accounts
import ./bars
import ./containers
import ./holdings
import ./increases
import ./interchanges
import ./openings
import ./refusals
import ./reversals
import ./roles { Role }
import ./state { database }
import ./visits

fn add_routes(edit router: http.Router<Text>) {
  accounts.add_routes(edit router)
  containers.add_routes(edit router)
  interchanges.add_routes(edit router)
  bars.add_routes(edit router)
  increases.add_routes(edit router)
  holdings.add_routes(edit router)
  visits.add_routes(edit router)
  openings.add_routes(edit router)
  reversals.add_routes(edit router)
  router.health("/healthz", () => true)
}

fn sign_in(request: http.SignInRequest) -> auth.SignIn<Text> {
  members.identify_caller(request, database.members())
}

// A phone may be off for days before it retries. The limit on a person's keys is for all of those
// days together.
const retry_days = 7
const keys_per_day = 100_000

const store_options = saved_state.Options {
  idempotency_key_ttl: 24h * retry_days,
  max_idempotency_keys_per_caller: keys_per_day * retry_days,
}

// HOSTS lists the names that the server answers to, and DATA is the folder for its data.
fn main() {
  system.private_file_modes()  // so that this machine's other users can't read what it saves
  host = settings.host("HOST") else "127.0.0.1"
  port = settings.port("PORT") else 8080

  // A retry gets the reply that was kept, and the largest reversal's takes about 1.5 MB.
  http_config = http.Config {
    max_body: 262_144,
    max_kept_response: 2 << 20,
    staff_role: Role.manager.rank,
  }

  // Check the settings first, since opening the data may upgrade it, and that can't be undone.
  http_config.validate(host)
  with saved_state.Store = saved_state_disk.open(database, store_options) {
    rank = roles.rank_of_new_owner(database.members().list().items.map(member => member.role))
    members.add_admin_from_env("OWNER_NAME", "OWNER_PASSWORD", database, role: rank)
    cores.each(config.core_count(port), _ => {
      http.serve(
        host,
        port,
        http_config,
        sign_in,
        refusals.respond,
        add_routes,
        store: database.upkeep(),
      )
    })
  }
}
