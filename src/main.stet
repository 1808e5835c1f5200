// A service that mirrors legal holds from counsel's system, and says which records a robot may
// destroy. NOTES.md lists what must always hold, and src/state/ has the rules on every change.

import client
import cores
import settings
import system
import web
import server/auth
import server/config
import server/http
import server/members
import server/saved_state
import ./accounts
import ./audit
import ./disposal
import ./pulls
import ./records
import ./robot_keys
import ./roles { Role }
import ./sign_offs
import ./state { database }
import ./unsaved_pull { UnsavedPull }
import ./upstream

fn add_routes(edit router: http.Router<Text>, counsel: web.Client, pull_interval: Duration) {
  accounts.add_routes(edit router)
  records.add_routes(edit router)
  robot_keys.add_routes(edit router)
  disposal.add_routes(edit router)
  sign_offs.add_routes(edit router)
  audit.add_routes(edit router)
  pulls.add_routes(edit router, counsel, pull_interval)
  router.health("/healthz", () => true)
}

fn sign_in(request: http.SignInRequest) -> auth.SignIn<Text> {
  members.identify_caller(request, database.members())
}

fn main() {
  system.private_file_modes()  // so that this machine's other users can't read what it saves
  host = settings.host("HOST") else "127.0.0.1"
  port = settings.port("PORT") else 8080
  counsel = upstream.configured_client()
  pull_interval = pulls.configured_interval()
  http_config = http.Config {
    max_body: 65_536,
    logged_params: ["id"],
    staff_role: Role.admin.level,
    max_background_slice: 60s,  // A snapshot is stored in one change, however large it is.
  }

  // Only a pull makes a large change, and src/upstream.stet limits that.
  store_options = saved_state.Options { max_change_bytes: system.no_limit }

  // Check the settings first, since opening the data may upgrade it, and that can't be undone.
  http_config.validate(host)
  with saved_state.Store = database.open(store_options), UnsavedPull = unsaved_pull.Slot() {
    members.add_admin_from_env("ADMIN_NAME", "ADMIN_PASSWORD", database, Role.admin.level)
    cores.each(config.core_count(port), _ => {
      with Http = client.new_pool() {
        http.serve(
          host,
          port,
          http_config,
          sign_in,
          http.coded_errors,
          router => add_routes(edit router, counsel, pull_interval),
          store: database.upkeep(),
        )
      }
    })
  }
}
