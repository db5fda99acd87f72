// A laboratory's job board. api/ has the routes, and state.stet has the data. NOTES.md lists the
// rules that must always hold, and README.md says what checks each.

import cores
import settings
import system
import server/auth
import server/config
import server/http
import server/members
import server/saved_state
import ./api/accounts
import ./api/goals
import ./api/materials
import ./api/routes
import ./api/runs
import ./state { database, leader_role }
import ./upgrade

fn add_routes(edit router: http.Router<Text>) {
  accounts.add_routes(edit router)
  materials.add_routes(edit router)
  routes.add_routes(edit router)
  runs.add_routes(edit router)
  goals.add_routes(edit router)
  router.health("/healthz", () => true)
}

fn sign_in(request: http.SignInRequest) -> auth.SignIn<Text> {
  members.identify_caller(request, database.members())
}

// HOSTS lists the names that the server answers to, and DATA is the folder for its data.
pub fn main() {
  system.private_file_modes()  // so that this machine's other users can't read what it saves
  host = settings.host("HOST") else "127.0.0.1"
  port = settings.port("PORT") else 8080
  leader_name = settings.text("LEADER_NAME") else ""
  http_config = http.Config { max_body: 65_536, staff_role: leader_role, logged_params: ["id"] }

  // Check the settings first, since opening the data may upgrade it, and that can't be undone.
  http_config.validate(host)
  with saved_state.Store = database.open() {
    upgrade.finish()
    role = accounts.role_for_leader(leader_name)
    members.add_admin_from_env("LEADER_NAME", "LEADER_PASSWORD", database, role)
    cores.each(config.core_count(port), _ => {
      http.serve(
        host,
        port,
        http_config,
        sign_in,
        http.coded_errors,
        add_routes,
        store: database.upkeep(),
      )
    })
  }
}
