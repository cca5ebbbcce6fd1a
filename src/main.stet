// A cooking guide for a home lunch service. NOTES.md lists the rules that must always hold, and
// README.md says what checks each of them.

import cores
import settings
import system
import server/auth
import server/config
import server/http
import server/members
import server/private_rows
import server/saved_state
import ./access
import ./accounts
import ./cook_routes
import ./day_routes
import ./kitchen_routes
import ./order_routes
import ./privacy
import ./recipe_routes
import ./refusal
import ./report_routes
import ./state { coordinator_role, database }

// A cook's rows can only be read through these functions: by her, or by the coordinator.
claim never uses private_rows.read_as except [
  access.viewer_for,
  access.writer_for,
  access.overseer_for,
]

fn add_routes(edit router: http.Router<Text>) {
  accounts.add_routes(edit router)
  kitchen_routes.add_routes(edit router)
  recipe_routes.add_routes(edit router)
  order_routes.add_routes(edit router)
  day_routes.add_routes(edit router)
  report_routes.add_routes(edit router)
  cook_routes.add_routes(edit router)
  router.health("/healthz", () => true)
}

fn sign_in(request: http.SignInRequest) -> auth.SignIn<Text> {
  members.identify_caller(request, database.members())
}

// HOSTS lists the names that the server answers to, and DATA is the folder for its data.
fn main() {
  system.private_file_modes()  // so that this machine's other users can't read what it saves
  host = settings.host("HOST") else "127.0.0.1"
  port = settings.port("PORT") else 8080

  http_config = http.Config { max_body: 1_048_576, staff_role: coordinator_role }

  // Check the settings first, since opening the data may upgrade it, and that can't be undone.
  http_config.validate(host)
  join_code = accounts.JoinCode.from_settings()
  with saved_state.Store = database.open(), settings.Given = settings.give(join_code) {
    members.add_admin_from_env(
      "COORDINATOR_NAME",
      "COORDINATOR_PASSWORD",
      database,
      access.next_coordinator_role(database.members()),
    )
    cores.each(config.core_count(port), _ => {
      http.serve(
        host,
        port,
        http_config,
        sign_in,
        refusal.respond,
        add_routes,
        store: database.upkeep(),
      )
    })
  }
}
