// A server that keeps each news story's editions as views of one text. NOTES.md lists the rules
// that must always hold, and README.md says how each is checked.

import cores
import settings
import system
import server/auth
import server/config
import server/http
import server/members
import server/saved_state
import ./accounts
import ./conflict_routes
import ./correction_routes
import ./edition_routes
import ./roles { Role }
import ./run_routes
import ./sentence_routes
import ./state { database }
import ./story_routes

fn add_routes(edit router: http.Router<Text>) {
  // Stories are unpublished, so only these two routes answer someone who isn't signed in.
  claim before http.Router.adds(_, route, _) {
    route.entry is :credential | :staff
      or route.text == "POST /login"
      or route.text == "GET /healthz"
  }

  accounts.add_routes(edit router)
  story_routes.add_routes(edit router)
  sentence_routes.add_routes(edit router)
  edition_routes.add_routes(edit router)
  run_routes.add_routes(edit router)
  correction_routes.add_routes(edit router)
  conflict_routes.add_routes(edit router)
  router.health("/healthz", () => true)
}

fn sign_in(request: http.SignInRequest) -> auth.SignIn<Text> {
  members.identify_caller(request, database.members())
}

fn main() {
  system.private_file_modes()  // so that this machine's other users can't read what it saves
  host = settings.host("HOST") else "127.0.0.1"
  port = settings.port("PORT") else 8080
  http_config = http.Config { max_body: 65_536, logged_params: ["id"], staff_role: Role.admin.rank }

  // Check the settings first, since opening the data may upgrade it, and that can't be undone.
  http_config.validate(host)
  with saved_state.Store = database.open() {
    members.add_admin_from_env("ADMIN_NAME", "ADMIN_PASSWORD", database, role: Role.admin.rank)
    cores.each(config.core_count(port), _ => {
      http.serve(
        host,
        port,
        http_config,
        sign_in,
        http.coded_errors,
        add_routes,
        store: database.upkeep(),
      )
    })
  }
}
