// A service that corrects invoices which were issued at the wrong rate of value-added tax. NOTES.md
// lists the rules that must always hold, and README.md says what keeps each of them.
import cores
import settings
import system
import server/auth
import server/config
import server/http
import server/members
import server/saved_state
import ./adjustment_routes
import ./declaration_routes
import ./invoice_routes
import ./return_routes
import ./run_routes
import ./staff
import ./state { chief_role, database }
import ./upgrade

fn add_routes(edit router: http.Router<Text>) {
  staff.add_routes(edit router)
  invoice_routes.add_routes(edit router)
  return_routes.add_routes(edit router)
  run_routes.add_routes(edit router)
  adjustment_routes.add_routes(edit router)
  declaration_routes.add_routes(edit router)
  router.health("/healthz", () => true)
}

fn sign_in(request: http.SignInRequest) -> auth.SignIn<Text> {
  members.identify_caller(request, database.members())
}

fn main() {
  system.private_file_modes()  // so that this machine's other users can't read what it saves
  host = settings.host("HOST") else "127.0.0.1"
  port = settings.port("PORT") else 8080
  http_config = http.Config { max_body: 65_536, staff_role: chief_role, logged_params: ["id"] }

  // Check the settings first, since opening the data may upgrade it, and that can't be undone.
  http_config.validate(host)
  with saved_state.Store = database.open() {
    named_chief = staff.appoint_chief()
    upgrade.add_missing_adjustments()
    with settings.Given = settings.give(named_chief) {
      cores.each(config.core_count(port), _ => {
        http.serve(
          host,
          port,
          http_config,
          sign_in,
          http.coded_errors,
          add_routes,
          store: database.upkeep(),
        )
      })
    }
  }
}
