// A service that carries a public program's new name through its pages. NOTES.md lists the rules
// that must always hold, and README.md says what checks each of them.
import cores
import settings
import system
import server/auth
import server/config
import server/http
import server/members
import server/saved_state
import ./accounts
import ./bulk
import ./documents
import ./privacy
import ./public
import ./renames
import ./roles { Role }
import ./scheduling
import ./settling
import ./state { database }
import ./upgrades

fn add_routes(edit router: http.Router<Text>) {
  accounts.add_routes(edit router)
  documents.add_routes(edit router)
  public.add_routes(edit router)
  renames.add_routes(edit router)
  settling.add_routes(edit router)
  bulk.add_routes(edit router)
  scheduling.add_routes(edit router)
  router.health("/healthz", () => true)
}

fn sign_in(request: http.SignInRequest) -> auth.SignIn<Text> {
  members.identify_caller(request, database.members())
}

fn main() {
  system.private_file_modes()  // so that this machine's other users can't read what it saves
  host = settings.host("HOST") else "127.0.0.1"
  port = settings.port("PORT") else 8080
  http_config = http.Config {
    max_body: 400_000,  // The longest text fits even if JSON escapes all of it.
    staff_role: Role.owner.rank,
    logged_params: ["id", "slug"],
  }

  // Check the settings first, since opening the data may upgrade it, and that can't be undone.
  http_config.validate(host)

  // Settling a class saves all of its choices in one change, however many the site has room for.
  with saved_state.Store =
      database.open(saved_state.Options { max_change_bytes: system.no_limit }) {
    members.add_admin_from_env("ADMIN_NAME", "ADMIN_PASSWORD", database, Role.admin.rank)
    upgrades.run()
    cores.each(config.core_count(port), _ => {
      http.serve(
        host,
        port,
        http_config,
        sign_in,
        http.coded_errors,
        add_routes,
        store: database.upkeep(),
      )
    })
  }
}
