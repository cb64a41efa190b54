// An HTTP service that tells hosts which permanent processes to run. NOTES.md lists the rules that
// must always hold, and README.md says how each is checked.

import settings
import system
import server/auth
import server/config
import server/http
import server/saved_state
import ./app_routes
import ./check_in
import ./host_routes
import ./liveness
import ./state { database }

fn add_routes(edit router: http.Router<Text>) {
  app_routes.add_routes(edit router)
  host_routes.add_routes(edit router)
  check_in.add_routes(edit router)
  router.background(() => liveness.watch())
  router.health("/healthz", () => true)
}

fn main() {
  system.private_file_modes()  // so that this machine's other users can't read what it saves
  host = settings.host("HOST") else "127.0.0.1"
  port = settings.port("PORT") else 8080
  tokens = config.tokens_from_file(settings.path("TOKENS") else "tokens.txt")

  // At the quotas, a plan can outlast the usual limits on CPU time.
  http_config = http.Config { max_body: 262_144, cpu: 10s, max_background_slice: 10s }

  // Check the settings first, since opening the data may upgrade it, and that can't be undone.
  http_config.validate(host)
  with saved_state.Store = database.open() {
    http.serve(
      host,
      port,
      http_config,
      request => auth.by_token(request.bearer(), tokens),
      http.coded_errors,
      add_routes,
      store: database.upkeep(),
    )
  }
}
