// A service that releases a game's reward tables together with their true odds. NOTES.md lists the
// rules that must always hold.

import cores
import settings
import system
import server/config
import server/http
import server/saved_state
import ./access
import ./drafts
import ./live
import ./privacy
import ./releases
import ./saving
import ./service_time
import ./state { database }

// Every route's change goes by the service's time.
claim never uses saved_state.Database.write except [service_time.write]
claim never uses saved_state.Database.change except [service_time.write, saving.settle]

fn add_routes(edit router: http.Router<Text>) {
  drafts.add_routes(edit router)
  releases.add_routes(edit router)
  live.add_routes(edit router)
  router.background(saving.keep_settling)
  router.health("/healthz", () => live.is_available())
}

fn main() {
  system.private_file_modes()  // so that this machine's other users can't read unreleased tables
  host = settings.host("HOST") else "127.0.0.1"
  port = settings.port("PORT") else 8080
  team = access.Team.from_settings()
  http_config = http.Config {
    max_body: 65_536,
    staff_role: access.designer_role,
    logged_params: ["id"],
  }

  // Check the settings first, since opening the data may upgrade it, and that can't be undone.
  http_config.validate(host)
  with saved_state.Store = database.open(),
      saving.Saving = saving.Unsaved(),
      service_time.ServiceTime = service_time.Latest() {
    cores.each(config.core_count(port), _ => {
      http.serve(
        host,
        port,
        http_config,
        request => team.sign_in(request),
        http.coded_errors,
        add_routes,
        store: database.upkeep(),
      )
    })
  }
}
