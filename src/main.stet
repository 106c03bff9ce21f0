// A file store for a thin satellite link. README.md describes its routes, and NOTES.md lists the
// rules that must always hold.

import cores
import settings
import system
import server/config
import server/http
import server/saved_state
import server/saved_state_disk
import ./access
import ./damage_watch
import ./declaring
import ./health { Findings, Health }
import ./ledger { max_file_bytes }
import ./library
import ./piece
import ./planning
import ./rebuild
import ./reuse
import ./state { database, State }
import ./uploading
import ./urgency
import ./withdrawal

// Stored bytes are read only for a download, to check a file, and to find a declared one's blocks.
claim never uses piece.held_bytes except [
  library.released_file,
  rebuild.save,
  State.matches_if_released,
  reuse.search,
]

// No route withdraws a revision, and so drops its uploaded bytes, unless it's asked to.
claim never uses withdrawal.remove_revision except [withdrawal.withdraw_revision]

fn add_routes(edit router: http.Router<Text>) {
  declaring.add_routes(edit router)
  uploading.add_routes(edit router)
  withdrawal.add_routes(edit router)
  planning.add_routes(edit router)
  library.add_routes(edit router)
  urgency.add_routes(edit router)
  router.health("/healthz", health.is_good)
}

fn main() {
  system.private_file_modes()  // so that this machine's other users can't read what it saves
  host = settings.host("HOST") else "127.0.0.1"
  port = settings.port("PORT") else 8080
  tokens = access.Tokens.from_settings()
  http_config = http.Config { max_body: 65_536, logged_params: ["id", "offset", "name"] }

  // A declaration may store a whole file's worth of reused bytes, along with their keys.
  store_options = saved_state.Options { max_change_bytes: 2 * max_file_bytes }

  // Check the settings first, since opening the data may upgrade it, and that can't be undone.
  http_config.validate(host)
  with Log = damage_watch.WatchedLog {},
      Health = Findings(),
      saved_state.Store = saved_state_disk.open(database, store_options) {
    cores.each(config.core_count(port), _ => {
      http.serve(
        host,
        port,
        http_config,
        request => tokens.sign_in(request),
        health.answer_failure,
        add_routes,
        store: database.upkeep(),
      )
    })
  }
}
