// Starts the server, which embeds the built page. Its settings are HOST, PORT, HOSTS, DATA,
// STET_BEHIND_PROXY and those in mail_settings.stet.

import cores
import settings
import system
import server/backend
import server/built_page
import server/compression
import server/config
import server/earlier_pages
import server/http
import server/private_rows
import server/saved_state
import ./access
import ./board
import ./computer_players
import ./games
import ./lobby
import ./routes
import ./secrecy  // so that its claims are proved, as with the next two
import ./secrecy_of_computers
import ./secrecy_of_writes
import ./turns
import ./state { database }

// Only these can look inside a saved secret. The invariants only say whether a change may be saved.
claim never uses private_rows.read_as except [
  access.own_hand,
  access.revealed_hands,
  computer_players.add_jobs,
  state.State.invariants,
]

// The jobs only hand their Readers to the two steps that are proved not to cheat.
claim never uses private_rows.Private.read except [
  access.own_hand,
  access.revealed_hands,
  computer_players.act,
  computer_players.enforce_deadline,
  state.State.invariants,
]

// An index's keys aren't private.
claim never uses private_rows.Private.read_for_index

// A secret could also be found by making a row for each guess at it, and comparing them with `==`.
claim never uses private_rows.Private.new except [lobby.Start.save, state.State.lock_guesses]

// Any other export that's given a player's own hand needs a proof that it doesn't pass it on.
claim never uses access.own_hand except [board.show, games.mine, turns.lock_guesses]

// The saved rules go by whom a change is for, and only the jobs for autoplay may choose that.
claim never uses saved_state.Tx.act_for except [computer_players.add_jobs]

fn main() {
  system.private_file_modes()  // so that this machine's other users can't read what it saves
  host = settings.host("HOST") else "127.0.0.1"
  port = settings.port("PORT") else 8080
  routes.config().validate(host)  // so that a bad setting stops it before it upgrades the data
  var page = built_page.load()
  with saved_state.Store = database.open(state.store_options) {
    // After a deploy, a returning visitor then downloads only what has changed in the scripts.
    earlier_pages.remember(edit page, database.upload_folder().path)

    // Up to four cores serve requests. They share what's provided above, and each has its own
    // copy of anything that's created inside this call (stet doc SERVICE.cores).
    cores.each(config.core_count(port), _ => {
      http.serve(
        host,
        port,
        routes.config(),
        routes.identify,
        backend.error_response,
        store: database.upkeep(),
        router => {
          routes.add(edit router)

          router.public_page("GET /*", page)
          router.health("/healthz", () => true)
        },
        order: compression.Gzipped(),
      )
    })
  }
}
