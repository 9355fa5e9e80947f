// Starts the server, which embeds the built page. Its settings are HOST, PORT, HOSTS, DATA,
// STET_BEHIND_PROXY, ADMIN_EMAIL, ADMIN_PASSWORD and those in mail_settings.stet.

import cores
import settings
import system
import server/backend
import server/built_page
import server/compression
import server/config
import server/earlier_pages
import server/http
import server/members
import server/password_reset
import server/private_rows
import server/saved_state
import ./access
import ./news
import ./outbox
import ./past_visits
import ./people
import ./privacy
import ./routes
import ./state { database }

// Only access.stet, the rules and past_visits.stet can look at when a flat's tenants are in or
// out.
claim never uses private_rows.read_as except [
  access.holds,
  access.offers,
  access.replies,
  past_visits.keep_unsound_visits_over,
  state.State.rules,
  state.State.invariants,
]

// So a query can only ask as its own caller. These two return nothing, and only deal in mail.
claim never uses access.reader_of_mail except [outbox.send_queued, news.tell_of_answer]

// Only a move out removes someone who has joined. The rules would take it for a cancelled
// invitation if anything else did, and removed their name too.
claim never uses members.remove_account except [people.close_account, members.withdraw_invitation]
claim never uses people.close_account except [people.move_out]

// That one tells the flat's tenants.
claim never uses password_reset.invite except [people.Invitation.save]

fn main() {
  system.private_file_modes()  // so that this machine's other users can't read what it saves
  host = settings.host("HOST") else "127.0.0.1"
  port = settings.port("PORT") else 8080
  routes.config().validate(host)  // so that a bad setting stops it before it upgrades the data
  var page = built_page.load()
  with saved_state.Store = database.open(state.store_options) {
    // After a deploy, a returning visitor then downloads only what has changed in the scripts.
    earlier_pages.remember(edit page, database.upload_folder().path)
    people.add_landlord()

    // Up to four cores serve requests. They share what's provided above, and each has its own
    // copy of anything that's created inside this call (stet doc SERVICE.cores).
    cores.each(config.core_count(port), _ => {
      http.serve(
        host,
        port,
        routes.config(),
        routes.identify,
        backend.error_response,
        store: database.upkeep(),
        router => {
          routes.add(edit router)

          router.public_page("GET /*", page)
          router.health("/healthz", () => true)
        },
        order: compression.Gzipped(),
      )
    })
  }
}
