// Starts the server, which embeds the built page. Its settings are HOST, PORT, HOSTS, DATA,
// STET_BEHIND_PROXY, ADMIN_NAME, ADMIN_EMAIL, ADMIN_PASSWORD and those in mail_settings.stet.

import cores
import settings
import system
import server/backend
import server/built_page
import server/compression
import server/config
import server/earlier_pages
import server/http
import server/members
import server/password_reset
import server/saved_state
import ./approvals
import ./as_shown
import ./known_versions
import ./people
import ./routes
import ./runs
import ./state { database }
import ./trials

// Only the mutations that as_shown.stet covers can save a trial, an approval or a start.
claim never uses state.State.sign_off except [trials.record, approvals.approve, runs.start]

// Only going on replaces the version that someone knows.
claim never uses state.State.note_going_on except [known_versions.go_on]

// Invitations are sent and withdrawn only by these, each of which claims that its caller is an
// admin.
claim never uses password_reset.invite except [people.Invitation.save]
claim never uses password_reset.invite_by_hand
claim never uses members.withdraw_invitation except [people.withdraw]

fn main() {
  system.private_file_modes()  // so that this machine's other users can't read what it saves
  host = settings.host("HOST") else "127.0.0.1"
  port = settings.port("PORT") else 8080
  routes.config().validate(host)  // so that a bad setting stops it before it upgrades the data
  var page = built_page.load()
  with saved_state.Store = database.open(state.store_options) {
    // After a deploy, a returning visitor then downloads only what has changed in the scripts.
    earlier_pages.remember(edit page, database.upload_folder().path)
    people.add_first_admin()

    // Up to four cores serve requests. They share what's provided above, and each has its own
    // copy of anything that's created inside this call (stet doc SERVICE.cores).
    cores.each(config.core_count(port), _ => {
      http.serve(
        host,
        port,
        routes.config(),
        routes.identify,
        backend.error_response,
        store: database.upkeep(),
        router => {
          routes.add(edit router)

          router.public_page("GET /*", page)
          router.health("/healthz", () => true)
        },
        order: compression.Gzipped(),
      )
    })
  }
}
