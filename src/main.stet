// Starts the server, which embeds the built page. Its settings are HOST, PORT, HOSTS, DATA,
// STET_BEHIND_PROXY, ADMIN_EMAIL, ADMIN_PASSWORD and those in mail_settings.stet.

import cores
import settings
import system
import server/backend
import server/built_page
import server/compression
import server/config
import server/earlier_pages
import server/http
import server/members
import server/private_rows
import server/saved_state
import ./access
import ./batches
import ./people
import ./replies
import ./routes
import ./secrecy  // so that a release proves it
import ./state { database }
import ./unsealing

// Only these can look at a leaver's saved answers.
claim never uses private_rows.read_as except [
  access.own_answers,
  unsealing.include,
  state.State.rules,
]

// Nor can other code get at them by an index, or by comparing them with a guess.
claim never uses private_rows.Private.read_for_index
claim never uses private_rows.Private.new except [replies.send, replies.change]

// Two trial batches in a copy of the state, made a reply apart, would give that reply away. The
// second claim lets off every mutation in batches.stet, so don't add a preview there.
claim never uses unsealing.include except [batches.release]
claim never uses batches.release except [batches.add_routes]

// Nothing takes an account away from a leaver, who needs it to withdraw.
claim never uses members.disable except [people.set_disabled]
claim never uses members.remove_account except [members.withdraw_invitation]
claim never uses members.set_password
claim never uses members.set_name

// Each of these keeps a leaver from getting another role, and anyone else from becoming one.
claim never uses members.set_role except [people.set_role, people.Invitation.save]

// The rules learn who is disabled from `disabled_since`, which only this keeps up to date.
claim never uses members.enable except [people.set_disabled]

fn main() {
  system.private_file_modes()  // so that this machine's other users can't read what it saves
  host = settings.host("HOST") else "127.0.0.1"
  port = settings.port("PORT") else 8080
  routes.config().validate(host)  // so that a bad setting stops it before it upgrades the data
  var page = built_page.load()
  with saved_state.Store = database.open(state.store_options) {
    // After a deploy, a returning visitor then downloads only what has changed in the scripts.
    earlier_pages.remember(edit page, database.upload_folder().path)
    people.add_first_admin()

    // Up to four cores serve requests. They share what's provided above, and each has its own
    // copy of anything that's created inside this call (stet doc SERVICE.cores).
    cores.each(config.core_count(port), _ => {
      http.serve(
        host,
        port,
        routes.config(),
        routes.identify,
        backend.error_response,
        store: database.upkeep(),
        router => {
          routes.add(edit router)

          router.public_page("GET /*", page)
          router.health("/healthz", () => true)
        },
        order: compression.Gzipped(),
      )
    })
  }
}
