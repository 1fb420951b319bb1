// Starts the server, which embeds the built page. Its settings are HOST, PORT, HOSTS, DATA,
// STET_BEHIND_PROXY, ADMIN_NAME, ADMIN_EMAIL, ADMIN_PASSWORD and those in mail_settings.stet.

import cores
import settings
import system
import server/backend
import server/built_page
import server/compression
import server/config
import server/earlier_pages
import server/http
import server/members
import server/private_rows
import server/saved_state
import ./access
import ./ballots
import ./closing
import ./people
import ./roles { Role }
import ./routes
import ./seats
import ./state { database }
import ./specs/secrecy_proof

// Only these can look at a ballot, and they return nothing. So no query can show one.
claim never uses private_rows.read_as except [
  state.State.rules,
  closing.close_now,
  closing.add_timer,
  seats.decline,
]

// The mutations look only by way of these, which can't fail. So the code that refuses a call never
// has a ballot to put in its refusal.
claim never uses private_rows.read_as except [state.State.rules, closing.close, seats.recount]

// No other file's exports call these. On a copy of the data, they'd preview a count or seal a
// guess. specs/secrecy_proof.stet covers each of these files' own exports.
claim never uses ballots.cast except [ballots.add_routes]
claim never uses closing.close_now except [closing.add_routes]
claim never uses seats.decline except [seats.add_routes]

// There are two ways into a sealed ballot that need no reader: to put it in an index, and to seal a
// guess and compare the two.
claim never uses private_rows.Private.read_for_index
claim never uses private_rows.Private.new except [ballots.cast]

// Nobody is disabled, put back to waiting or removed without a look at the open elections' rolls.
claim before members.disable(id: id) inside people.set_disabled {
  access.check_may_shut_out(member: id) returned _
}

claim before members.set_role(id: id, role: rank) inside people.give_role {
  rank >= Role.member.rank() or access.check_may_shut_out(member: id) returned _
}

claim before members.withdraw_invitation(id: id) inside people.withdraw {
  access.check_may_shut_out(member: id) returned _
}

claim never uses members.remove_account except [members.withdraw_invitation]
claim never uses members.delete_account

fn main() {
  system.private_file_modes()  // so that this machine's other users can't read what it saves
  host = settings.host("HOST") else "127.0.0.1"
  port = settings.port("PORT") else 8080
  routes.config().validate(host)  // so that a bad setting stops it before it upgrades the data
  var page = built_page.load()
  with saved_state.Store = database.open(state.store_options) {
    // After a deploy, a returning visitor then downloads only what has changed in the scripts.
    earlier_pages.remember(edit page, database.upload_folder().path)
    people.add_first_admin()

    // Up to four cores serve requests. They share what's provided above, and each has its own
    // copy of anything that's created inside this call (stet doc SERVICE.cores).
    cores.each(config.core_count(port), _ => {
      http.serve(
        host,
        port,
        routes.config(),
        routes.identify,
        backend.error_response,
        store: database.upkeep(),
        router => {
          routes.add(edit router)

          router.public_page("GET /*", page)
          router.health("/healthz", () => true)
        },
        order: compression.Gzipped(),
      )
    })
  }
}
