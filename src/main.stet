// Starts the server, which embeds the built page. Its settings are HOST, PORT, HOSTS, DATA,
// STET_BEHIND_PROXY, TZ, ADMIN_EMAIL, ADMIN_PASSWORD and those in mail_settings.stet.

import cores
import settings
import system
import server/backend
import server/built_page
import server/compression
import server/config
import server/earlier_pages
import server/http
import server/jobs
import server/members
import server/private_rows
import server/saved_state
import ./access
import ./account
import ./agenda
import ./alerts
import ./old_moves
import ./old_squads
import ./people
import ./posts
import ./public_squads
import ./reset
import ./routes
import ./secrecy  // so that its claims are proved
import ./sheets
import ./signing
import ./squad_lists
import ./squads
import ./state { database }

// These are the only ways to learn anything about a saved sheet.
claim never uses private_rows.read_as except [state.State.read_sheet, state.State.rules]
claim never uses state.State.read_sheet except [access.own_sheet, access.opened_sheets]

// Only these ever hold a sealed sheet. A query saves nothing, and only answers its caller. Each
// mutation claims that it leaves no copy, and so must any that's added here.
claim never uses access.own_sheet except [
  agenda.mine,
  sheets.own,
  sheets.save,
  signing.send_back,
  signing.sign,
]

claim never uses state.State.put_sheet except [sheets.save, signing.send_back]

// The same goes for a squad, which has the names of a sheet's newcomers. public_squads.stet
// leaves those out, and old_squads.stet only takes the ids.
claim never uses state.State.read_squad except [
  access.own_squad,
  old_squads.holds_needed,
  public_squads.of_club,
]

claim never uses state.State.read_hold except [public_squads.of_club]
claim never uses public_squads.of_club except [squad_lists.of_match]

claim never uses access.own_squad except [
  sheets.own,
  sheets.save,
  squads.add,
  squads.list,
  squads.rename,
  squads.set_retired,
]

// All mail about a match is queued by `alerts.tell`, which can't be given anything from a sheet.
claim never uses jobs.Queue.add except [
  alerts.tell,
  alerts.tell_club,
  account.join,
  people.Invitation.save,
  reset.send_link,
]

// A whole club is only mailed a notice about someone's post.
claim never uses alerts.tell_club except [posts.announce]

// This is the only way to sign a sheet, and it's proved to sign just what the witness was shown.
claim never uses state.State.add_signature except [signing.sign]

// This is the only way to shut someone out, and it's proved to end their post.
claim never uses members.disable except [people.set_disabled]

fn main() {
  system.private_file_modes()  // so that this machine's other users can't read what it saves
  host = settings.host("HOST") else "127.0.0.1"
  port = settings.port("PORT") else 8080
  routes.config().validate(host)  // so that a bad setting stops it before it upgrades the data
  var page = built_page.load()
  with saved_state.Store = database.open(state.store_options) {
    // After a deploy, a returning visitor then downloads only what has changed in the scripts.
    earlier_pages.remember(edit page, database.upload_folder().path)
    people.add_first_secretary()
    old_squads.hold_back_once()
    old_moves.count_once()

    // Up to four cores serve requests. They share what's provided above, and each has its own
    // copy of anything that's created inside this call (stet doc SERVICE.cores).
    cores.each(config.core_count(port), _ => {
      http.serve(
        host,
        port,
        routes.config(),
        routes.identify,
        backend.error_response,
        store: database.upkeep(),
        router => {
          routes.add(edit router)

          router.public_page("GET /*", page)
          router.health("/healthz", () => true)
        },
        order: compression.Gzipped(),
      )
    })
  }
}
