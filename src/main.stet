// Starts the server, which embeds the built page. Its settings are HOST, PORT, HOSTS, DATA,
// STET_BEHIND_PROXY, ADMIN_EMAIL, ADMIN_PASSWORD and those in mail_settings.stet.

import cores
import settings
import system
import server/backend
import server/built_page
import server/compression
import server/config
import server/earlier_pages
import server/http
import server/members
import server/private_rows
import server/saved_state
import ./access
import ./attendance
import ./letter_queue
import ./need_steps
import ./news_mail
import ./people
import ./privacy
import ./routes
import ./state { database }
import ./word_of_bars

// Nothing else can look inside a saved request or need. This doesn't cover a copy of what's in one.
claim never uses private_rows.read_as except [
  access.read_request,
  access.read_need,
  access.open_need,
  need_steps.move_on,
  need_steps.withdraw_waiting,
  state.State.rules,
]

// That function takes anyone's id, so an export could use it to ask in another person's name.
claim never uses access.status_to_mail except [news_mail.still_holds]

// That one gives any shop's need.
claim never uses access.open_need except [
  word_of_bars.tell_of_bar,
  word_of_bars.tell_of_shop,
  word_of_bars.send_all,
]

// That mutation keeps `State.disabled` up to date.
claim never uses members.disable except [people.set_disabled]
claim never uses members.enable except [people.set_disabled]

fn main() {
  system.private_file_modes()  // so that this machine's other users can't read what it saves
  host = settings.host("HOST") else "127.0.0.1"
  port = settings.port("PORT") else 8080
  routes.config().validate(host)  // so that a bad setting stops it before it upgrades the data
  var page = built_page.load()
  with saved_state.Store = database.open(state.store_options) {
    // After a deploy, a returning visitor then downloads only what has changed in the scripts.
    earlier_pages.remember(edit page, database.upload_folder().path)
    people.add_first_admin()
    attendance.copy_accounts_at_start()
    letter_queue.revive_warnings_at_start()

    // Up to four cores serve requests. They share what's provided above, and each has its own
    // copy of anything that's created inside this call (stet doc SERVICE.cores).
    cores.each(config.core_count(port), _ => {
      http.serve(
        host,
        port,
        routes.config(),
        routes.identify,
        backend.error_response,
        store: database.upkeep(),
        router => {
          routes.add(edit router)

          router.public_page("GET /*", page)
          router.health("/healthz", () => true)
        },
        order: compression.Gzipped(),
      )
    })
  }
}
