// Starts the server, which embeds the built page. Its settings are HOST, PORT, HOSTS, DATA,
// STET_BEHIND_PROXY, ADMIN_EMAIL, ADMIN_PASSWORD and those in mail_settings.stet.

import cores
import settings
import system
import server/backend
import server/built_page
import server/compression
import server/config
import server/earlier_pages
import server/http
import server/mail
import server/members
import server/private_rows
import server/saved_state
import ../share/misprints
import ./access
import ./account_mail
import ./case_mail
import ./findings
import ./history
import ./notes
import ./people
import ./routes
import ./secrecy
import ./staleness
import ./state { database }

// There's no other way to look inside a note, so no mutation can copy one to a case or a mail.
claim never uses private_rows.read_as except [access.notes]
claim never uses access.notes except [notes.list, findings.list]

// The desk goes by `State.disabled`, which this mutation keeps up to date.
claim never uses members.disable except [people.set_disabled]
claim never uses members.enable except [people.set_disabled]

// A customer is only mailed about a case by `history.record`, which claims when it does that.
claim never uses case_mail.tell_customer except [history.record]

claim never uses mail.try_send_smtp except [
  case_mail.send_news,
  account_mail.send_codes,
  account_mail.send_links,
]

fn main() {
  system.private_file_modes()  // so that this machine's other users can't read what it saves
  host = settings.host("HOST") else "127.0.0.1"
  port = settings.port("PORT") else 8080
  routes.config().validate(host)  // so that a bad setting stops it before it upgrades the data
  var page = built_page.load()
  with saved_state.Store = database.open(state.store_options) {
    // After a deploy, a returning visitor then downloads only what has changed in the scripts.
    earlier_pages.remember(edit page, database.upload_folder().path)
    people.add_first_admin()
    people.list_disabled_accounts()

    // Up to four cores serve requests. They share what's provided above, and each has its own
    // copy of anything that's created inside this call (stet doc SERVICE.cores).
    cores.each(config.core_count(port), _ => {
      http.serve(
        host,
        port,
        routes.config(),
        routes.identify,
        backend.error_response,
        store: database.upkeep(),
        router => {
          routes.add(edit router)

          router.public_page("GET /*", page)
          router.health("/healthz", () => true)
        },
        order: compression.Gzipped(),
      )
    })
  }
}
