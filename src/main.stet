// Quotes carpet cleaning jobs from room outlines. NOTES.md lists the rules that must always hold.
// database.stet has the tables, and access.stet says who may reach which rows.

import cores
import settings
import system
import server/config
import server/db { Db }
import server/http
import server/members
import server/members_sql
import server/owned
import server/session
import server/session_sql
import ./access { Role }
import ./database { accounts }
import ./failures
import ./firm
import ./head_admin
import ./people
import ./printed_quote
import ./quote_api
import ./quote_form
import ./quotes
import ./rates
import ./search_keys
import ./search_page
import ./sign_in_pages

// ## What can save a quote

// A job is only saved by these two handlers, which each prove that it's the one that was sent.
claim never uses quotes.issue except [quote_api.add_quote, quote_form.submit]

// These are all of our own writes to the database, so nothing else can add a quote.
claim never uses Db.write except [
  quotes.issue,
  rates.add_rate,
  rates.replace_rate,
  rates.delete_rate,
  search_keys.add_missing,
]

// ## What can reach other people's rows
// There are two ways, and access.stet has both.

// One is for staff, and an estimator isn't staff. The first three of these prove that they give an
// estimator just their own rows.
claim before http.serve(config: given) { given.staff_role > Int(Role.estimator) }

claim never uses owned.Whole.for_staff except [
  access.visible_quotes,
  access.visible_lines,
  access.visible_keys,
  access.rates_for_staff,
]

// The other is for adding the missing search keys at startup, which returns nothing.
claim never uses owned.Whole.any_owner_read except [search_keys.add_missing]
claim never uses owned.Whole.any_owner_insert except [search_keys.add_missing]

// ## The server

fn add_routes(edit router: http.Router<Text>) {
  people.add_routes(edit router)
  rates.add_routes(edit router)
  quote_api.add_routes(edit router)
  printed_quote.add_routes(edit router)
  quote_form.add_routes(edit router)
  search_page.add_routes(edit router)
  sign_in_pages.add_routes(edit router)
  router.health("/healthz", () => true)
}

// HOSTS lists the names that the server answers to, and DATABASE_URL names the database.
fn main() {
  system.private_file_modes()  // so that this machine's other users can't read what it saves
  host = settings.host("HOST") else "127.0.0.1"
  port = settings.port("PORT") else 8080
  our_firm = firm.from_settings()
  http_config = http.Config { max_body: 65_536, staff_role: Int(Role.office) }

  // Check the settings first, since a migration can't be undone.
  http_config.validate(host)

  var opened = db.open_from_settings(db.all_serializable())
  opened.migrate<database.Migrations>()
  named_admin = with Db = opened {
    search_keys.add_missing()
    members.add_admin_from_env("ADMIN_NAME", "ADMIN_PASSWORD", accounts, Int(Role.admin))
    head_admin.from_settings()
  }

  cores.each(config.core_count(port), _ => {
    with Db = opened,
        session.Sessions = session_sql.in_db(),
        settings.Given = settings.give(our_firm),
        settings.Given = settings.give(named_admin) {
      http.serve(
        host,
        port,
        http_config,
        request => members_sql.identify_caller(request, accounts),
        failures.respond,
        add_routes,
      )
    }
  })
}
