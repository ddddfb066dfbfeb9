// A records office's service, which lists who is due for release or transfer, and mails victims
// ahead of each release. Any number of copies can share the database. NOTES.md has the rules that
// must always hold, and README.md says what checks each of them.

import keys
import settings
import system
import server/config
import server/db { Db, Tx }
import server/http
import ./access
import ./accounts
import ./case_store
import ./credits
import ./database
import ./departures
import ./due
import ./holds
import ./inmates
import ./lists
import ./mailing
import ./morning
import ./notices
import ./office
import ./people
import ./search_sql
import ./victims
import ./views

// No route or job changes a case without recomputing its release date, its flag and who is owed
// what. The first three of these recompute it. The fourth only schedules that, and the rest write
// other tables.
claim before Db.write() inside case_store.amend,
  case_store.recompute,
  inmates.add_inmate,
  morning.apply_notice_days,
  accounts.add_account,
  accounts.replace_account,
  accounts.replace_token,
  accounts.revoke_token,
  views.add_view,
  views.replace_view,
  views.delete_view { true }

// A viewer never changes a case, or reads its victims or its notices.
claim before case_store.lock(_, scope, _) { scope.role != :viewer }
claim before access.Scope.victims_of(scope, _) { scope.role != :viewer }
claim before access.Scope.victims_owed_on(scope, _) { scope.role != :viewer }
claim before access.Scope.notices(scope) { scope.role != :viewer }

// One person's credits, holds, victims and notices are only reached once that person has been found
// in the same scope.
spec fn was_found(scope: access.Scope, id: Int) -> Bool {
  case_store.visible(scope: scope, id: id) returned _
}

claim before access.Scope.credits_of(scope, id) { was_found(scope, id) }
claim before access.Scope.holds_of(scope, id) { was_found(scope, id) }
claim before access.Scope.victims_of(scope, id) { was_found(scope, id) }
claim before access.Scope.notices_of(scope, id) { was_found(scope, id) }

// No route has people's rows without the checks that the first two make. The third runs no query.
claim never uses people.in_scope except [lists.page, inmates.show_inmate, search_sql.validate]

fn add_routes(edit router: http.Router<Text>) {
  accounts.add_routes(edit router)
  inmates.add_routes(edit router)
  credits.add_routes(edit router)
  holds.add_routes(edit router)
  departures.add_routes(edit router)
  victims.add_routes(edit router)
  notices.add_routes(edit router)
  due.add_routes(edit router)
  lists.add_routes(edit router)
  views.add_routes(edit router)
  router.health("/healthz", () => true)
}

// HOSTS lists the names that the server answers to, and DATABASE_URL names the database.
fn main() {
  system.private_file_modes()  // so that this machine's other users can't read what it saves
  host = settings.host("HOST") else "127.0.0.1"
  port = settings.port("PORT") else 8080
  admin_token = Keys.get("ADMIN_TOKEN") else fail config.invalid("ADMIN_TOKEN", "it isn't set")
  if not keys.has_min_size(admin_token, 16) {
    fail config.invalid("ADMIN_TOKEN", "it's under 16 bytes, so it could be guessed")
  }

  our_office = office.from_settings()
  mailer = mailing.from_settings()
  http_config = http.Config { max_body: 65_536 }

  // Check the settings first, since a migration can't be undone.
  http_config.validate(host)

  // Transactions behave as if they ran one at a time, across all copies of the server. So what a
  // handler has checked is still true when it commits.
  var opened = db.open_from_settings(db.all_serializable())

  // Changes to neighboring cases conflict, since they share index pages. On a busy machine a mail
  // can lose all of the usual 10 to 16 tries, and then has to wait for its retry.
  opened.max_attempts = 40
  opened.migrate<database.Migrations>()

  with Db = opened, settings.Given = settings.give(our_office) {
    http.serve(
      host,
      port,
      http_config,
      request => access.sign_in(request, admin_token),
      http.json_errors,
      router => {
        add_routes(edit router)
        router.background(morning.run)
        router.background(morning.apply_notice_days)
        router.background(() => mailer.run())
      },
    )
  }
}
