// Publishes job listings to phones with little data. NOTES.md lists what must always hold.
//
// The ads:
// - job.stet says what an ad may contain, and job_form.stet reads one from a request.
// - listing.stet and board.stet keep the published ones.
// - state.stet has the stored data, and the rules that every change has to pass.
//
// The updates:
// - interests.stet says which ads a phone wants, and entry.stet has the forms that it's sent.
// - marker.stet and start.stet say what a phone is owed, and update.stet fits that into its bytes.
// - marker_text.stet writes and reads a marker, whose numbers varints.stet packs into bytes.
//
// The server:
// - accounts.stet, employers.stet, moderation.stet and phones.stet have the routes.
// - query_numbers.stet reads the `bytes` and `open` that a phone sends.
// - views.stet has the form in which employers and moderators are shown an ad.
// - expiry.stet withdraws ads at their deadlines, and admin.stet sets the admin at each start.
//
// The proofs:
// - board_terms.stet and update_terms.stet define the terms in the board's and updates' claims.
// - convergence.stet, visits.stet, warnings.stet and progress.stet prove what updates do to a
//   phone, whose copy of an ad is in holding.stet.

import cores
import settings
import system
import server/auth
import server/config
import server/http
import server/members
import server/saved_state
import ./accounts
import ./admin
import ./board { Board }
import ./employers
import ./expiry
import ./listing { Listing }
import ./moderation
import ./phones
import ./state { database, moderator_role }

// Words reach phones only through these two routes, whose claims say that a moderator chose them.
claim never uses Board.publish except [moderation.publish, Board.correct]
claim never uses Board.correct except [moderation.correct]
claim never uses Listing.correct except [Board.correct]

fn add_routes(edit router: http.Router<Text>) {
  accounts.add_routes(edit router)
  employers.add_routes(edit router)
  moderation.add_routes(edit router)
  phones.add_routes(edit router)
  expiry.add_job(edit router)
  router.health("/healthz", () => true)
}

fn sign_in(request: http.SignInRequest) -> auth.SignIn<Text> {
  members.identify_caller(request, database.members())
}

fn main() {
  system.private_file_modes()  // so that this machine's other users can't read what it saves
  host = settings.host("HOST") else "127.0.0.1"
  port = settings.port("PORT") else 8080
  http_config = http.Config {
    max_body: 65_536,
    logged_params: ["id", "name", "employer"],
    staff_role: moderator_role,
  }

  // Check the settings first, since opening the data may upgrade it, and that can't be undone.
  http_config.validate(host)
  admin_name = admin.name_from_settings()
  with saved_state.Store = database.open() {
    if admin_name is some(name) { admin.install(name) }
    cores.each(config.core_count(port), _ => {
      http.serve(
        host,
        port,
        http_config,
        sign_in,
        http.coded_errors,
        add_routes,
        store: database.upkeep(),
      )
    })
  }
}
