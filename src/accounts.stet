// Signing up and logging in. Anyone who signs up is an employer. Phones need no account.
import error
import json { Json }
import server/http { Anyone, NoLimit, Request, Response, SignedIn, Staff }
import server/members { Member, Members }
import server/saved_state
import server/verbs { Verbs }
import ./state { admin_role, database, employer_role, moderator_role }

pub fn add_routes(edit router: http.Router<Text>) {
  router.write("POST /logout", log_out)
  router.read("GET /moderators", list_moderators)
  router.write("PUT /moderators/:name", appoint)
  router.write("DELETE /moderators/:name", dismiss)

  // These hash a password, so they get a longer time limit.
  router.with(members.slow, group => {
    group.write("POST /join", join)
    group.write("POST /login", log_in)
  })
}

// server/members limits the rate of these two itself.
fn join(_: Anyone<NoLimit>, request: Request) -> Response {
  members.sign_up_by_name(request, database)
}

fn log_in(_: Anyone<NoLimit>, request: Request) -> Response {
  members.log_in_by_name(request, database)
}

fn log_out(caller: SignedIn<Text>, request: Request) -> Response {
  members.log_out(request, caller, database)
}

fn check_admin(caller: Staff<Text>) {
  if caller.role < admin_role { fail error.forbidden(code: "admins_only") }
}

data Moderators is Json { moderators: List<Text> }

fn list_moderators(caller: Staff<Text>, request: Request) -> Moderators {
  check_admin(caller)
  saved_state.read(request, database.members(), all => {
    Moderators { moderators: members_with_role(all, moderator_role).map(it => it.name).sorted() }
  })
}

fn appoint(caller: Staff<Text>, request: Request, name: Str) -> Response {
  set_role(caller, request, name, moderator_role)
}

fn dismiss(caller: Staff<Text>, request: Request, name: Str) -> Response {
  set_role(caller, request, name, employer_role)
}

fn set_role(caller: Staff<Text>, request: Request, name: Str, role: Int) -> Response {
  check_admin(caller)
  database.write(request, caller, (_, tx) => {
    member = error.found(tx.members.any_by_name(name))
    members.set_role(edit tx, member.id, role, members.as_staff(caller), database)
    http.empty(204)
  })
}

// This goes a page at a time, since strangers may have made any number of accounts.
pub fn members_with_role(all: Members, role: Int) -> List<Member> {
  var found = List<Member>(), cursor = ""
  loop {
    page = all.list(after: cursor, limit: 1000)
    found += page.items.filter(member => member.role == role)
    cursor = page.next else return found
  }
}
