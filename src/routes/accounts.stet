// Signing up, logging in and out, changing a password and closing an account. Whoever signs up is
// an owner.
import error
import json { Json }
import settings
import zone { Zone }
import server/account
import server/http { Anyone, NoLimit, Request, Response, SignedIn }
import server/members
import server/verbs { Verbs }
import ../state { database, Manager, owner_role, Staff }
import ./groomers
import ./limits { replanning }
import ./paging { PageWanted }

pub fn add_routes(edit router: http.Router<Text>) {
  router.read("GET /members", list)
  router.with(replanning, group => group.write("POST /members/:id/close", close))
  router.write("POST /logout", log_out)

  // These hash a password, so they get a longer time limit.
  router.with(members.slow, group => {
    group.write("POST /join", join)
    group.write("POST /login", log_in)
    group.write("POST /password", replace_password)
  })
}

// server/members limits the rate of these two itself.
fn join(_: Anyone<NoLimit>, request: Request) -> Response {
  members.sign_up_by_name(request, database)
}

fn log_in(_: Anyone<NoLimit>, request: Request) -> Response {
  members.log_in_by_name(request, database)
}

fn log_out(caller: SignedIn<Text>, request: Request) -> Response {
  members.log_out(request, caller, database)
}

// This ends all of the caller's sessions, so the reply has a new token, as a login's does.
fn replace_password(caller: SignedIn<Text>, request: Request) -> Response {
  (current, chosen) = (account.password_in(request), account.password_in(request, "new_password"))
  members.new_password(
    request,
    caller,
    current,
    chosen,
    database,
    (_, member) => member.to_response(),
  )
}

data MemberView is Json { id: Text, name: Text, role: Int, closed: Bool }
data MemberPage { members: List<MemberView>, next: Text? }
MemberPage is Json { writes_null = true }

fn view_of(member: members.Member) -> MemberView {
  MemberView { id: member.id, name: member.name, role: member.role, closed: member.disabled }
}

fn list(_: Staff, wanted: PageWanted) -> MemberPage {
  page = database.members().list(wanted.from, wanted.limit)
  MemberPage { members: page.items.map(view_of), next: page.next }
}

fn close(manager: Manager, request: Request, id: Str) -> Response {
  salon_zone = settings.Given<Zone>.get()
  database.write(request, manager.caller, (state, tx) => {
    groomers.set_role(edit tx, id, owner_role)
    state.close_account(edit tx, id, salon_zone)
    http.json_of(200, view_of(error.found(tx.members.get(id))))
  })
}
