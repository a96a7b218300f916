// Signing up, and logging in and out. Whoever signs up is an owner.
import json { Json }
import server/http { Anyone, NoLimit, Request, Response, SignedIn }
import server/members
import server/verbs { Verbs }
import ../state { database, Staff }
import ./paging { PageWanted }

pub fn add_routes(edit router: http.Router<Text>) {
  router.read("GET /members", list)
  router.write("POST /logout", log_out)

  // These hash a password, so they get a longer time limit.
  router.with(members.slow, group => {
    group.write("POST /join", join)
    group.write("POST /login", log_in)
  })
}

// server/members limits the rate of these two itself.
fn join(_: Anyone<NoLimit>, request: Request) -> Response {
  members.sign_up_by_name(request, database)
}

fn log_in(_: Anyone<NoLimit>, request: Request) -> Response {
  members.log_in_by_name(request, database)
}

fn log_out(caller: SignedIn<Text>, request: Request) -> Response {
  members.log_out(request, caller, database)
}

data MemberView is Json { id: Text, name: Text, role: Int }
data MemberPage { members: List<MemberView>, next: Text? }
MemberPage is Json { writes_null = true }

fn list(_: Staff, wanted: PageWanted) -> MemberPage {
  page = database.members().list(wanted.from, wanted.limit)
  MemberPage {
    members: page.items.map(member => MemberView {
      id: member.id,
      name: member.name,
      role: member.role,
    }),
    next: page.next,
  }
}
