// Joining, logging in and appointing staff.
import error
import json { Json }
import server/http { Anyone, NoLimit, Request, Response, SignedIn, Staff }
import server/members
import server/verbs { Verbs }
import /src/access { Role }
import /src/land { Name }
import /src/state { database }

pub fn add_routes(edit router: http.Router<Text>) {
  router.write("POST /logout", log_out)
  router.write("PUT /members/:name/role", appoint)

  // These hash a password, so they get a longer time limit.
  router.with(members.slow, group => {
    group.write("POST /join", join)
    group.write("POST /login", log_in)
  })
}

// server/members limits the rate of these two itself.
fn join(_: Anyone<NoLimit>, request: Request) -> Response {
  if Name.of(members.login_in(request, "name").name) is none {
    fail error.bad_request("use 1 to 40 lower-case letters, digits and hyphens", code: "bad_name")
  }

  members.sign_up_by_name(request, database)
}

fn log_in(_: Anyone<NoLimit>, request: Request) -> Response {
  members.log_in_by_name(request, database)
}

fn log_out(caller: SignedIn<Text>, request: Request) -> Response {
  members.log_out(request, caller, database)
}

data RoleForm is Json { role: Role }

// Only an admin is `Staff` to the library.
fn appoint(admin: Staff<Text>, request: Request, name: Str, form: RoleForm) -> Response {
  database.write(request, admin, (_, tx) => {
    member = error.found(tx.members.by_name(name))
    permission = access.permission_to_appoint(admin, member.id)
    members.set_role(edit tx, member.id, form.role.rank, permission, database)
    tx.withhold_stored_responses(member.id)
    http.empty(204)
  })
}
