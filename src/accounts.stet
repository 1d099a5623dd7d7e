// The observatory's staff. Nobody signs up by themselves: an admin adds and removes them.
import error
import json { Json }
import server/account
import server/http { Anyone, Created, NoLimit, Reply, Request, Response }
import server/members
import server/verbs { Verbs }
import ./access { Admin, Operator, Role }
import ./state { database }

pub fn add_routes(edit router: http.Router<Text>) {
  router.write("POST /logout", log_out)
  router.read("GET /members", list)
  router.write("DELETE /members/:id", remove)

  // Hashing a password needs a longer time limit.
  router.with(members.slow, group => {
    group.write("POST /login", log_in)
    group.write("POST /password", change_password)
    group.write("POST /members", add)
  })
}

// server/members limits guessing itself.
fn log_in(_: Anyone<NoLimit>, request: Request) -> Response {
  members.log_in_by_name(request, database)
}

fn log_out(caller: Operator, request: Request) -> Response {
  members.log_out(request, caller, database)
}

data MemberReply is Json { id: Text, name: Text, role: Role }

fn MemberReply.of(member: members.Member) -> MemberReply {
  MemberReply { id: member.id, name: member.name, role: Role.at_level(member.role) }
}

data NewPassword is Json { password: account.Password, new_password: account.Password }

fn change_password(caller: Operator, request: Request, change: NewPassword) -> Response {
  members.new_password(
    request,
    caller,
    change.password,
    change.new_password,
    database,
    (_, member) => { http.json_of(200, MemberReply.of(member)) },
  )
}

data MembersReply is Json { members: List<MemberReply> }

fn list(_: Admin) -> MembersReply {
  MembersReply { members: database.members().list().items.map(MemberReply.of) }
}

data NewMember is Json { name: Text, password: Text, role: Role }

fn add(admin: Admin, request: Request, new: NewMember) -> Response {
  password = members.hash_password(new.password, database)
  database.write(request, admin, (_, tx) => {
    member = members.add_account(edit tx, new.name, password, database)
    members.set_role(edit tx, member.id, new.role.level, members.as_staff(admin), database)
    Created(MemberReply { id: member.id, name: member.name, role: new.role }).respond()
  })
}

// What they logged belongs to the observatory, and stays.
fn remove(admin: Admin, request: Request, id: Str) -> Response {
  database.write(request, admin, (_, tx) => {
    // Changes take turns, and the store refuses one whose caller was removed while it waited. So
    // whoever gets here is still an admin, and is left, even if two remove each other at once.
    if id == tx.user_id { fail error.forbidden(code: "outranked") }

    // `as_staff` wouldn't cover another admin.
    members.remove_account(edit tx, id, members.allowed_by_app(), database)
    http.empty(204)
  })
}
