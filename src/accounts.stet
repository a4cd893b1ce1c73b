// The newsroom's members. Nobody joins by themselves, since every member sees unpublished stories.
import error
import json { Json }
import server/account
import server/http { Anyone, Created, NoLimit, Reply, Request, Response }
import server/members
import server/saved_state { Tx }
import server/verbs { Verbs }
import ./roles { Admin, AnyMember, Role }
import ./state { database }

pub fn add_routes(edit router: http.Router<Text>) {
  router.write("POST /logout", log_out)
  router.read("GET /members", list)
  router.write("PUT /members/:id/role", set_role)
  router.write("DELETE /members/:id", remove)

  // These hash a password, so they get a longer time limit.
  router.with(members.slow, group => {
    group.write("POST /login", log_in)
    group.write("PUT /me/password", change_password)
    group.write("POST /members", add)
  })
}

// server/members limits the rate of logins itself.
fn log_in(_: Anyone<NoLimit>, request: Request) -> Response {
  members.log_in_by_name(request, database)
}

fn log_out(caller: AnyMember, request: Request) -> Response {
  members.log_out(request, caller, database)
}

data MemberReply is Json { id: Text, name: Text, role: Role }

fn member_reply(member: members.Member) -> MemberReply {
  MemberReply { id: member.id, name: member.name, role: Role.of_rank(member.role) }
}

data PasswordChange is Json { old_password: account.Password, new_password: account.Password }

fn change_password(caller: AnyMember, request: Request, change: PasswordChange) -> Response {
  members.new_password(
    request,
    caller,
    change.old_password,
    change.new_password,
    database,
    (_, member) => { http.json_of(200, member_reply(member)) },
  )
}

data MembersReply is Json { members: List<MemberReply> }

fn list(_: Admin) -> MembersReply {
  MembersReply { members: database.members().list().items.map(member_reply) }
}

data NewMember is Json { name: Text, password: Text, role: Role }

fn add(admin: Admin, request: Request, new: NewMember) -> Response {
  password = members.hash_password(new.password, database)
  database.write(request, admin, (_, tx) => {
    member = members.add_account(edit tx, new.name, password, database)
    members.set_role(edit tx, member.id, new.role.rank, members.as_staff(admin), database)
    Created(MemberReply { id: member.id, name: member.name, role: new.role }).respond()
  })
}

// `members.as_staff` doesn't cover other admins, so one who had left could never be shut out.
// Nobody acts on themselves, and the store refuses a write whose caller has just lost their role,
// so there's always an admin left.
fn permission_over(_: Admin, tx: Tx, id: Str) -> members.Permission {
  if id == tx.user_id {
    fail error.forbidden("only another admin can remove you or change your role", code: "outranked")
  }

  members.allowed_by_app()
}

data RoleChange is Json { role: Role }

fn set_role(admin: Admin, request: Request, id: Str, change: RoleChange) -> Response {
  database.write(request, admin, (_, tx) => {
    members.set_role(edit tx, id, change.role.rank, permission_over(admin, tx, id), database)
    http.empty(204)
  })
}

fn remove(admin: Admin, request: Request, id: Str) -> Response {
  database.write(request, admin, (_, tx) => {
    members.remove_account(edit tx, id, permission_over(admin, tx, id), database)
    http.empty(204)
  })
}
