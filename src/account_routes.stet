// The routes for logging in, and for the staff's accounts. Nobody signs up by themselves.
import error
import json { Json }
import server/account
import server/http { Anyone, NoLimit, Request, Response, SignedIn, Staff }
import server/members { Member }
import server/verbs { Verbs }
import ./access { Role }
import ./state { database }

pub fn add_routes(edit router: http.Router<Text>) {
  router.write("POST /logout", log_out)
  router.read("GET /staff", list_staff)
  router.write("PUT /staff/:id", set_role)
  router.write("DELETE /staff/:id", remove_staff)

  // These hash a password, so they get a longer time limit.
  router.with(members.slow, group => {
    group.write("POST /login", log_in)
    group.write("PUT /password", change_password)
    group.write("POST /staff", add_staff)
  })
}

// Every admin is shown with the same role, whenever they were added.
fn member_reply(member: Member) -> Response {
  Member { ..member, role: min(member.role, access.admin_rank) }.to_response()
}

// server/members limits the rate of logins itself.
fn log_in(_: Anyone<NoLimit>, request: Request) -> Response {
  login = members.login_in(request, "name")
  members.log_in(request, login, database, (_, member) => member_reply(member))
}

fn log_out(caller: SignedIn<Text>, request: Request) -> Response {
  members.log_out(request, caller, database)
}

data NewPassword is Json { old_password: account.Password, password: account.Password }

fn change_password(caller: SignedIn<Text>, request: Request, sent: NewPassword) -> Response {
  members.new_password(
    request,
    caller,
    sent.old_password,
    sent.password,
    database,
    (_, member) => member_reply(member),
  )
}

data StaffView is Json { id: Text, name: Text, role: Text }
data StaffList is Json { staff: List<StaffView> }

fn list_staff(_: Staff<Text>, request: Request) -> StaffList {
  accounts = database.members().list().items
  database.read(request, state => StaffList {
    staff: accounts.filter_map(member => {
      // An account that was removed since it was listed has no role.
      role = if member.role >= access.admin_rank {
        "admin"
      } else {
        (try state.roles.get(member.id)).name
      }

      StaffView { id: member.id, name: member.name, role }
    }),
  })
}

data NewStaff is Json { name: Text, password: Text, role: Role }

fn add_staff(admin: Staff<Text>, request: Request, sent: NewStaff) -> Response {
  hash = members.hash_password(sent.password, database)
  database.write(request, admin, (state, tx) => {
    access.permit(state, tx, :manage_staff)
    member = members.add_account(edit tx, sent.name, hash, database).to_member()
    state.roles.insert(member.id, sent.role)
    http.json_of(201, StaffView { id: member.id, name: member.name, role: sent.role.name })
  })
}

data NewRole is Json { role: Role }

// An admin has no row in `roles`, and so can't be demoted.
fn set_role(admin: Staff<Text>, request: Request, id: Str, sent: NewRole) -> Response {
  database.write(request, admin, (state, tx) => {
    access.permit(state, tx, :manage_staff)
    _ = error.found(state.roles.get(id))
    state.roles.put(id, sent.role)
    http.empty(204)
  })
}

// `as_staff` gives 403 unless the caller outranks the member, so the latest admin always stays.
fn remove_staff(admin: Staff<Text>, request: Request, id: Str) -> Response {
  database.write(request, admin, (state, tx) => {
    access.permit(state, tx, :manage_staff)
    _ = error.found(tx.members.get(id))
    members.remove_account(edit tx, id, members.as_staff(admin), database)
    state.roles.remove(id)
    http.empty(204)
  })
}
