// People's accounts. Nobody joins by themselves: the first admin comes from the settings, and
// admins add the others.
import error
import json { Json }
import server/account { Password }
import server/http { Anyone, Created, NoLimit, Reply, Request, Response, SignedIn }
import server/members { Member }
import server/verbs { Verbs }
import ./roles { Admin, Role }
import ./state { database }

pub fn add_routes(edit router: http.Router<Text>) {
  router.write("POST /logout", log_out)
  router.read("GET /accounts", list)
  router.write("DELETE /accounts/:id", disable)

  // These hash a password, so they get a longer time limit.
  router.with(members.slow, group => {
    group.write("POST /login", log_in)
    group.write("POST /password", change_password)
    group.write("POST /accounts", create)
  })
}

// server/members limits the guesses itself.
fn log_in(_: Anyone<NoLimit>, request: Request) -> Response {
  members.log_in_by_name(request, database)
}

fn log_out(caller: SignedIn<Text>, request: Request) -> Response {
  members.log_out(request, caller, database)
}

data PasswordChange is Json { password: Password, new_password: Password }

fn change_password(caller: SignedIn<Text>, request: Request, change: PasswordChange) -> Response {
  members.new_password(
    request,
    caller,
    change.password,
    change.new_password,
    database,
    (_, member) => member.to_response(),
  )
}

data AccountView is Json { id: Text, name: Text, role: Role, disabled: Bool }
data AccountList is Json { accounts: List<AccountView> }

fn view(member: Member) -> AccountView {
  role = Role.all.first_where(role => role.level == member.role) else panic("an unknown role")
  AccountView { id: member.id, name: member.name, role, disabled: member.disabled }
}

fn list(_: Admin) -> AccountList {
  AccountList { accounts: database.members().list().items.map(view) }
}

data NewAccount is Json { name: Text, password: Text, role: Role }

fn create(caller: Admin, request: Request, new: NewAccount) -> Response {
  password = members.hash_password(new.password, database)
  database.write(request, caller, (_, tx) => {
    member = members.add_account(edit tx, new.name, password, database)
    members.set_role(edit tx, member.id, new.role.level, members.as_staff(caller), database)
    Created(AccountView { id: member.id, name: member.name, role: new.role, disabled: false })
      .respond()
  })
}

// An admin may disable another, who may have left. They can't disable themselves, so one is always
// left.
fn disable(caller: Admin, request: Request, id: Str) -> Response {
  database.write(request, caller, (_, tx) => {
    if id == tx.user_id {
      fail error.conflict("You can't disable yourself.", code: "own_account")
    }

    members.disable(edit tx, id, members.allowed_by_app(), database)
    http.empty(204)
  })
}
