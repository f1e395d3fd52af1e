// The accounts of drivers and managers. Nobody signs up by themselves.
import error
import json { Json }
import server/account { Password }
import server/http { Anyone, Created, NoLimit, Reply, Request, Response, SignedIn, Staff }
import server/members { Member }
import server/verbs { Verbs }
import ./roles { Role }
import ./state { database }

pub fn add_routes(edit router: http.Router<Text>) {
  router.write("POST /logout", log_out)
  router.read("GET /staff", list)
  router.write("DELETE /staff/:id", dismiss)

  // These hash a password, so they get a longer time limit.
  router.with(members.slow, group => {
    group.write("POST /login", log_in)
    group.write("POST /staff", hire)
    group.write("PUT /me/password", change_password)
  })
}

// server/members limits the rate of logins itself.
fn log_in(_: Anyone<NoLimit>, request: Request) -> Response {
  members.log_in_by_name(request, database)
}

fn log_out(caller: SignedIn<Text>, request: Request) -> Response {
  members.log_out(request, caller, database)
}

data Person is Json { id: Text, name: Text, role: Role, is_dismissed: Bool }
data People is Json { staff: List<Person> }

fn person_of(member: Member) -> Person {
  role = Role.of_rank(member.role)
  Person { id: member.id, name: member.name, role, is_dismissed: member.disabled }
}

fn list(_: Staff<Text>) -> People {
  People { staff: database.members().list().items.map(person_of) }
}

data NewPerson is Json { name: Text, password: Text, role: Role }

fn hire(caller: Staff<Text>, request: Request, new: NewPerson) -> Response {
  // Otherwise they could make an owner, or an account that they can't dismiss.
  if new.role.rank >= Role.of_rank(caller.role).rank {
    fail error.forbidden("You can only add someone in a lower role.", code: "outranked")
  }

  hash = members.hash_password(new.password, database)
  database.write(request, caller, (_, tx) => {
    added = members.add_account(edit tx, new.name, hash, database)
    members.set_role(edit tx, added.id, new.role.rank, members.as_staff(caller), database)
    Created(Person { id: added.id, name: added.name, role: new.role, is_dismissed: false })
      .respond()
  })
}

// The account is kept, since each bar's history names who recorded what.
fn dismiss(caller: Staff<Text>, request: Request, id: Str) -> Response {
  database.write(request, caller, (_, tx) => {
    members.disable(edit tx, id, members.as_staff(caller), database)
    http.empty(204)
  })
}

data PasswordChange is Json { password: Password, new_password: Password }

// This ends the caller's sessions, and responds with a new token.
fn change_password(caller: SignedIn<Text>, request: Request, change: PasswordChange) -> Response {
  members.new_password(request, caller, change.password, change.new_password, database, (_, _) => {
    http.json(200, `{}`)
  })
}
