// Accounts and signing in. Nobody signs up by themselves: the office adds each person.
import json { Json }
import server/account { Password }
import server/db { Tx }
import server/http { Anyone, NoLimit, Request, Response, SignedIn, Staff }
import server/members
import server/members_sql
import server/verbs { Verbs }
import ./access { Role }
import ./database { accounts }
import ./head_admin

pub fn add_routes(edit router: http.Router<Text>) {
  router.with(members.slow, group => {
    group.write("POST /api/login", log_in)
    group.write("POST /api/password", change_password)
    group.write("POST /api/people", add_person)
    group.write("PUT /api/people/:id/password", reset_password)
  })

  router.write("POST /api/logout", log_out)
  router.read("GET /api/people", list_people)
  router.change("PUT /api/people/:id/disabled", set_disabled)
}

data Person is Json { id: Text, name: Text, role: Role, disabled: Bool }

fn role_of(rank: Int) -> Role {
  Role.all.get(rank) else panic("every rank is given from a Role")
}

fn person(member: members.Member) -> Person {
  Person { id: member.id, name: member.name, role: role_of(member.role), disabled: member.disabled }
}

data Credentials is Json { name: Text, password: Password }

fn log_in(_: Anyone<NoLimit>, request: Request, sent: Credentials) -> Response {
  members.log_in(request, members.Login(sent.name, sent.password), accounts, (_, member) => {
    http.json(200, json.encode(person(member)))
  })
}

fn log_out(caller: SignedIn<Text>, request: Request) -> Response {
  members.log_out(request, caller, accounts)
}

data PasswordChange is Json { old_password: Password, password: Password }

fn change_password(caller: SignedIn<Text>, request: Request, sent: PasswordChange) -> Response {
  members.new_password(request, caller, sent.old_password, sent.password, accounts, (_, _) => {
    http.empty(204)
  })
}

// ## For the office
// The library lets staff give a role up to their own, and change only those of a lower rank. The
// head admin may change other admins too.

data People is Json { items: List<Person> }

fn list_people(_: Staff<Text>) -> People { People { items: members_sql.list().items.map(person) } }

data NewPerson is Json { name: Text, password: Text, role: Role }

fn add_person(staff: Staff<Text>, new: NewPerson) -> Response {
  hash = members.hash_password(new.password, accounts)
  db.transaction(tx => {
    member = members.add_account(edit tx, new.name, hash, accounts)
    members.set_role(edit tx, member.id, Int(new.role), members.as_staff(staff), accounts)
    added = Person { id: member.id, name: member.name, role: new.role, disabled: false }
    http.json(201, json.encode(added))
  })
}

data NewPassword is Json { password: Text }

fn reset_password(staff: Staff<Text>, id: Str, new: NewPassword) -> Response {
  hash = members.hash_password(new.password, accounts)
  db.transaction(tx => {
    members.set_password(edit tx, id, hash, head_admin.permission(staff, id), accounts)
    http.empty(204)
  })
}

data Disabled is Json { disabled: Bool }

// Someone who leaves is disabled and not removed, so that their quotes keep their name.
fn set_disabled(staff: Staff<Text>, edit tx: Tx, id: Str, sent: Disabled) {
  permission = head_admin.permission(staff, id)
  if sent.disabled {
    members.disable(edit tx, id, permission, accounts)
  } else {
    members.enable(edit tx, id, permission, accounts)
  }
}
