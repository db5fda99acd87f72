// The lab's people. Nobody signs up: a leader comes from the settings, and adds the chemists.
import error
import json { Json }
import server/account { Password }
import server/http { Anyone, NoLimit, Request, Response, SignedIn, Staff }
import server/members { Member }
import server/verbs { Verbs }
import /src/state { database, leader_role }

// The role that the leader whom the settings name should have. A new one's is above everyone
// else's, since a leader may dismiss, or set a password for, just those with a lower one. Someone
// who's here already isn't changed, but the start warns if they lack this role or are dismissed.
pub fn role_for_leader(name: Str) -> Int {
  if database.members().by_name(name) is some(member) { return max(member.role, leader_role) }

  highest = database.members().list().items.map(member => member.role).max() else return leader_role
  highest + 1
}

pub fn add_routes(edit router: http.Router<Text>) {
  router.write("POST /logout", log_out)
  router.read("GET /people", list)
  router.write("DELETE /people/:id", dismiss)

  // These hash a password, so they get a longer time limit.
  router.with(members.slow, group => {
    group.write("POST /login", log_in)
    group.write("POST /people", add_chemist)
    group.write("PUT /people/:id/password", reset_password)
    group.write("PUT /me/password", change_password)
  })
}

// server/members limits the rate of guesses itself.
fn log_in(_: Anyone<NoLimit>, request: Request) -> Response {
  members.log_in_by_name(request, database)
}

fn log_out(caller: SignedIn<Text>, request: Request) -> Response {
  members.log_out(request, caller, database)
}

data PersonView is Json { id: Text, name: Text, is_leader: Bool, is_dismissed: Bool }
data People is Json { people: List<PersonView> }

fn view(member: Member) -> PersonView {
  PersonView {
    id: member.id,
    name: member.name,
    is_leader: member.role >= leader_role,
    is_dismissed: member.disabled,
  }
}

fn list(_: SignedIn<Text>) -> People {
  People { people: database.members().list().items.map(view) }
}

data NewChemist is Json { name: Text, password: Text }

fn add_chemist(leader: Staff<Text>, request: Request, new: NewChemist) -> Response {
  password = members.hash_password(new.password, database)
  database.write(request, leader, (_, tx) => {
    http.json_of(201, view(members.add_account(edit tx, new.name, password, database).to_member()))
  })
}

// The account is shut and not removed, since the ledger refers to it.
fn dismiss(leader: Staff<Text>, request: Request, id: Str) -> Response {
  database.write(request, leader, (_, tx) => {
    _ = error.found(tx.members.get(id))
    members.disable(edit tx, id, members.as_staff(leader), database)
    http.empty(204)
  })
}

data NewPassword is Json { password: Text }

fn reset_password(
  leader: Staff<Text>,
  request: Request,
  id: Str,
  sent: http.Later<NewPassword>,
) -> Response {
  // `as_staff` would refuse this too, but only after a bad password had been given its 400.
  if error.found(database.members().get(id)).role >= leader.role {
    fail error.forbidden("that's only for a chemist or an earlier leader", code: "outranked")
  }

  password = members.hash_password(sent.read().password, database)
  database.write(request, leader, (_, tx) => {
    members.set_password(edit tx, id, password, members.as_staff(leader), database)
    http.empty(204)
  })
}

data PasswordChange is Json { old_password: Password, new_password: Password }

fn change_password(caller: SignedIn<Text>, request: Request, change: PasswordChange) -> Response {
  members.new_password(
    request,
    caller,
    change.old_password,
    change.new_password,
    database,
    (_, member) => member.to_response(),
  )
}
