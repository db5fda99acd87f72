import server/scenarios { TestClient, anonymous, as_user, checkpoint, start }
import /src/scenes {
  chemist, claim_run, credentials, enter_dye_route, id_of, leader, logged_in, race, refusal,
  report_run, restart_with_leader, set_password, stocked_lab, with_server,
}

with scenarios

test "only a leader adds people" {
  with_server(() => {
    ann = chemist("ann")
    expect anonymous().post("/people", credentials("bo")).status() == 401
    expect ann.post("/people", credentials("bo")).status() == 403
    expect ann.get("/people").int_at("people.size") == 2
  })
}

test "people's names ignore case" {
  with_server(() => {
    (lee, _) = (leader(), chemist("ann"))
    expect lee.post("/people", credentials("Ann")).status() == 409
    expect anonymous().post("/login", `{"name":"LEE","password":"lee password"}`).status() == 200
  })
}

test "logging out ends just that session" {
  with_server(() => {
    (first, second) = (chemist("ann"), logged_in("ann"))
    expect first.post("/logout", "").status() == 204
    expect first.get("/board").status() == 401 and second.get("/board").status() == 200
  })
}

test "a dismissed chemist is shut out" {
  with_server(() => {
    lee = leader()
    id = lee.post("/people", credentials("ann")).text_at("id")
    ann = logged_in("ann")
    expect lee.delete("/people/{id}").status() == 204
    expect ann.get("/people").status() == 401
    expect anonymous().post("/login", credentials("ann")).status() == 403
  })
}

test "a chemist replaces the password that the leader gave them" {
  with_server(() => {
    change = `{"old_password":"ann password","new_password":"all her own"}`
    expect chemist("ann").put("/me/password", change).status() == 200
    expect anonymous().post("/login", credentials("ann")).status() == 401
    expect anonymous().post("/login", `{"name":"ann","password":"all her own"}`).status() == 200
  })
}

test "a new leader dismisses an earlier one for good, and not the other way round" {
  with_server(() => {
    lee = leader()
    restart_with_leader("kim")
    kim = logged_in("kim")
    (lee_id, kim_id) = (id_of(kim, "lee"), id_of(kim, "kim"))
    expect lee.delete("/people/{kim_id}").status() == 403
    expect kim.delete("/people/{kim_id}").status() == 403
    expect kim.delete("/people/{lee_id}").status() == 204
    expect lee.get("/people").status() == 401

    restart_with_leader("lee")
    expect anonymous().post("/login", credentials("lee")).status() == 403
    enter_dye_route(kim)
    people = kim.get("/people")
    expect people.int_at("people.size") == 2
    for at in 0..2 { expect people.json_at("people.{at}.is_leader") == "true" }
  })
}

// Starts the server again with this name in the settings, and a password that nobody has.
fn start_warns(name: Str) -> Bool {
  since = checkpoint()
  start(["LEADER_NAME={name}", "LEADER_PASSWORD=another long password"])
  since.was_logged("WARNING: no working admin has the admin's name")
}

test "a start warns only if the name isn't a working leader's, and changes no password or rank" {
  with_server(() => {
    _ = chemist("ann")
    for name in ["lee", "LEE", " lee "] { expect not start_warns(name) }
    expect anonymous().post("/login", `{"name":"lee","password":"another long password"}`).status()
      == 401

    since = checkpoint()
    restart_with_leader("kim")
    expect not since.was_logged("no working admin")
    expect not start_warns("kim") and not start_warns("lee")
    (lee, kim) = (leader(), logged_in("kim"))
    expect lee.delete("/people/{id_of(kim, "kim")}").status() == 403
    expect kim.delete("/people/{id_of(kim, "lee")}").status() == 204

    expect start_warns("lee") and start_warns("ann")
    expect logged_in("ann").post("/people", credentials("bo")).status() == 403
    expect kim.get("/people").int_at("people.size") == 3
  })
}

test "a leader sets a chemist's forgotten password, and she keeps her id and her runs" {
  with_server(() => {
    (lee, ann, bob) = (stocked_lab(), chemist("ann"), chemist("bob"))
    (id, elsewhere, run) = (id_of(lee, "ann"), logged_in("ann"), claim_run(ann, "base", 1_000))
    expect set_password(bob, id, "another long password").status() == 403
    expect refusal(set_password(lee, id, "x")) == "400 bad_password"
    expect ann.get("/people").status() == 200

    expect set_password(lee, id, "another long password").status() == 204
    expect ann.get("/people").status() == 401 and elsewhere.get("/people").status() == 401
    expect anonymous().post("/login", credentials("ann")).status() == 401

    login = anonymous().post("/login", `{"name":"ann","password":"another long password"}`)
    expect login.text_at("id") == id
    expect report_run(as_user("ann").with_login(login), run, 400).status() == 200
  })
}

test "someone who's dismissed stays dismissed when their password is set" {
  with_server(() => {
    (lee, _) = (leader(), chemist("ann"))
    id = id_of(lee, "ann")
    expect lee.delete("/people/{id}").status() == 204
    expect set_password(lee, id, "ann password").status() == 204
    expect refusal(anonymous().post("/login", credentials("ann"))) == "403 shut_out"
  })
}

test "a password for someone unknown or out of reach is refused as such, even if it's a bad one" {
  password = each("x", "another long password")
  with_server(() => {
    lee = leader()
    expect refusal(set_password(lee, "nobody", password)) == "404 not_found"
    expect set_password(lee, id_of(lee, "lee"), password).status() == 403
  })
}

type Who = lee | kim | max | ann
type Event = start_with(Who) | add(Who, Who) | dismiss(Who, Who) | reset(Who, Who)
type Events = List<Event> where it.size <= 16

// People are listed in the order that they came.
data Person { who: Who, id: Text, client: TestClient, is_leader: Bool, is_dismissed: Bool = false }

fn arrival(who: Who, is_leader: Bool) -> Person {
  client = logged_in(who.name)
  Person { who, id: id_of(client, who.name), client, is_leader }
}

fn status_for(people: [Person], actor: Size, target: Size) -> Int {
  if people[actor].is_dismissed { return 401 }
  if people[actor].is_leader and (target < actor or not people[target].is_leader) {
    204
  } else {
    403
  }
}

fn play(edit people: List<Person>, event: Event) {
  match event {
    :start_with(who) => {
      since = checkpoint()
      restart_with_leader(who.name)
      if people.all(person => person.who != who) { people.push(arrival(who, true)) }

      // A start warns just when its name gives the lab no working leader.
      leads =
        people.any(person => person.who == who and person.is_leader and not person.is_dismissed)
      expect since.was_logged("WARNING") == not leads
    }
    :add(by, who) => {
      actor = people.first_where(person => person.who == by) else return
      if actor.client.post("/people", credentials(who.name)).status() == 201 {
        people.push(arrival(who, false))
      }
    }
    :dismiss(by, who) | :reset(by, who) => {
      actor = people.find_where(person => person.who == by) else return
      target = people.find_where(person => person.who == who) else return
      (client, id, status) =
        (people[actor].client, people[target].id, status_for(people, actor, target))
      reply = if event is :dismiss(_, _) {
        client.delete("/people/{id}")
      } else {
        set_password(client, id, "{who.name} password")
      }

      expect reply.status() == status
      if status != 204 { return }

      expect people[target].client.get("/people").status() == 401
      if event is :dismiss(_, _) { people[target].is_dismissed = true }
      if not people[target].is_dismissed { people[target].client = logged_in(who.name) }
    }
  }
}

test "a leader manages just the chemists and the earlier leaders, whoever comes and goes" (
  events: Events,
) {
  set_time_limit(5m)
  with_server(() => {
    var people: List<Person> = [arrival(:lee, true)]
    for event in events {
      play(edit people, event)
      for person in people {
        expect person.client.get("/people").status() == if person.is_dismissed { 401 } else { 200 }
      }
    }

    for person in people {
      expect anonymous().post("/login", credentials(person.who.name)).status()
        == if person.is_dismissed { 403 } else { 200 }
    }
  })
}

test "a password that's set after many wrong guesses works at once" {
  with_server(() => {
    (lee, _) = (leader(), chemist("ann"))
    for _ in 0..12 {
      _ = anonymous().post("/login", `{"name":"ann","password":"a wrong guess"}`)
    }

    expect set_password(lee, id_of(lee, "ann"), "ann password").status() == 204
    expect anonymous().post("/login", credentials("ann")).status() == 200
  })
}

test "when a dismissal races with a new password, the person ends up shut out" {
  with_server(() => {
    (lee, _) = (leader(), chemist("ann"))
    id = id_of(lee, "ann")
    statuses = race(() => lee.delete("/people/{id}"), () => set_password(lee, id, "ann password"))
    expect statuses == (204, 204)
    expect refusal(anonymous().post("/login", credentials("ann"))) == "403 shut_out"
  })
}
