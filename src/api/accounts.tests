import server/scenarios { anonymous }
import /src/scenes { chemist, credentials, leader, logged_in, with_server }

with scenarios

test "only a leader adds people" {
  with_server(() => {
    ann = chemist("ann")
    expect anonymous().post("/people", credentials("bo")).status() == 401
    expect ann.post("/people", credentials("bo")).status() == 403
    expect ann.get("/people").int_at("people.size") == 2
  })
}

test "a dismissed chemist is shut out" {
  with_server(() => {
    lee = leader()
    id = lee.post("/people", credentials("ann")).text_at("id")
    ann = logged_in("ann")
    expect lee.delete("/people/{id}").status() == 204
    expect ann.get("/people").status() == 401
    expect anonymous().post("/login", credentials("ann")).status() == 403
  })
}

test "a chemist replaces the password that the leader gave them" {
  with_server(() => {
    change = `{"old_password":"ann password","new_password":"all her own"}`
    expect chemist("ann").put("/me/password", change).status() == 200
    expect anonymous().post("/login", credentials("ann")).status() == 401
    expect anonymous().post("/login", `{"name":"ann","password":"all her own"}`).status() == 200
  })
}
