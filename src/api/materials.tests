import server/scenarios { anonymous, kill, start }
import /src/scenes { leader, refusal, with_server }

with scenarios

test "a material starts with no stock, and its name stays taken after a crash" {
  with_server(() => {
    lee = leader()
    expect anonymous().post("/materials", `{"name":"salt"}`).status() == 401
    expect lee.post("/materials", `{"name":"a/b"}`).status() == 400
    expect lee.post("/materials", `{"name":"salt"}`).int_at("on_hand_mg") == 0

    kill()
    start([])
    expect refusal(lee.post("/materials", `{"name":"salt"}`)) == "409 taken"
  })
}
