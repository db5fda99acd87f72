// Helpers for the tests that run the real server on a simulated network, disk and clock.
import json
import server/scenarios { Reply, TestClient, anonymous, as_user }
import ./main as server

pub fn with_server(scene: fn()) {
  scenarios.run(server.main, settings: ["LEADER_NAME=lee", "LEADER_PASSWORD=lee password"], scene)
}

pub fn credentials(name: Str) -> Text {
  json.object().put("name", name).put("password", "{name} password").finish()
}

pub fn logged_in(name: Str) -> TestClient {
  as_user(name).with_login(anonymous().post("/login", credentials(name)))
}

pub fn leader() -> TestClient { logged_in("lee") }

pub fn chemist(name: Str) -> TestClient {
  expect leader().post("/people", credentials(name)).status() == 201
  logged_in(name)
}

// The status and the error's code, as in "409 taken".
pub fn refusal(reply: Reply) -> Text { "{reply.status()} {reply.text_at("error")}" }

pub fn add_stock(client: TestClient, material: Str, mg: Int) -> Reply {
  client.post("/materials/{material}/ledger", json.object().put("change_mg", mg).finish())
}
