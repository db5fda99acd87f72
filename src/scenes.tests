// Helpers for the tests that run the real server on a simulated network, disk and clock.
import json
import tasks
import server/scenarios { Reply, TestClient, anonymous, as_user, start }
import ./amounts { Mg }
import ./board { Board }
import ./main as server

pub fn with_server(scene: fn()) {
  scenarios.run(server.main, settings: ["LEADER_NAME=lee", "LEADER_PASSWORD=lee password"], scene)
}

pub fn credentials(name: Str) -> Text {
  json.object().put("name", name).put("password", "{name} password").finish()
}

pub fn logged_in(name: Str) -> TestClient {
  as_user(name).with_login(anonymous().post("/login", credentials(name)))
}

pub fn leader() -> TestClient { logged_in("lee") }

// Starts the server again on the same data, with this leader in the settings.
pub fn restart_with_leader(name: Str) {
  start(["LEADER_NAME={name}", "LEADER_PASSWORD={name} password"])
}

pub fn id_of(client: TestClient, name: Str) -> Text {
  people = client.get("/people")
  for at in 0..people.int_at("people.size") {
    if people.text_at("people.{at}.name") == name { return people.text_at("people.{at}.id") }
  }

  panic("nobody has that name")
}

pub fn set_password(client: TestClient, id: Str, password: Str) -> Reply {
  client.put("/people/{id}/password", json.object().put("password", password).finish())
}

pub fn chemist(name: Str) -> TestClient {
  expect leader().post("/people", credentials(name)).status() == 201
  logged_in(name)
}

// The status and the error's code, as in "409 taken".
pub fn refusal(reply: Reply) -> Text { "{reply.status()} {reply.text_at("error")}" }

pub fn add_material(client: TestClient, name: Str) -> Reply {
  client.post("/materials", json.object().put("name", name).finish())
}

pub fn add_stock(client: TestClient, material: Str, mg: Int) -> Reply {
  client.post("/materials/{material}/ledger", json.object().put("change_mg", mg).finish())
}

// A step as POST /routes takes it.
pub fn step_json(makes: Str, inputs: [(Str, Int)], percent: Int) -> Text {
  parts = inputs.map(((name, n)) => "{json.quote(name)}:{n}").join(",")
  "\{\"makes\":{json.quote(makes)},\"inputs\":\{{parts}},\"expected_yield_percent\":{percent}}"
}

pub fn enter_steps(client: TestClient, steps: [Text]) -> Reply {
  client.post("/routes", "\{\"steps\":[{steps.join(",")}]}")
}

// Ore gives 50% of its mass as base. Three parts of base and one of salt give 80% as dye.
pub fn enter_dye_route(lee: TestClient) {
  steps = [step_json("dye", [("base", 3), ("salt", 1)], 80), step_json("base", [("ore", 1)], 50)]
  expect enter_steps(lee, steps).status() == 201
}

// Enters the dye route, delivers 10 g of ore and 1 g of salt, and returns the leader.
pub fn stocked_lab() -> TestClient {
  lee = leader()
  enter_dye_route(lee)
  expect add_stock(lee, "ore", 10_000).status() == 201
  expect add_stock(lee, "salt", 1_000).status() == 201
  lee
}

// Enters a step that makes base from ore at this yield, delivers 100 g of ore, and returns the
// leader.
pub fn base_lab(percent: Int) -> TestClient {
  lee = leader()
  enter_base_step(lee, percent)
  expect add_stock(lee, "ore", 100_000).status() == 201
  lee
}

// Base and dye both take gold. There's 9,500 mg of it, and dye's next trial needs 4,510 mg free.
pub fn lab_short_of_gold() -> TestClient {
  lee = leader()
  _ = enter_steps(lee, [
    step_json("base", [("gold", 1)], 50),
    step_json("dye", [("base", 1), ("gold", 1)], 80),
  ])

  _ = add_stock(lee, "gold", 11_000)
  run_step(lee, "base", 1_000, 500)
  set_share(lee, "gold", 10)
  run_step(lee, "dye", 1_000, 0)
  set_goal(lee, "dye", 2_400)
  lee
}

pub fn enter_base_step(lee: TestClient, percent: Int) {
  expect enter_steps(lee, [step_json("base", [("ore", 1)], percent)]).status() == 201
}

pub fn claim_run(client: TestClient, makes: Str, scale: Int) -> Reply {
  client.post("/runs", json.object().put("makes", makes).put("scale_mg", scale).finish())
}

// What's on hand, and how much of that is reserved.
pub fn holding(client: TestClient, material: Str) -> (Int, Int) {
  reply = client.get("/materials/{material}")
  (reply.int_at("on_hand_mg"), reply.int_at("reserved_mg"))
}

// A field of the step that makes base, as JSON.
pub fn base_step(client: TestClient, field: Str) -> Text {
  client.get("/routes/base").json_at("steps.0.{field}")
}

// `run` is the reply to its claim.
pub fn report_run(client: TestClient, run: Reply, mg: Int) -> Reply {
  client.post("/runs/{run.text_at("id")}/report", json.object().put("obtained_mg", mg).finish())
}

pub fn correct_run(client: TestClient, run: Reply, mg: Int) -> Reply {
  client.post("/runs/{run.text_at("id")}/correct", json.object().put("obtained_mg", mg).finish())
}

pub fn release_run(client: TestClient, run: Reply) -> Reply {
  client.post("/runs/{run.text_at("id")}/release", "")
}

// Claims a step, and reports it.
pub fn run_step(client: TestClient, makes: Str, scale: Int, obtained: Int) -> ignorable Reply {
  run = report_run(client, claim_run(client, makes, scale), obtained)
  expect run.status() == 200
  run
}

pub fn set_share(client: TestClient, material: Str, percent: Int) {
  share = json.object().put("percent", percent).finish()
  expect client.put("/materials/{material}/trial-share", share).status() == 200
}

pub fn set_goal(client: TestClient, product: Str, mg: Int) {
  expect client.put("/goals/{product}", json.object().put("wanted_mg", mg).finish()).status() == 204
}

// `percent` is sent as it's written, so it needn't be a number.
pub fn send_margin(client: TestClient, product: Str, mg: Int, percent: Str) -> Reply {
  client.put("/goals/{product}", "\{\"wanted_mg\":{mg},\"margin_percent\":{percent}}")
}

pub fn set_margin(client: TestClient, product: Str, mg: Int, percent: Int) {
  expect send_margin(client, product, mg, "{percent}").status() == 204
}

pub fn board_for(client: TestClient) -> Board { json.decode<Board>(client.get("/board").body) }

pub fn on_course_for(client: TestClient) -> List<Int> {
  board_for(client).goals.map(goal => goal.on_course_mg)
}

// Each job's product, status, claimable scale and whole scale.
pub fn jobs_for(client: TestClient) -> List<Text> {
  board_for(client).jobs
    .map(job => "{job.makes} {job.status.name} {job.claimable_mg}/{job.scale_mg}")
}

pub fn covered_for(client: TestClient) -> List<Mg> {
  board_for(client).jobs.map(job => job.covered_mg)
}

pub fn to_buy_for(client: TestClient) -> Text { client.get("/board").json_at("to_buy") }

// What would be on course after this claim, which is then released.
pub fn on_course_after(client: TestClient, makes: Str, scale: Int) -> List<Int> {
  run = claim_run(client, makes, scale)
  amounts = on_course_for(client)
  expect run.status() == 201 and release_run(client, run).status() == 200
  amounts
}

// Sends two requests at once, in each order that they could overlap, and returns their statuses.
pub fn race(first: concurrent fn() -> Reply, second: concurrent fn() -> Reply) -> (Int, Int) {
  simulate(only: [], () => tasks.all(() => first().status(), () => second().status()))
}
