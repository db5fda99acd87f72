// Checks the built server with real sockets and files, on the largest lab that it allows.
import exec
import json { Json }
import settings
import web

data Login is Json { name: Text, password: Text }
data Session is Json { token: Text }
data Step { makes: Text, inputs: Map<Text, Int>, expected_yield_percent: F64 }
data Route is Json { steps: List<Step> }
data Run is Json { id: Text }
data Job { makes: Text, least_scale_mg: Int, scale_mg: Int, full_scale_mg: Int }
data Board is Json { jobs: List<Job> }

const leader_name: Literal = "lee"
const leader_password: Literal = "a long password"

// Starts the server, and waits until it says that it's ready.
fn start() -> exec.Child {
  program = settings.program("PROGRAM") else panic("PROGRAM isn't set")
  options = exec.Start {
    output: :pipe,
    error: :inherit,
    settings: [
      exec.EnvVar { name: "LEADER_NAME", value: "{leader_name}" },
      exec.EnvVar { name: "LEADER_PASSWORD", value: "{leader_password}" },
    ],
    overrides: exec.any_environment(),
  }

  :started(server) = exec.start(program, options) else panic("the server didn't start")
  if Exec.stream(server, :output)?.next() is none { panic("the server didn't start") }
  server
}

// One chain of 1,000 steps, each with 19 bought inputs of its own beside the last step's product.
fn longest_route() -> Route {
  steps = List.filled_by(1_000, at => {
    var inputs = Map<Text, Int>()
    inputs["m{at}"] = 1_000_000
    for i in 0..19 { inputs["r{at}-{i}"] = 1 }
    Step { makes: "m{at + 1}", inputs, expected_yield_percent: 99 }
  })

  Route { steps }
}

fn set_goals(api: web.Client, goal: Str) {
  for at in 901..=1_000 {
    _ = api.request("/goals/m{at}", web.Request { method: "PUT", body: :json(goal) })
  }
}

fn read_board(api: web.Client) -> List<u8> {
  began = Clock.monotonic()
  board = api.get("/board").body
  Console.print("the board took {Clock.monotonic() - began}")
  board
}

fn main() {
  url = settings.url("URL") else panic("URL isn't set")
  var api = web.Client { site: web.site(url) }, server = start()
  login = Login { name: leader_name, password: leader_password }
  token = api.post_json<Session>("/login", json.encode(login)).token
  api.auth = web.bearer_from_secret(copy token, url)

  route = longest_route()
  _ = api.post("/routes", :json(json.encode(route)))
  for name, _ in route.steps[0].inputs {
    _ = api.post("/materials/{name}/ledger", :json(`{"change_mg":1000000000000}`))
  }

  // These goals leave every job room to grow.
  set_goals(api, `{"wanted_mg":100000,"margin_percent":100}`)
  jobs = json.decode<Board>(read_board(api)).jobs
  if jobs.count(job => job.least_scale_mg < job.scale_mg == job.full_scale_mg) != 1_000 {
    panic("a job hasn't grown")
  }

  set_goals(api, `{"wanted_mg":1000000000000}`)

  // The first step turns out to have come up short, so it has a job again, like all the rest.
  run = api.post_json<Run>("/runs", `{"makes":"m1","scale_mg":1000000000000}`)
  _ = api.post("/runs/{run.id}/report", :json(`{"obtained_mg":1000000000000}`))
  for mg in [0, 900_000_000_000] {
    _ = api.post("/runs/{run.id}/correct", :json(json.object().put("obtained_mg", mg).finish()))
  }

  board = read_board(api)
  if json.decode<Board>(board).jobs.size != 1_000 { panic("the board lacks a job") }

  // It's all really on the disk.
  _ = exec.stop(server, :kill, 0s)
  server = start()
  if api.get_json<Route>("/routes/m1000").steps.size != 1_000 { panic("a step is lost") }
  if read_board(api) != board { panic("the board has changed") }
  if exec.stop(server, :term, 10s) is not :exited(0) { panic("the server didn't stop cleanly") }
}
