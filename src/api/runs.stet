// The chemists' routes.
import error
import json { Json }
import server/http { Request, Response, SignedIn }
import server/verbs { Verbs }
import /src/amounts { Mg, PositiveMg }
import /src/bench
import /src/names { Name }
import /src/runs { Run, Status }
import /src/state { database, State }
import ./paging { Page, Paging }

pub fn add_routes(edit router: http.Router<Text>) {
  router.write("POST /runs", claim_step)
  router.read("GET /runs", list)
  router.read("GET /runs/open", list_open)
  router.read("GET /runs/:id", show)
  router.write("POST /runs/:id/report", report)
  router.write("POST /runs/:id/correct", correct)
  router.write("POST /runs/:id/release", release)
}

data RunView is Json {
  id: Text,
  makes: Text,
  scale_mg: Int,
  inputs_mg: Map<Text, Mg>,
  chemist: Text,
  claimed_at: Moment,
  status: Text,
  obtained_mg: Mg?,
}

table status_word(status: Status) -> Str {
  :open        => "open"
  :reported(_) => "reported"
  :released    => "released"
}

fn view(state: State, id: Str, run: Run) -> RunView {
  portions = state.portions.all().under(id).values()
  RunView {
    id,
    makes: run.makes,
    scale_mg: run.scale,
    inputs_mg: Map.of(portions, portion => (portion.material, portion.mg)),
    chemist: run.chemist,
    claimed_at: run.claimed_at,
    status: status_word(run.status),
    obtained_mg: run.status.obtained(),
  }
}

fn find(state: State, id: Str) -> RunView { view(state, id, error.found(state.runs.get(id))) }

data NewRun is Json { makes: Name, scale_mg: PositiveMg }

fn claim_step(caller: SignedIn<Text>, request: Request, new: NewRun) -> Response {
  database.write(request, caller, (state, tx) => {
    id = bench.start_run(edit state, edit tx, new.makes, new.scale_mg)
    http.json_of(201, find(state, id))
  })
}

data Report is Json { obtained_mg: Mg }

fn report(caller: SignedIn<Text>, request: Request, id: Str, sent: Report) -> Response {
  database.write(request, caller, (state, tx) => {
    bench.report(edit state, edit tx, id, sent.obtained_mg)
    http.json_of(200, find(state, id))
  })
}

fn correct(caller: SignedIn<Text>, request: Request, id: Str, sent: Report) -> Response {
  database.write(request, caller, (state, tx) => {
    bench.correct(edit state, edit tx, id, sent.obtained_mg)
    http.json_of(200, find(state, id))
  })
}

fn release(caller: SignedIn<Text>, request: Request, id: Str) -> Response {
  database.write(request, caller, (state, tx) => {
    bench.release(edit state, edit tx, id)
    http.json_of(200, find(state, id))
  })
}

fn show(_: SignedIn<Text>, request: Request, id: Str) -> RunView {
  database.read(request, state => find(state, id))
}

fn list(_: SignedIn<Text>, request: Request, wanted: Paging) -> Page<RunView> {
  database.read(request, state => {
    newest_first = state.runs.all().reversed()
    paging.of(newest_first.page(wanted.from, wanted.limit, (id, run) => view(state, id, run)))
  })
}

fn list_open(_: SignedIn<Text>, request: Request, wanted: Paging) -> Page<RunView> {
  database.read(request, state => {
    by_product = state.runs.all_by(it => it.open)
    paging.of(by_product.page(wanted.from, wanted.limit, (id, run) => view(state, id, run)))
  })
}
