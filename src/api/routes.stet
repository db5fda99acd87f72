// Entering and reading the routes to the lab's products.
import error
import json { Json }
import server/http { Request, Response, SignedIn, Staff }
import server/verbs { Verbs }
import /src/amounts { Yield }
import /src/books
import /src/names { Name }
import /src/route_book { max_steps }
import /src/state { database, State }
import /src/steps { Inputs }

pub fn add_routes(edit router: http.Router<Text>) {
  router.with(http.Options { max_body: 1_000_000 }, group => group.write("POST /routes", enter))
  router.read("GET /routes/:product", show)
  router.read("GET /steps", list)
  router.write("DELETE /steps/:product", remove)
}

data StepView is Json {
  makes: Text,
  inputs: Inputs,
  expected_yield_percent: Yield,
  estimated_yield_percent: Yield,
  runs_reported: Int,
  has_succeeded: Bool,
}

data RouteView is Json { steps: List<StepView> }

// The steps that make these materials. One that has to be bought has none.
fn view(state: State, materials: [Text]) -> RouteView {
  steps = materials.filter_map(makes => {
    step = try state.steps.get(makes)
    StepView {
      makes,
      inputs: step.inputs,
      expected_yield_percent: step.expected_yield,
      estimated_yield_percent: step.estimated_yield(),
      runs_reported: step.history.runs,
      has_succeeded: step.has_succeeded(),
    }
  })

  RouteView { steps }
}

data NewStep is Json { makes: Name, inputs: Inputs, expected_yield_percent: Yield }
type NewSteps = List<NewStep> where 1 <= it.size <= max_steps
data NewRoute is Json { steps: NewSteps }

fn enter(leader: Staff<Text>, request: Request, route: NewRoute) -> Response {
  products = route.steps.map(step => Text(step.makes))
  if Set.of(products).size < products.size {
    fail error.bad_request("two steps make the same material", code: "made_twice")
  }

  database.write(request, leader, (state, tx) => {
    spec before = state
    for at, step in route.steps {
      invariant books.stock_adds_up(before, state)
      invariant books.keep_steps(before, state)

      route_book.enter(
        edit state,
        edit tx,
        step.makes,
        step.inputs,
        step.expected_yield_percent,
      ) catch e {
        fail error.with_field(e, "steps[{at}]")
      }
    }

    if route_book.materials_for(state, products) is none {
      fail error.conflict("a material would be made from itself", code: "circular_route")
    }

    http.json_of(201, view(state, products))
  })
}

fn show(_: SignedIn<Text>, request: Request, product: Name) -> RouteView {
  database.read(request, state => {
    _ = error.found(state.steps.get(product))
    view(state, route_book.materials_for(state, [product]) else panic("no saved route is circular"))
  })
}

fn list(_: SignedIn<Text>, request: Request) -> RouteView {
  database.read(request, state => view(state, state.steps.all().keys()))
}

fn remove(leader: Staff<Text>, request: Request, product: Name) -> Response {
  database.write(request, leader, (state, _) => {
    route_book.remove(edit state, product)
    http.empty(204)
  })
}
