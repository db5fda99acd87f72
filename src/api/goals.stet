// The leader's goals, and the board that they lead to.
import error
import json { Json }
import server/http { Request, Response, SignedIn, Staff }
import server/verbs { Verbs }
import /src/amounts { Margin, PositiveMg }
import /src/board { Board }
import /src/names { Name }
import /src/state { database, Goal }

const max_goals = 100

pub fn add_routes(edit router: http.Router<Text>) {
  router.write("PUT /goals/:product", set)
  router.write("DELETE /goals/:product", remove)

  // The largest lab's board takes about a second.
  router.with(http.Options { cpu: 10s }, group => group.read("GET /board", show_board))
}

data Wanted { wanted_mg: PositiveMg, margin_percent: Margin? = none }
Wanted is Json { null_is_none = false }

fn set(leader: Staff<Text>, request: Request, product: Name, sent: Wanted) -> Response {
  database.write(request, leader, (state, tx) => {
    _ = error.found(state.materials.get(product))
    standing = state.goals.get(product) else Goal { id: tx.new_id(), wanted: sent.wanted_mg }
    margin = sent.margin_percent else standing.margin
    state.goals.put(product, Goal { ..standing, wanted: sent.wanted_mg, margin })
    if state.goals.size() > max_goals {
      fail error.conflict("a lab has at most {max_goals} goals", code: "too_many_goals")
    }

    http.empty(204)
  })
}

fn remove(leader: Staff<Text>, request: Request, product: Name) -> Response {
  database.write(request, leader, (state, _) => {
    _ = error.found(state.goals.get(product))
    state.goals.remove(product)
    http.empty(204)
  })
}

fn show_board(_: SignedIn<Text>, request: Request) -> Board {
  database.read(request, state => board.draw_up(state))
}
