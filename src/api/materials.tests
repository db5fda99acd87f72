import server/scenarios { anonymous, kill, start }
import /src/scenes {
  add_material, add_stock, base_lab, enter_steps, leader, refusal, set_goal, step_json, with_server,
}

with scenarios

test "a material starts with no stock, and its name stays taken after a crash" {
  with_server(() => {
    lee = leader()
    expect anonymous().post("/materials", `{"name":"salt"}`).status() == 401
    expect add_material(lee, "a/b").status() == 400
    expect add_material(lee, "salt").int_at("on_hand_mg") == 0

    kill()
    start([])
    expect refusal(add_material(lee, "salt")) == "409 taken"
  })
}

test "adjustments are written in the ledger, and can't overdraw or overflow the stock" {
  with_server(() => {
    lee = leader()
    expect add_stock(lee, "salt", 5).status() == 404
    _ = add_material(lee, "salt")
    expect add_stock(lee, "salt", 500).int_at("on_hand_mg") == 500
    expect refusal(add_stock(lee, "salt", -501)) == "409 not_in_stock"
    expect refusal(add_stock(lee, "salt", 1_000_000_000_000)) == "409 stock_too_large"
    expect add_stock(lee, "salt", Int.min_value()).status() == 400
    expect lee.post("/materials/salt/ledger", `{"change_mg":0.5}`).status() == 400
    expect lee.post("/materials/salt/ledger", `{"change_mg":-500,"note":"spilled"}`).status() == 201
    expect lee.get("/materials").int_at("items.0.on_hand_mg") == 0

    first = lee.get("/materials/salt/ledger?limit=1")
    expect first.int_at("items.0.change_mg") == 500
    rest = lee.get("/materials/salt/ledger?from={first.text_at("next")}")
    expect rest.int_at("items.size") == 1 and rest.text_at("items.0.note") == "spilled"
  })
}

test "materials' names are matched exactly, including case" {
  with_server(() => {
    lee = base_lab(70)
    added = add_material(lee, "Ore")
    expect added.status() == 201 and added.int_at("on_hand_mg") == 0
    expect lee.get("/materials/ORE").status() == 404
  })
}

test "a name with spaces and Greek letters works in a path" {
  with_server(() => {
    lee = leader()
    _ = add_material(lee, "β salt, 5%")
    expect lee.get("/materials/%CE%B2%20salt,%205%25").text_at("name") == "β salt, 5%"
  })
}

test "a name that no path could reach is refused, by itself or in a route" {
  name = each("mix;.", `..\salt`, "\u{fffd}")
  with_server(() => {
    lee = leader()
    expect add_material(lee, name).status() == 400
    expect enter_steps(lee, [step_json(name, [("ore", 1)], 50)]).status() == 400
    expect enter_steps(lee, [step_json("dye", [(name, 1)], 50)]).status() == 400
    expect lee.get("/materials").int_at("items.size") == 0
  })
}

// Pieces that a path might take for more than text.
const odd_pieces: List<Text> = [
  ".",
  "..",
  ";",
  `\`,
  "/",
  "%",
  "%2e",
  "?",
  "#",
  "+",
  " ",
  "\u{fffd}",
  "a",
]

type Piece = Int where 0 <= it < odd_pieces.size
type Spelling = List<Piece> where 1 <= it.size <= 4

test "any name that's accepted works in a path" (spellings: [Spelling; 12], other: Text) {
  with_server(() => {
    lee = leader()
    for name in spellings.map(pieces => pieces.map(at => odd_pieces[at]).join("")) + [other] {
      _ = add_material(lee, name)
      _ = enter_steps(lee, [step_json(name, [("ore", 1)], 50)])
      _ = enter_steps(lee, [step_json("dye", [(name, 1)], 50)])
      _ = lee.delete("/steps/dye")
    }

    materials = lee.get("/materials")
    for at in 0..materials.int_at("items.size") {
      name = materials.text_at("items.{at}.name")
      expect add_stock(lee, name.percent_encode(), 1).text_at("name") == name
      set_goal(lee, name.percent_encode(), 1)
    }

    steps = lee.get("/steps")
    for at in 0..steps.int_at("steps.size") {
      makes = steps.text_at("steps.{at}.makes")
      expect lee.delete("/steps/{makes.percent_encode()}").status() == 204
    }
  })
}
