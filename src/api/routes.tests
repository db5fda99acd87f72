import server/scenarios
import /src/scenes {
  base_lab, enter_base_step, enter_dye_route, enter_steps, leader, refusal, run_step, step_json,
  stocked_lab, with_server,
}

with scenarios

test "a route adds its materials, and is read back with its earliest step first" {
  with_server(() => {
    lee = leader()
    enter_dye_route(lee)
    expect lee.get("/materials").int_at("items.size") == 4

    route = lee.get("/routes/dye")
    expect route.text_at("steps.0.makes") == "base" and route.text_at("steps.1.makes") == "dye"
    expect route.json_at("steps.1.inputs") == `{"base":3,"salt":1}`
    expect lee.get("/routes/base").int_at("steps.size") == 1
    expect lee.get("/routes/ore").status() == 404
  })
}

test "a circular route saves nothing, even if the circle runs through an earlier route" {
  with_server(() => {
    lee = leader()
    enter_dye_route(lee)
    expect refusal(enter_steps(lee, [step_json("ink", [("ink", 1)], 50)])) == "409 circular_route"

    back = [step_json("ink", [("dye", 1)], 50), step_json("ore", [("ink", 1)], 50)]
    expect refusal(enter_steps(lee, back)) == "409 circular_route"
    expect lee.get("/steps").int_at("steps.size") == 2 and lee.get("/materials/ink").status() == 404
  })
}

test "a step needs inputs, each named once with a positive part, and a possible yield" {
  with_server(() => {
    lee = leader()
    bad_steps = [
      step_json("dye", [], 50),
      step_json("dye", [("ore", 0)], 50),
      step_json("dye", [("ore", 1), ("ore", 2)], 50),
      step_json("dye", [("a/b", 1)], 50),
      step_json("dye", [("ore", 1)], 0),
      step_json("dye", [("ore", 1)], 101),
    ]
    for step in bad_steps { expect enter_steps(lee, [step]).status() == 400 }

    good = step_json("dye", [("ore", 1)], 100)
    expect refusal(enter_steps(lee, [good, good])) == "400 made_twice"
    expect enter_steps(lee, [good]).status() == 201
  })
}

test "a step's yield can be revised, but other inputs take a new step" {
  with_server(() => {
    lee = leader()
    enter_dye_route(lee)
    revised = enter_steps(lee, [step_json("dye", [("salt", 1), ("base", 3)], 60)])
    expect revised.json_at("steps.0.expected_yield_percent") == "60.00"

    shortcut = step_json("dye", [("ore", 1)], 10)
    expect refusal(enter_steps(lee, [shortcut])) == "409 already_made"
    expect lee.delete("/steps/dye").status() == 204
    expect enter_steps(lee, [shortcut]).status() == 201
  })
}

test "reports update the estimate, which outlasts a revised yield but not a new step" {
  with_server(() => {
    lee = stocked_lab()
    run_step(lee, "base", 1_000, 300)
    expect lee.get("/routes/base").json_at("steps.0.estimated_yield_percent") == "40.00"

    revised = [step_json("base", [("ore", 1)], 20)]
    expect enter_steps(lee, revised).json_at("steps.0.estimated_yield_percent") == "25.00"

    _ = lee.delete("/steps/base")
    fresh = enter_steps(lee, revised)
    expect fresh.json_at("steps.0.estimated_yield_percent") == "20.00"
    expect fresh.json_at("steps.0.has_succeeded") == "false"
  })
}

test "a lab has at most 1,000 steps, and a route that would pass that saves nothing" {
  with_server(() => {
    lee = base_lab(70)
    more = List.filled_by(998, at => step_json("m{at}", [("ore", 1)], 50))
    expect enter_steps(lee, more).status() == 201

    (dye, ink) = (step_json("dye", [("ore", 1)], 50), step_json("ink", [("ore", 1)], 50))
    expect refusal(enter_steps(lee, [dye, ink])) == "409 too_many_steps"
    expect lee.get("/steps").int_at("steps.size") == 999
    expect lee.get("/materials/dye").status() == 404

    expect enter_steps(lee, [dye]).status() == 201
    expect refusal(enter_steps(lee, [ink])) == "409 too_many_steps"
    enter_base_step(lee, 60)
  })
}
