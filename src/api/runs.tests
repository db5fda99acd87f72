import tasks
import server/scenarios
import /src/scenes { add_stock, chemist, claim_run, holding, refusal, stocked_lab, with_server }

with scenarios

test "a claim reserves each input in proportion" {
  with_server(() => {
    (lee, ann) = (stocked_lab(), chemist("ann"))
    _ = add_stock(lee, "base", 750)
    run = claim_run(ann, "dye", 1_000)
    expect run.json_at("inputs_mg") == `{"base":750,"salt":250}`
    expect holding(ann, "base") == (750, 750) and holding(ann, "salt") == (1_000, 250)
    expect lee.get("/runs/open").text_at("items.0.id") == run.text_at("id")
  })
}

test "a claim that lacks one input names it, and reserves none of the others" {
  with_server(() => {
    (lee, ann) = (stocked_lab(), chemist("ann"))
    _ = add_stock(lee, "base", 9_000)
    short = claim_run(ann, "dye", 4_001)
    expect refusal(short) == "409 not_in_stock" and short.text_at("field") == "inputs.salt"
    expect holding(ann, "base") == (9_000, 0) and ann.get("/runs").int_at("items.size") == 0
    expect claim_run(ann, "dye", 0).status() == 400 and claim_run(ann, "ore", 1).status() == 404
  })
}

test "reserved stock can't be claimed again, or taken out by the leader" {
  with_server(() => {
    (lee, ann) = (stocked_lab(), chemist("ann"))
    expect claim_run(ann, "base", 6_000).status() == 201
    expect refusal(claim_run(ann, "base", 4_001)) == "409 not_in_stock"
    expect refusal(add_stock(lee, "ore", -4_001)) == "409 not_in_stock"
    expect claim_run(ann, "base", 4_000).status() == 201
  })
}

test "when three chemists claim at once and there's stock for two, two get it" {
  with_server(() => {
    lee = stocked_lab()
    people = ["ann", "bo", "cy"].map(name => chemist(name))
    replies = simulate(only: [], () => tasks.map_index(3, i => claim_run(people[i], "base", 5_000)))
    expect replies.map(reply => reply.status()).sorted() == [201, 201, 409]
    expect holding(lee, "ore") == (10_000, 10_000)
  })
}
