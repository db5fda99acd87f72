// How much of a job with a margin the board offers.
import server/scenarios { TestClient }
import /src/scenes {
  add_material, add_stock, base_lab, board_for, chemist, enter_steps, on_course_after, run_step,
  set_goal, set_margin, set_share, step_json, to_buy_for, with_server,
}

with scenarios

// A job's claimable, least and own scales.
fn offer_for(client: TestClient, makes: Str) -> (Int, Int, Int) {
  board = board_for(client)
  job = board.jobs.first_where(job => job.makes == makes) else panic("there's no such job")
  (job.claimable_mg, job.least_scale_mg, job.scale_mg)
}

// There's 10 g of base, and ink and dye are each made from it at 100%. They need 7 mg more than
// that, before dye's margin.
fn want_ink_and_dye(lee: TestClient) {
  _ = add_stock(lee, "base", 10_000)
  _ = enter_steps(lee, ["ink", "dye"].map(makes => step_json(makes, [("base", 1)], 100)))
  set_goal(lee, "ink", 6_000)
  set_margin(lee, "dye", 4_007, 100)
}

test "a job whose input is to be bought offers only its least, though more can be claimed" {
  with_server(() => {
    (lee, ann) = (base_lab(70), chemist("ann"))
    _ = enter_steps(lee, [step_json("dye", [("ore", 1)], 50)])
    set_goal(lee, "base", 35_000)
    set_margin(lee, "dye", 25_001, 100)
    expect offer_for(ann, "dye") == (50_002, 50_002, 100_004)
    expect to_buy_for(ann) == `[{"material":"ore","least_mg":2,"mg":50004}]`
    expect on_course_after(ann, "dye", 50_002) == [34_998, 25_001]
    expect on_course_after(ann, "dye", 100_000) == [0, 25_001]

    _ = add_stock(lee, "ore", 50_004)
    expect offer_for(ann, "dye") == (100_004, 50_002, 100_004)
  })
}

test "a job offers only its least if an earlier one waits for a purchase, and not for any other" {
  with_server(() => {
    lee = base_lab(70)
    _ = add_stock(lee, "ore", -100_000)
    want_ink_and_dye(lee)
    expect offer_for(lee, "dye") == (4_007, 4_007, 8_014)
    expect to_buy_for(lee) == `[{"material":"ore","least_mg":10,"mg":5735}]`

    _ = add_stock(lee, "ore", 100_000)
    _ = add_material(lee, "salt")
    set_goal(lee, "salt", 500)
    expect to_buy_for(lee) == `[{"material":"salt","least_mg":500,"mg":500}]`
    expect offer_for(lee, "dye") == (8_014, 4_007, 8_014)
  })
}

test "a job offers only its least if the base that it takes would be left to a stranded trial" {
  is_acid_older = each(true, false)
  with_server(() => {
    lee = base_lab(70)
    _ = enter_steps(lee, [step_json("acid", [("ore", 1)], 100)])
    set_share(lee, "ore", 10)
    run_step(lee, "base", 1_000, 0)

    // Acid would leave 8,000 mg of ore, and base's next trial needs 9,010. The older goal gets it.
    if is_acid_older { set_goal(lee, "acid", 91_000) }
    want_ink_and_dye(lee)
    set_goal(lee, "acid", 91_000)
    expect to_buy_for(lee) == "[]"
    if is_acid_older {
      expect on_course_after(lee, "dye", 4_007) == [91_000, 5_993, 4_007]
      expect on_course_after(lee, "dye", 6_800) == [91_000, 3_200, 4_007]
      expect offer_for(lee, "dye") == (4_007, 4_007, 6_800)
    } else {
      expect on_course_after(lee, "dye", 6_800) == [6_000, 4_007, 89_990]
      expect offer_for(lee, "dye") == (6_800, 4_007, 6_800)
    }
  })
}

test "a job offers only its least if more would free a held step to take a newer goal's stock" {
  (salt, ink_left, offered) = each((100, 60, 115), (140, 100, 172))
  with_server(() => {
    lee = base_lab(70)
    _ = enter_steps(lee, [
      step_json("dye", [("base", 1), ("salt", 1)], 100),
      step_json("ink", [("salt", 1)], 100),
    ])

    // Dye's trial needs 100 mg of base, which only base's margin would give.
    _ = add_stock(lee, "salt", salt)
    set_share(lee, "base", 1)
    set_goal(lee, "dye", 80)
    set_goal(lee, "ink", 100)
    set_margin(lee, "base", 40, 100)
    expect on_course_after(lee, "base", 115) == [0, 100, 40]
    expect on_course_after(lee, "base", 172) == [80, ink_left, 40]
    expect offer_for(lee, "base") == (offered, 115, 172)
  })
}

test "in a large lab only the first jobs in doubt are tried, and the rest offer their least" {
  with_server(() => {
    lee = base_lab(70)
    dyes = List.filled_by(100, at => "dye{at}")
    _ = enter_steps(lee, dyes.map(dye => step_json(dye, [("base", 1), ("salt", 1_000)], 100)))

    // Each dye takes 1 mg of base at either scale, and the job that would make more is held.
    _ = add_stock(lee, "base", 1)
    _ = add_stock(lee, "salt", 100_000)
    set_share(lee, "ore", 0)
    for dye in dyes { set_margin(lee, dye, 100, 100) }
    offers = board_for(lee).jobs[1..].map(job => Int(job.claimable_mg))
    expect offers == List.filled(65, 200) + List.filled(35, 100)
  })
}
