// Tests of the whole server, which find each route by themselves.
import json
import server/access_test { Customer }
import server/request_search
import server/scenarios { TestClient }
import ./scenes {
  add_material, add_stock, set_goal, set_margin, set_share, release_run, report_run, claim_run,
  chemist, credentials, enter_steps, step_json, leader, logged_in, set_password, with_server,
  correct_run,
}

// Sends each route one request that works, for the tests below to vary.
fn set_up(name: Str) -> Customer {
  password = "{name} password"
  change = json.object().put("old_password", password).put("new_password", password).finish()
  _ = chemist(name).put("/me/password", change)

  (lee, worker) = (leader(), logged_in(name))
  id = lee.post("/people", credentials("{name}-gone")).text_at("id")
  _ = set_password(lee, id, "{name}-gone password")
  dismissed = logged_in("{name}-gone")
  _ = lee.delete("/people/{id}")

  do_lab_work(name, lee, worker)
  Customer {
    people: [lee, worker],
    refused: [
      (worker, "POST PUT DELETE /* except /login /logout /me/* /runs/*"),
      (dismissed, "/* except /login /healthz"),
    ],
  }
}

fn do_lab_work(name: Str, lee: TestClient, worker: TestClient) {
  (salt, dye) = ("{name}-salt", "{name}-dye")
  _ = add_material(lee, salt)
  _ = add_stock(lee, salt, 10)
  _ = lee.delete("/materials/{salt}/trial-share")
  set_share(lee, salt, 80)
  _ = enter_steps(lee, [step_json(dye, [(salt, 1)], 50), step_json("{name}-ink", [(dye, 1)], 50)])
  _ = lee.get("/routes/{dye}")
  _ = lee.delete("/steps/{name}-ink")
  set_goal(lee, salt, 1)
  _ = lee.delete("/goals/{salt}")
  set_margin(lee, dye, 4, 50)
  _ = release_run(worker, claim_run(worker, dye, 2))
  _ = correct_run(worker, report_run(worker, claim_run(worker, dye, 2), 0), 1)
  _ = claim_run(worker, dye, 2)
}

test "strangers see nothing, and chemists can't do a leader's work" with scenarios {
  set_time_limit(5m)
  access_test.run(with_server, set_up, [:shared("/*")])
}

test "no sequence of requests breaks a rule" (seed: request_search.Seed) with scenarios {
  request_search.run(with_server, seed, set_up)
}
