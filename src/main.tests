// Tests of the whole server, which find each route by themselves.
import json
import server/access_test { Customer }
import server/request_search
import server/scenarios
import ./scenes { leader, with_server }

// Sends each route one request that works, for the tests below to vary.
fn set_up(name: Str) -> Customer {
  lee = leader()
  _ = lee.post("/materials", json.object().put("name", "{name}-salt").finish())
  Customer { people: [lee] }
}

test "no sequence of requests breaks a rule" (seed: request_search.Seed) with scenarios {
  request_search.run(with_server, seed, set_up)
}
