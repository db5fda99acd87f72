import json
import server/saved_state
import ./route_book
import ./steps { Inputs }

// The claim on `start_run` takes `has_room` at its word.
test "a lab has room for 10,000 open runs, however many have ended" {
  var lab = State {}, tx = saved_state.fake_tx("lee", Moment.epoch(), leader_role)
  route_book.enter(edit lab, edit tx, "dye", json.decode<Inputs>(`{"salt":1}`), 50)
  stockroom.book(edit lab, edit tx, "salt", 100, :adjusted(""))
  for at in 0..9_999 {
    lab.runs.insert("{at}", Run { makes: "ink", scale: 1, chemist: "lee", claimed_at: tx.now })
  }

  last = start_run(edit lab, edit tx, "dye", 1)
  expect start_run(edit lab, edit tx, "dye", 1) fails error.Error { status: 409, .. }
  release(edit lab, edit tx, last)
  expect start_run(edit lab, edit tx, "dye", 1) succeeds
}
