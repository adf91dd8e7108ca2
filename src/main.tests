// These tests try every route, and find a new one by themselves. Those on one subject are in
// scenes/.
import json
import server/access_test { Customer }
import server/request_search
import server/scenarios
import ./job { Job }
import ./samples { sample_job }
import ./scenes/helpers { correct, correct_at, draft, fill, log_in, publish, sign_up, with_server }

// Both tests copy and vary the requests that this sends. So it gives the employer an ad at each
// stage, and shows them the requests that they couldn't guess.
fn set_up_customer(name: Str) -> Customer {
  (owner, spare) = (sign_up(name), log_in(name))  // The spare session is the one to log out.
  boss = log_in("boss")

  // A leak is known by the employer's name, so only the draft has that. A correction has to name
  // the present revision, of a draft or of a live ad.
  waiting = draft(owner, sample_job("{name}'s draft"))
  _ = correct_at(boss, waiting, 1, `{"field":"other"}`)
  every_field = json.encode(Job { ..sample_job("Public ad"), details: "No fees" })
  _ = correct(boss, publish(boss, owner), every_field)

  // An employer can fill only an ad that a moderator has published.
  _ = fill(owner, publish(boss, owner))

  // `bytes` is read from text, so its type doesn't tell the tests to send a number.
  _ = owner.get("/updates?bytes=2000")

  Customer {
    people: [owner],
    staff: [boss],
    staff_only: ["/moderators/*", "/moderation/*"],
    leavers: [(spare, spare.new_request("POST", "/logout", ""))],
  }
}

test "each route keeps employers apart" with scenarios {
  set_time_limit(5m)
  access_test.run(with_server, set_up_customer)
}

// This sends thousands of generated requests, and fails if one breaks a rule in state.stet, causes
// a panic or gets a 500.
test "no sequence of requests breaks a rule" (seed: request_search.Seed) with scenarios {
  request_search.run(with_server, seed, set_up_customer)
}
