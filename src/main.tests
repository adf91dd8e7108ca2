// These tests run the real server on a simulated network, disk and clock.
import json
import server/access_test { Customer }
import server/request_search
import server/scenarios
import ./job { Job }
import ./samples { sample_job }
import ./scenes/helpers { correct, correct_at, draft, fill, log_in, publish, sign_up, with_server }

fn set_up_customer(name: Str) -> Customer {
  (owner, spare) = (sign_up(name), log_in(name))
  boss = log_in("boss")
  _ = correct_at(boss, draft(owner, sample_job("{name}'s draft")), 1, `{"field":"other"}`)
  _ = correct(
    boss,
    publish(boss, owner),
    json.encode(Job { ..sample_job("Public ad"), details: "No fees" }),
  )
  _ = fill(owner, publish(boss, owner))
  _ = owner.get("/updates?bytes=2000")
  Customer {
    people: [owner],
    staff: [boss],
    staff_only: ["/moderators/*", "/moderation/*"],
    leavers: [(spare, spare.new_request("POST", "/logout", ""))],
  }
}

test "each route keeps employers apart" with scenarios {
  set_time_limit(5m)
  access_test.run(with_server, set_up_customer)
}

// This sends thousands of generated requests, and fails if one breaks a rule in state.stet, causes
// a panic or gets a 500.
test "no sequence of requests breaks a rule" (seed: request_search.Seed) with scenarios {
  request_search.run(with_server, seed, set_up_customer)
}
