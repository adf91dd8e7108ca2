// These tests run the real server on a simulated network, disk and clock.
import json
import server/access_test { Customer }
import server/request_search
import server/scenarios { TestClient, anonymous, as_user, kill, start }
import ./job { Job }
import ./samples { sample_job }

fn with_server(scenario: fn()) {
  scenarios.run(main, settings: ["ADMIN_NAME=boss", "ADMIN_PASSWORD=boss password"], scenario)
}

fn sign_up(name: Str) -> TestClient {
  as_user(name).with_login(anonymous().post("/join", "name={name}&password={name}+password", :form))
}

fn log_in(name: Str) -> TestClient {
  as_user(name)
    .with_login(anonymous().post("/login", "name={name}&password={name}+password", :form))
}

fn new_moderator(name: Str) -> TestClient {
  moderator = sign_up(name)
  expect log_in("boss").put("/moderators/{name}", "").status() == 204
  moderator
}

test "only an admin appoints and dismisses moderators" with scenarios {
  with_server(() => {
    (boss, mo, ann) = (log_in("boss"), new_moderator("mo"), sign_up("ann"))
    expect ann.put("/moderators/ann", "").status() == 403
    expect mo.put("/moderators/ann", "").status() == 403
    expect mo.delete("/moderators/boss").status() == 403
    expect boss.put("/moderators/nobody", "").status() == 404
    expect boss.delete("/moderators/boss").status() == 403
    expect boss.delete("/moderators/mo").status() == 204
  })
}

test "a draft is saved once for each idempotency key, even across a crash" with scenarios {
  with_server(() => {
    ann = sign_up("ann").with_header("idempotency-key", "k")
    first = ann.post("/ads", json.encode(sample_job()))
    expect first.status() == 201 and first.text_at("job.title") == "Driver"

    kill()
    start([])
    expect ann.post("/ads", json.encode(sample_job())).text_at("id") == first.text_at("id")
  })
}

test "a draft needs an account, a known place and a real date" with scenarios {
  with_server(() => {
    (ann, body) = (sign_up("ann"), json.encode(sample_job()))
    expect anonymous().post("/ads", body).status() == 401
    expect ann.post("/ads", body.replace("lagos", "accra")).status() == 400
    expect ann.post("/ads", body.replace("03-20", "02-30")).status() == 400
  })
}

// Returns the ad's id.
fn draft(employer: TestClient, job: Job = sample_job()) -> Text {
  employer.post("/ads", json.encode(job)).text_at("id")
}

test "an employer lists, edits and deletes their own drafts, and nobody else's" with scenarios {
  with_server(() => {
    (ann, bo) = (sign_up("ann"), sign_up("bo"))
    (first, second) = (draft(ann), draft(ann))
    page = ann.get("/ads?limit=1")
    expect page.text_at("ads.0.id") == second
    expect ann.get("/ads?limit=1&from={page.text_at("next")}").text_at("ads.0.id") == first

    expect bo.get("/ads").int_at("ads.size") == 0
    expect bo.get("/ads/{first}").status() == 404
    expect bo.patch("/ads/{first}", `{"title":"Cook"}`).status() == 404
    expect bo.delete("/ads/{first}").status() == 404

    expect ann.patch("/ads/{first}", `{"title":""}`).status() == 400
    expect ann.patch("/ads/{first}", `{"title":"Cook"}`).int_at("revision") == 2
    expect ann.get("/ads/{first}").json_at("job") == json.encode(sample_job("Cook"))
    expect ann.delete("/ads/{first}").status() == 204
    expect ann.get("/ads/{first}").status() == 404
  })
}

fn set_up_customer(name: Str) -> Customer {
  (owner, spare) = (sign_up(name), log_in(name))
  _ = draft(owner, sample_job("{name}'s draft"))
  Customer {
    people: [owner],
    staff: [log_in("boss")],
    staff_only: ["/moderators/*"],
    leavers: [(spare, spare.new_request("POST", "/logout", ""))],
  }
}

test "each route keeps employers apart" with scenarios {
  set_time_limit(5m)
  access_test.run(with_server, set_up_customer)
}

// This sends thousands of generated requests, and fails if one breaks a rule in state.stet, causes
// a panic or gets a 500.
test "no sequence of requests breaks a rule" (seed: request_search.Seed) with scenarios {
  request_search.run(with_server, seed, set_up_customer)
}
