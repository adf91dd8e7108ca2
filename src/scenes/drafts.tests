// An employer's drafts, and keeping them from everyone else.
import json
import server/scenarios { anonymous, kill, start }
import server/two_worlds
import ../job { Job }
import ../samples { sample_job }
import ./helpers {
  draft, fill, listed_ids, log_in, night_job, publish, publish_draft, sign_up, with_server,
}

test "a draft is saved once for each idempotency key, even across a crash" with scenarios {
  with_server(() => {
    ann = sign_up("ann").with_header("idempotency-key", "k")
    first = ann.post("/ads", json.encode(sample_job()))
    expect first.status() == 201 and first.text_at("job.title") == "Driver"

    kill()
    start([])
    expect ann.post("/ads", json.encode(sample_job())).text_at("id") == first.text_at("id")
  })
}

test "a draft needs an account, a known place and a real date" with scenarios {
  with_server(() => {
    (ann, body) = (sign_up("ann"), json.encode(sample_job()))
    expect anonymous().post("/ads", body).status() == 401
    expect ann.post("/ads", body.replace("lagos", "accra")).status() == 400
    expect ann.post("/ads", body.replace("03-20", "02-30")).status() == 400
  })
}

test "an employer lists, edits and deletes their own drafts, and nobody else's" with scenarios {
  with_server(() => {
    (ann, bo) = (sign_up("ann"), sign_up("bo"))
    (first, second) = (draft(ann), draft(ann))
    page = ann.get("/ads?limit=1")
    expect page.text_at("ads.0.id") == second
    expect ann.get("/ads?limit=1&from={page.text_at("next")}").text_at("ads.0.id") == first

    expect bo.get("/ads").int_at("ads.size") == 0
    expect bo.get("/ads/{first}").status() == 404
    expect bo.patch("/ads/{first}", `{"title":"Cook"}`).status() == 404
    expect bo.delete("/ads/{first}").status() == 404

    expect ann.patch("/ads/{first}", `{"title":""}`).status() == 400
    expect ann.patch("/ads/{first}", `{"title":"Cook"}`).int_at("revision") == 2
    expect ann.get("/ads/{first}").json_at("job") == json.encode(sample_job("Cook"))
    expect ann.delete("/ads/{first}").status() == 204
    expect ann.get("/ads/{first}").status() == 404
  })
}

test "an employer may have 200 drafts waiting, and publishing one makes room" with scenarios {
  with_server(() => {
    (ann, bo, body) = (sign_up("ann"), sign_up("bo"), json.encode(night_job()))
    ids = List.filled_by(200, _ => draft(ann, night_job()))
    refused = ann.post("/ads", body)
    expect refused.status() == 409
    expect refused.text_at("message") == "You have 200 drafts waiting. Delete one first."
    expect bo.post("/ads", body).status() == 201

    expect publish_draft(log_in("boss"), ids[0]).status() == 200
    for status in [201, 409] { expect ann.post("/ads", body).status() == status }
  })
}

test "pages have each of an employer's ads once, and another's cursor reaches no others"
    with scenarios {
  with_server(() => {
    (ann, bo) = (sign_up("ann"), sign_up("bo"))
    pairs = List.filled_by(4, _ => (draft(ann), draft(bo))).reversed()
    expect publish_draft(log_in("boss"), pairs[1].0).status() == 200

    for limit in 1..=5 { expect listed_ids(ann, limit) == pairs.map(pair => pair.0) }
    for limit in 1..=3 {
      stolen = ann.get("/ads?limit={limit}").text_at("next")
      expect listed_ids(bo, limit, stolen) == pairs.map(pair => pair.1)
    }
  })
}

test "nobody else can tell that an employer has a draft" with scenarios {
  two_worlds.run(with_server, worlds => {
    (ann, bo) = (sign_up("ann"), sign_up("bo"))
    _ = (draft(bo), draft(bo), publish(log_in("boss"), ann))
    _ = worlds.secretly(
      owner: ann,
      outsiders: [bo, anonymous()],
      () => ann.post("/ads", json.encode(sample_job("Cook"))),
    )
    _ = fill(bo, publish(log_in("boss"), bo))
    worlds.also_get(["/ads?limit=1", "/ads?limit=2", "/updates?bytes=2000"])
  })
}

test "nobody else can tell what a draft says" with scenarios {
  set_time_limit(5m)
  two_worlds.run(with_server, worlds => {
    (ann, bo) = (sign_up("ann"), sign_up("bo"))
    _ = (draft(bo), publish(log_in("boss"), ann))
    _ = worlds.secretly_either(
      owner: ann,
      outsiders: [bo, anonymous()],
      () => ann.post("/ads", json.encode(sample_job())),
      () => ann.post("/ads", json.encode(Job { ..sample_job("Head cook"), place: :kano })),
    )

    _ = draft(bo)
    expect listed_ids(bo, 1).size == 2
    _ = fill(bo, publish(log_in("boss"), bo))
    worlds.also_get(["/ads?limit=1", "/updates?bytes=2000"])
  })
}
