// These tests run the real server on a simulated network, disk and clock.
import json
import tasks
import server/access_test { Customer }
import server/request_search
import server/scenarios { Reply, TestClient, anonymous, as_user, kill, move_clock, start }
import ./job { Job }
import ./phone { Phone }
import ./samples { march, sample_job }
import ./scenes/helpers {
  AdStep, briefly, correct, correct_at, draft, end_as, fill, in_lagos, listed_ids, log_in, moderate,
  new_moderator, night_headline, night_job, night_opened, opening, publish, publish_draft,
  queued_ids, review, sign_up, try_login, with_server, withdraw,
}

test "a filled ad shows as that, and is withdrawn from phones even if a reply is lost"
    with scenarios {
  with_server(() => {
    (ann, boss) = (sign_up("ann"), log_in("boss"))
    id = publish(boss, ann, night_job())
    var phone = Phone {}
    _ = phone.sync(in_lagos)

    filled = fill(ann, id)
    expect filled.status() == 200 and filled.text_at("status") == "filled"
    expect filled.int_at("number") == 1 and filled.json_at("job") == json.encode(night_job())
    for shown in [ann.get("/ads/{id}"), review(boss, id), boss.get("/moderation/listings/1")] {
      expect shown.body == filled.body
    }

    for page in [ann.get("/ads"), boss.get("/moderation/ads?stage=published")] {
      expect page.json_at("ads.0") == filled.body
    }

    expect phone.peek_members(in_lagos) == `"withdrawn":[1]`
    expect phone.sync_members(in_lagos) == `"withdrawn":[1]`
    expect phone.sync_members(in_lagos) == ""
    expect Phone {}.peek_members(in_lagos) == `"reset":true`
  })
}

test "a filled ad isn't opened, and its employer's other ads stay live" with scenarios {
  with_server(() => {
    (ann, boss) = (sign_up("ann"), log_in("boss"))
    var ids = List.filled_by(2, _ => publish(boss, ann, night_job())), phone = Phone {}
    _ = phone.sync(briefly)
    ids.push(publish(boss, ann, night_job()))

    expect fill(ann, ids[0]).status() == 200
    expect phone.sync_members(opening([1, 2]))
      == `"withdrawn":[1],` + night_opened(2) + `,"new":[` + night_headline(3) + "]"
    expect ids.map(id => review(boss, id).text_at("status")) == ["filled", "live", "live"]
  })
}

test "a closed or expired ad can be filled, and a phone that dropped it isn't told again"
    with scenarios {
  with_server(() => {
    (ann, boss) = (sign_up("ann"), log_in("boss"))
    id = publish(boss, ann, Job { ..night_job(), deadline: march(1) })
    var first = Phone {}, second = Phone {}
    _ = (first.sync(in_lagos), second.sync(in_lagos))

    end_as(boss, id, each("closed", "expired"))
    expect first.sync_members(in_lagos) == `"withdrawn":[1]`

    filled = fill(ann, id)
    expect filled.status() == 200 and filled.text_at("status") == "filled"
    expect first.sync_members(in_lagos) == ""
    expect second.sync_members(in_lagos) == `"withdrawn":[1]`
  })
}

test "nobody else can mark an ad as filled, and a draft can't be" with scenarios {
  with_server(() => {
    (ann, boss) = (sign_up("ann"), log_in("boss"))
    id = publish(boss, ann, night_job())
    waiting = draft(ann, night_job())
    var phone = Phone {}
    _ = phone.sync(in_lagos)

    for other in [sign_up("bo"), new_moderator("mo"), boss] {
      expect fill(other, id).status() == 404 and fill(other, waiting).status() == 404
    }

    expect fill(anonymous(), id).status() == 401
    expect review(boss, id).text_at("status") == "live" and phone.sync_members(in_lagos) == ""

    expect ann.post("/ads/unknown/filled", "").status() == 404
    expect fill(ann, waiting).status() == 409
    expect ann.get("/ads/{waiting}").int_at("revision") == 1
    expect publish_draft(boss, waiting).text_at("status") == "live"
    expect fill(boss, publish(boss, boss)).text_at("status") == "filled"
  })
}

test "an ad that has moved is filled under its present number" with scenarios {
  with_server(() => {
    (ann, boss, in_kano) = (sign_up("ann"), log_in("boss"), "bytes=2000&place=kano")
    id = publish(boss, ann, night_job())
    var first = Phone {}, second = Phone {}
    _ = first.sync(in_lagos)
    expect correct(boss, id, `{"place":"kano"}`).int_at("number") == 3
    expect second.sync(in_kano).written == [3]

    filled = fill(ann, id)
    expect filled.status() == 200 and filled.int_at("number") == 3
    expect first.sync_members(in_lagos) == `"withdrawn":[1]`
    expect second.sync_members(in_kano) == `"withdrawn":[3]`
    for number in [1, 3] {
      expect boss.get("/moderation/listings/{number}").text_at("status") == "filled"
    }
  })
}

test "a filled ad stays as it is through a crash, a repeat, edits and being closed" with scenarios {
  with_server(() => {
    (ann, boss) = (sign_up("ann"), log_in("boss"))
    id = publish(boss, ann, night_job())
    var phone = Phone {}
    _ = phone.sync(in_lagos)
    filled = fill(ann, id)
    expect phone.sync_members(in_lagos) == `"withdrawn":[1]`
    caught_up = phone.marker

    kill()
    start([])
    expect ann.get("/ads/{id}").text_at("status") == "filled"
    for reply in [fill(ann, id), withdraw(boss, id, "closed")] {
      expect reply.status() == 200 and reply.body == filled.body
    }

    expect ann.patch("/ads/{id}", `{"title":"Cook"}`).status() == 409
    expect ann.delete("/ads/{id}").status() == 409
    expect correct_at(boss, id, none, `{"title":"Cook"}`).status() == 409
    expect correct(boss, id, `{"title":"Cook"}`).status() == 409
    expect review(boss, id).body == filled.body
    expect phone.sync_members(in_lagos) == "" and phone.marker == caught_up
  })
}

test "saying that a job is filled neither hides a scam nor costs a phone its warning"
    with scenarios {
  with_server(() => {
    (ann, boss) = (sign_up("ann"), log_in("boss"))
    id = publish(boss, ann, night_job())
    var phone = Phone {}
    _ = phone.sync(in_lagos)
    if each(false, true) { expect correct(boss, id, `{"place":"kano"}`).status() == 200 }

    if each(false, true) { expect fill(ann, id).status() == 200 }
    if each(false, true) { _ = phone.sync(in_lagos) }

    expect withdraw(boss, id, "scam").status() == 200
    expect fill(ann, id).status() == 409
    expect review(boss, id).text_at("status") == "scam"
    expect phone.sync_members(in_lagos) == `"scams":[1]`
  })
}

test "when filling races with a moderator, the ad ends up filled unless it's a scam"
    with scenarios {
  with_server(() => {
    (ann, boss, step) = (sign_up("ann"), log_in("boss"), each(AdStep.all))
    id = publish(boss, ann)
    var phone = Phone {}
    _ = phone.sync()

    (filled, moderated, update) = simulate(
      only: [],
      () => tasks.all(
        () => fill(ann, id),
        () => moderate(boss, id, step, 0),
        () => phone.peek("bytes=2000"),
      ),
    )
    ad = review(boss, id)
    outcome = (filled.status(), moderated.status(), ad.text_at("status"))
    match step {
      :flag_as_scam => expect outcome is (200 | 409, 200, "scam")
      :close => expect outcome is (200, 200, "filled")
      else => expect outcome is (200, 200 | 409, "filled") and ad.body == filled.body
    }

    _ = phone.apply(update.body)
    expect not phone.sync().more and phone.ads.is_empty()
  })
}

test "an ad that's filled as its deadline passes stays filled, whatever fails" with scenarios {
  with_server(() => {
    (ann, boss) = (sign_up("ann"), log_in("boss"))
    id = publish(boss, ann, Job { ..sample_job(), deadline: march(1) })
    var phone = Phone {}
    _ = phone.sync()

    filled = simulate(() => {
      move_clock(14h)
      fill(ann, id)
    })

    scenarios.wait(2m)
    status = ann.get("/ads/{id}").text_at("status")
    expect status == "filled" or (status == "expired" and filled.end is not :status(200))
    expect phone.sync_members("bytes=2000") == `"withdrawn":[1]`
    expect fill(ann, id).text_at("status") == "filled" and phone.sync_members("bytes=2000") == ""
  })
}

// The path for banning this ad's employer.
fn ban_path(moderator: TestClient, id: Str) -> Text {
  "/moderation/bans/{review(moderator, id).text_at("employer")}"
}

test "a ban empties a scammer's queue and shuts them out, and leaves their published ads"
    with scenarios {
  with_server(() => {
    (ann, eve, mo) = (sign_up("ann"), sign_up("eve"), new_moderator("mo"))
    (live, scam) = (publish(mo, eve), publish(mo, eve))
    expect withdraw(mo, scam, "scam").status() == 200
    (flood, honest) = (List.filled_by(200, _ => draft(eve)), draft(ann))
    var phone = Phone {}
    _ = phone.sync(in_lagos)

    ban = ban_path(mo, scam)
    for _ in 0..2 { expect mo.put(ban, "").status() == 204 }
    for _ in 0..2 {
      expect queued_ids(mo) == [honest]
      expect publish_draft(mo, flood[0]).status() == 404
      expect eve.post("/ads", json.encode(sample_job())).status() == 401
      expect try_login("eve", "eve password").status() == 403
      kill()
      start([])
    }

    expect phone.sync_members(in_lagos) == ""
    expect withdraw(mo, live, "scam").status() == 200
    expect phone.sync_members(in_lagos) == `"scams":[1]`

    for _ in 0..2 { expect mo.delete(ban).status() == 204 }
    expect eve.get("/ads").status() == 401
    returned = log_in("eve")
    expect listed_ids(returned, 50) == [scam, live]
    expect returned.post("/ads", json.encode(sample_job())).status() == 201
  })
}

test "only a moderator bans, and only an employer is banned" with scenarios {
  with_server(() => {
    (ann, eve, mo, boss) = (sign_up("ann"), sign_up("eve"), new_moderator("mo"), log_in("boss"))
    ban = ban_path(mo, draft(eve))
    for (caller, path, status) in [
      (ann, ban, 403),
      (anonymous(), ban, 401),
      (mo, "/moderation/bans/unknown", 404),
      (mo, "/moderation/bans/eve", 404),
    ] {
      expect caller.put(path, "").status() == status and caller.delete(path).status() == status
    }

    expect mo.delete(ban).status() == 204 and eve.get("/ads").int_at("ads.size") == 1
    for target in [mo, boss] {
      waiting = draft(target)
      for caller in [mo, boss] {
        expect caller.put(ban_path(mo, waiting), "").status() == 403
        expect caller.delete(ban_path(mo, waiting)).status() == 204
      }

      expect review(target, waiting).status() == 200
    }
  })
}

test "appointing someone doesn't lift their ban, and any moderator still can" with scenarios {
  with_server(() => {
    (mo, boss) = (new_moderator("mo"), log_in("boss"))
    ban = ban_path(mo, draft(sign_up("eve")))
    expect mo.put(ban, "").status() == 204 and boss.put("/moderators/eve", "").status() == 204
    expect try_login("eve", "eve password").status() == 403
    expect boss.get("/moderators").body == `{"moderators":["eve","mo"]}`
    expect mo.delete(ban).status() == 204 and try_login("eve", "eve password").status() == 200
  })
}

type BanStep = drafts | is_published | is_banned | is_let_back

test "through any bans, the queue has just the drafts made since each employer's last one" (
  steps: [(Bool, BanStep); 12],
) with scenarios {
  with_server(() => {
    (mo, names) = (new_moderator("mo"), ["ann", "eve"])
    var sessions = names.map(sign_up), is_banned = [false, false], published = 0
    var queue = List.filled_by(2, who => (who, draft(sessions[who])))
    bans = queue.map(((_, id)) => ban_path(mo, id))
    for (is_first, step) in steps {
      who = if is_first { 0 } else { 1 }
      match step {
        :drafts => {
          reply = sessions[who].post("/ads", json.encode(sample_job()))
          expect reply.status() == if is_banned[who] { 401 } else { 201 }
          if not is_banned[who] { queue.push((who, reply.text_at("id"))) }
        }
        :is_published => {
          (_, id) = queue.remove(queue.find_where(entry => entry.0 == who) else continue)
          expect publish_draft(mo, id).status() == 200
          published += 1
        }
        :is_banned => {
          expect mo.put(bans[who], "").status() == 204
          is_banned[who] = true
          queue.retain(entry => entry.0 != who)
        }
        :is_let_back => {
          expect mo.delete(bans[who]).status() == 204
          if is_banned[who] { sessions[who] = log_in(names[who]) }
          is_banned[who] = false
        }
      }

      expect (try_login(names[who], "{names[who]} password").status() == 403) == is_banned[who]
      expect queued_ids(mo) == queue.map(entry => entry.1)
      var phone = Phone {}
      expect phone.sync().new == published
    }
  })
}

type Attempt = drafts | edits | fills | logs_in

fn attempt(employer: TestClient, what: Attempt, waiting: Str, live: Str) -> Reply {
  match what {
    :drafts => employer.post("/ads", json.encode(sample_job()))
    :edits => employer.patch("/ads/{waiting}", `{"title":"Cook"}`)
    :fills => fill(employer, live)
    :logs_in => try_login("eve", "eve password")
  }
}

test "a request that races with a ban changes nothing after it" with scenarios {
  with_server(() => {
    (eve, boss, what) = (sign_up("eve"), log_in("boss"), each(Attempt.all))
    (waiting, live) = (draft(eve), publish(boss, eve))
    ban = ban_path(boss, live)
    (reply, when_banned) = simulate(
      only: [],
      () => tasks.all(
        () => attempt(eve, what, waiting, live),
        () => {
          expect boss.put(ban, "").status() == 204
          review(boss, live).body
        },
      ),
    )

    expect review(boss, live).body == when_banned
    expect boss.get("/moderation/ads").int_at("ads.size") == 0
    if what is :logs_in and reply.status() != 403 {
      expect as_user("eve").with_login(reply).get("/ads").status() == 401
    }
  })
}

test "a draft whose body arrives after a ban isn't saved, even if that's been lifted"
    with scenarios {
  with_server(() => {
    (_, boss) = (sign_up("eve"), log_in("boss"))
    (login, body) = (try_login("eve", "eve password"), json.encode(sample_job()))
    head = "POST /ads HTTP/1.1\r\nhost: 127.0.0.1\r\ncontent-type: application/json\r\n"
      + "authorization: Bearer {login.text_at("token")}\r\ncontent-length: {body.size}\r\n\r\n"
    expect scenarios.write("slow", head + body[..9], 1s)[0].end is :gave_up

    ban = "/moderation/bans/{login.text_at("id")}"
    expect boss.put(ban, "").status() == 204
    if each(false, true) { expect boss.delete(ban).status() == 204 }
    expect scenarios.write("slow", body[9..], 1s)[0].status() == 401
    expect boss.get("/moderation/ads").int_at("ads.size") == 0
  })
}

test "whatever fails during a ban, all of it happens or none" with scenarios {
  with_server(() => {
    (eve, boss) = (sign_up("eve"), log_in("boss"))
    (ban, _) = (ban_path(boss, draft(eve)), draft(eve))
    reply = simulate(() => boss.put(ban, ""))
    outcome = (boss.get("/moderation/ads").int_at("ads.size"), eve.get("/ads").status())
    expect outcome == (0, 401) or (outcome == (2, 200) and reply.end is not :status(204))
  })
}

fn set_up_customer(name: Str) -> Customer {
  (owner, spare) = (sign_up(name), log_in(name))
  boss = log_in("boss")
  _ = correct_at(boss, draft(owner, sample_job("{name}'s draft")), 1, `{"field":"other"}`)
  _ = correct(
    boss,
    publish(boss, owner),
    json.encode(Job { ..sample_job("Public ad"), details: "No fees" }),
  )
  _ = fill(owner, publish(boss, owner))
  _ = owner.get("/updates?bytes=2000")
  Customer {
    people: [owner],
    staff: [boss],
    staff_only: ["/moderators/*", "/moderation/*"],
    leavers: [(spare, spare.new_request("POST", "/logout", ""))],
  }
}

test "each route keeps employers apart" with scenarios {
  set_time_limit(5m)
  access_test.run(with_server, set_up_customer)
}

// This sends thousands of generated requests, and fails if one breaks a rule in state.stet, causes
// a panic or gets a 500.
test "no sequence of requests breaks a rule" (seed: request_search.Seed) with scenarios {
  request_search.run(with_server, seed, set_up_customer)
}
