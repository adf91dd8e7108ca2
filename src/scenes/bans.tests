// Banning an employer, and lifting the ban.
import json
import tasks
import server/scenarios { Reply, TestClient, anonymous, as_user, kill, start }
import ../phone { Phone }
import ../samples { sample_job }
import ./helpers {
  draft, fill, in_lagos, listed_ids, log_in, new_moderator, publish, publish_draft, queued_ids,
  review, sign_up, try_login, with_server, withdraw,
}

// The path for banning this ad's employer.
fn ban_path(moderator: TestClient, id: Str) -> Text {
  "/moderation/bans/{review(moderator, id).text_at("employer")}"
}

test "a ban empties a scammer's queue and shuts them out, and leaves their published ads"
    with scenarios {
  with_server(() => {
    (ann, eve, mo) = (sign_up("ann"), sign_up("eve"), new_moderator("mo"))
    (live, scam) = (publish(mo, eve), publish(mo, eve))
    expect withdraw(mo, scam, "scam").status() == 200
    (flood, honest) = (List.filled_by(200, _ => draft(eve)), draft(ann))
    var phone = Phone {}
    _ = phone.sync(in_lagos)

    ban = ban_path(mo, scam)
    for _ in 0..2 { expect mo.put(ban, "").status() == 204 }
    for _ in 0..2 {
      expect queued_ids(mo) == [honest]
      expect publish_draft(mo, flood[0]).status() == 404
      expect eve.post("/ads", json.encode(sample_job())).status() == 401
      expect try_login("eve", "eve password").status() == 403
      kill()
      start([])
    }

    expect phone.sync_members(in_lagos) == ""
    expect withdraw(mo, live, "scam").status() == 200
    expect phone.sync_members(in_lagos) == `"scams":[1]`

    for _ in 0..2 { expect mo.delete(ban).status() == 204 }
    expect eve.get("/ads").status() == 401
    returned = log_in("eve")
    expect listed_ids(returned, 50) == [scam, live]
    expect returned.post("/ads", json.encode(sample_job())).status() == 201
  })
}

test "only a moderator bans, and only an employer is banned" with scenarios {
  with_server(() => {
    (ann, eve, mo, boss) = (sign_up("ann"), sign_up("eve"), new_moderator("mo"), log_in("boss"))
    ban = ban_path(mo, draft(eve))
    for (caller, path, status) in [
      (ann, ban, 403),
      (anonymous(), ban, 401),
      (mo, "/moderation/bans/unknown", 404),
      (mo, "/moderation/bans/eve", 404),
    ] {
      expect caller.put(path, "").status() == status and caller.delete(path).status() == status
    }

    expect mo.delete(ban).status() == 204 and eve.get("/ads").int_at("ads.size") == 1
    for target in [mo, boss] {
      waiting = draft(target)
      for caller in [mo, boss] {
        expect caller.put(ban_path(mo, waiting), "").status() == 403
        expect caller.delete(ban_path(mo, waiting)).status() == 204
      }

      expect review(target, waiting).status() == 200
    }
  })
}

test "appointing someone doesn't lift their ban, and any moderator still can" with scenarios {
  with_server(() => {
    (mo, boss) = (new_moderator("mo"), log_in("boss"))
    ban = ban_path(mo, draft(sign_up("eve")))
    expect mo.put(ban, "").status() == 204 and boss.put("/moderators/eve", "").status() == 204
    expect try_login("eve", "eve password").status() == 403
    expect boss.get("/moderators").body == `{"moderators":["eve","mo"]}`
    expect mo.delete(ban).status() == 204 and try_login("eve", "eve password").status() == 200
  })
}

type BanStep = drafts | is_published | is_banned | is_let_back

test "through any bans, the queue has just the drafts made since each employer's last one" (
  steps: [(Bool, BanStep); 12],
) with scenarios {
  with_server(() => {
    (mo, names) = (new_moderator("mo"), ["ann", "eve"])
    var sessions = names.map(sign_up), is_banned = [false, false], published = 0
    var queue = List.filled_by(2, who => (who, draft(sessions[who])))
    bans = queue.map(((_, id)) => ban_path(mo, id))
    for (is_first, step) in steps {
      who = if is_first { 0 } else { 1 }
      match step {
        :drafts => {
          reply = sessions[who].post("/ads", json.encode(sample_job()))
          expect reply.status() == if is_banned[who] { 401 } else { 201 }
          if not is_banned[who] { queue.push((who, reply.text_at("id"))) }
        }
        :is_published => {
          (_, id) = queue.remove(queue.find_where(entry => entry.0 == who) else continue)
          expect publish_draft(mo, id).status() == 200
          published += 1
        }
        :is_banned => {
          expect mo.put(bans[who], "").status() == 204
          is_banned[who] = true
          queue.retain(entry => entry.0 != who)
        }
        :is_let_back => {
          expect mo.delete(bans[who]).status() == 204
          if is_banned[who] { sessions[who] = log_in(names[who]) }
          is_banned[who] = false
        }
      }

      expect (try_login(names[who], "{names[who]} password").status() == 403) == is_banned[who]
      expect queued_ids(mo) == queue.map(entry => entry.1)
      var phone = Phone {}
      expect phone.sync().new == published
    }
  })
}

type Attempt = drafts | edits | fills | logs_in

fn attempt(employer: TestClient, what: Attempt, waiting: Str, live: Str) -> Reply {
  match what {
    :drafts => employer.post("/ads", json.encode(sample_job()))
    :edits => employer.patch("/ads/{waiting}", `{"title":"Cook"}`)
    :fills => fill(employer, live)
    :logs_in => try_login("eve", "eve password")
  }
}

test "a request that races with a ban changes nothing after it" with scenarios {
  with_server(() => {
    (eve, boss, what) = (sign_up("eve"), log_in("boss"), each(Attempt.all))
    (waiting, live) = (draft(eve), publish(boss, eve))
    ban = ban_path(boss, live)
    (reply, when_banned) = simulate(
      only: [],
      () => tasks.all(
        () => attempt(eve, what, waiting, live),
        () => {
          expect boss.put(ban, "").status() == 204
          review(boss, live).body
        },
      ),
    )

    expect review(boss, live).body == when_banned
    expect boss.get("/moderation/ads").int_at("ads.size") == 0
    if what is :logs_in and reply.status() != 403 {
      expect as_user("eve").with_login(reply).get("/ads").status() == 401
    }
  })
}

test "a draft whose body arrives after a ban isn't saved, even if that's been lifted"
    with scenarios {
  with_server(() => {
    (_, boss) = (sign_up("eve"), log_in("boss"))
    (login, body) = (try_login("eve", "eve password"), json.encode(sample_job()))
    head = "POST /ads HTTP/1.1\r\nhost: 127.0.0.1\r\ncontent-type: application/json\r\n"
      + "authorization: Bearer {login.text_at("token")}\r\ncontent-length: {body.size}\r\n\r\n"
    expect scenarios.write("slow", head + body[..9], 1s)[0].end is :gave_up

    ban = "/moderation/bans/{login.text_at("id")}"
    expect boss.put(ban, "").status() == 204
    if each(false, true) { expect boss.delete(ban).status() == 204 }
    expect scenarios.write("slow", body[9..], 1s)[0].status() == 401
    expect boss.get("/moderation/ads").int_at("ads.size") == 0
  })
}

test "whatever fails during a ban, all of it happens or none" with scenarios {
  with_server(() => {
    (eve, boss) = (sign_up("eve"), log_in("boss"))
    (ban, _) = (ban_path(boss, draft(eve)), draft(eve))
    reply = simulate(() => boss.put(ban, ""))
    outcome = (boss.get("/moderation/ads").int_at("ads.size"), eve.get("/ads").status())
    expect outcome == (0, 401) or (outcome == (2, 200) and reply.end is not :status(204))
  })
}
