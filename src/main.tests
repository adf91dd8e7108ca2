// These tests run the real server on a simulated network, disk and clock.
import json
import tasks
import server/access_test { Customer }
import server/request_search
import server/scenarios { Reply, TestClient, anonymous, as_user, kill, move_clock, start }
import ./job { Job }
import ./phone { Heard, Phone, headline_of, only_a_marker }
import ./samples { march, sample_job }
import ./scenes/helpers {
  AdStep, briefly, correct, correct_at, draft, end_as, fill, in_lagos, listed_ids, log_in, moderate,
  new_moderator, night_headline, night_job, night_opened, opening, publish, publish_draft,
  queued_ids, review, sign_up, try_login, with_server, withdraw,
}

test "a phone is warned of a scam that it had dropped as closed or expired" with scenarios {
  with_server(() => {
    boss = log_in("boss")
    id = publish(boss, sign_up("ann"), Job { ..sample_job(), deadline: march(1) })
    var phone = Phone {}, elsewhere = Phone {}, latecomer = Phone {}
    expect phone.sync(in_lagos).new == 1
    expect elsewhere.sync("bytes=2000&place=kano").new == 0

    end_as(boss, id, each("closed", "expired"))
    expect phone.sync(in_lagos).withdrawn == [1]
    expect withdraw(boss, id, "scam").status() == 200

    lost = phone.peek("bytes=200&place=lagos")
    expect phone.peek("bytes=200&place=lagos").body == lost.body
    expect phone.apply(lost.body) == Heard { ..only_a_marker, scams: [1], changes: 1 }
    expect phone.sync(in_lagos) == only_a_marker

    expect elsewhere.sync("bytes=2000&place=kano") == only_a_marker
    expect latecomer.sync(in_lagos) == Heard { ..only_a_marker, reset: true }
    expect latecomer.sync(in_lagos) == only_a_marker
  })
}

test "a scam that came and went between two visits isn't named" with scenarios {
  with_server(() => {
    boss = log_in("boss")
    var phone = Phone {}
    _ = phone.sync(in_lagos)
    expect withdraw(boss, publish(boss, sign_up("ann")), "scam").status() == 200
    expect phone.sync(in_lagos) == only_a_marker
  })
}

test "a scam that had moved is named by the number that the phone was sent" with scenarios {
  with_server(() => {
    boss = log_in("boss")
    id = publish(boss, sign_up("ann"))
    var phone = Phone {}
    _ = phone.sync(in_lagos)
    expect correct(boss, id, `{"place":"kano"}`).status() == 200
    expect phone.sync(in_lagos).withdrawn == [1]

    expect withdraw(boss, id, "scam").status() == 200
    expect phone.sync(in_lagos).scams == [1]
  })
}

// Publishes a long Kano ad and then some Lagos ones. Returns the ids of those, and a phone that
// holds them. It has added Kano to its interests, but hasn't been able to afford that ad.
fn phone_adding_kano(boss: TestClient, lagos_ads: Size) -> (List<Text>, Phone) {
  ann = sign_up("ann")
  _ = publish(boss, ann, Job { ..sample_job(), place: :kano, details: "a".repeat(500) })
  ids = List.filled_by(lagos_ads, _ => publish(boss, ann))
  var phone = Phone {}
  while phone.sync(in_lagos).more {}
  expect phone.sync("bytes=200&place=lagos&place=kano") is Heard { more: true, needs: some(_), .. }
  expect phone.ads.size == lagos_ads
  (ids, phone)
}

const three_places = "place=lagos&place=kano&place=oyo"

test "a phone is warned of a scam that it had dropped in a reset" with scenarios {
  with_server(() => {
    boss = log_in("boss")
    var (ids, phone) = phone_adding_kano(boss, 1)
    expect phone.sync("bytes=200&{three_places}").reset and phone.ads.is_empty()

    expect withdraw(boss, ids[0], "scam").status() == 200
    expect phone.sync("bytes=2000&{three_places}") is Heard { scams: [2], new: 1, .. }
    expect phone.ads.keys() == [1]
  })
}

test "a reset for changed interests comes with the warning that was owed" with scenarios {
  with_server(() => {
    boss = log_in("boss")
    var (ids, phone) = phone_adding_kano(boss, 1)
    expect withdraw(boss, ids[0], "scam").status() == 200

    expect phone.sync("bytes=2000&{three_places}") is Heard { scams: [2], reset: true, .. }
    expect phone.sync("bytes=2000&{three_places}") == only_a_marker
    expect phone.ads.keys() == [1]
  })
}

test "a reset waits for the warnings that don't fit, even if replies are lost" with scenarios {
  with_server(() => {
    boss = log_in("boss")
    var (ids, phone) = phone_adding_kano(boss, 100)
    for id in ids { expect withdraw(boss, id, "scam").status() == 200 }

    var warned = List<Int>()
    while warned.size < 100 {
      lost = phone.peek("bytes=200&{three_places}")
      expect lost.bytes().size <= 200 and phone.peek("bytes=200&{three_places}").body == lost.body

      heard = phone.apply(lost.body)
      warned += heard.scams
      expect not heard.scams.is_empty()
      expect if warned.size < 100 { not heard.goes_past_scams() } else { heard.reset }
    }

    expect warned == List.filled_by(100, i => i + 2)
    expect phone.sync("bytes=2000&{three_places}")
      == Heard { ..only_a_marker, written: [1], changes: 1, new: 1 }
    expect phone.ads.keys() == [1]
  })
}

test "a phone that leaves a place still gets the warnings that it was owed there" with scenarios {
  with_server(() => {
    (ann, boss) = (sign_up("ann"), log_in("boss"))
    ids = List.filled_by(100, _ => publish(boss, ann))
    var phone = Phone {}
    while phone.sync(in_lagos).more {}
    for id in ids { _ = withdraw(boss, id, "closed") }
    expect phone.sync(in_lagos).withdrawn.size == 100
    for id in ids { expect withdraw(boss, id, "scam").status() == 200 }

    warned = ["kano", "oyo", "edo"].flat_map(place => phone.sync("bytes=200&place={place}").scams)
    expect warned == List.filled_by(100, i => i + 1)
  })
}

test "a phone may turn headlines on and off, and is sent nothing again" with scenarios {
  with_server(() => {
    (ann, boss) = (sign_up("ann"), log_in("boss"))
    _ = publish(boss, ann, night_job())
    var phone = Phone {}
    expect phone.peek_members("{in_lagos}&brief=false") == phone.peek_members(in_lagos)
    expect phone.sync_members(briefly)
      == `"reset":true,"new":[[1,"Driver","Eko Foods","lagos","transport","2035-06-30"]]`

    _ = publish(boss, ann, night_job())
    expect phone.sync(in_lagos) == Heard { ..only_a_marker, written: [2], changes: 1, new: 1 }
    expect phone.sync(briefly) == only_a_marker
    expect phone.ads.values() == [headline_of(night_job()), night_job()]
  })
}

test "a corrected headline is sent even if only the way to apply has changed, and can be opened at once"
    with scenarios {
  with_server(() => {
    boss = log_in("boss")
    id = publish(boss, sign_up("ann"), night_job())
    var phone = Phone {}
    _ = phone.sync(briefly)
    _ = phone.sync(opening([1]))

    _ = correct(boss, id, `{"deadline":"2035-07-31"}`)
    expect phone.sync_members(briefly) == `"deadlines":[[1,"2035-07-31"]]`
    _ = correct(boss, id, `{"apply":"0805 111 1111"}`)
    corrected = `"corrected":[` + night_headline(1, "2035-07-31") + "]"
    expect phone.peek_members(briefly) == corrected
    expect phone.peek_members(opening([1]))
      == corrected + `,"opened":[[1,"0805 111 1111","Night shifts"]]`

    // An ad that comes whole isn't repeated.
    expect phone.sync(opening([1], in_lagos)) == Heard { ..only_a_marker, written: [1], changes: 1 }
    expect phone.ads.get(1)?.apply == "0805 111 1111"
  })
}

test "a long ad doesn't hold up headlines, but opening it holds up all that comes after"
    with scenarios {
  with_server(() => {
    (ann, boss) = (sign_up("ann"), log_in("boss"))
    _ = publish(boss, ann, Job { ..night_job(), details: "a".repeat(500) })
    for _ in 2..=21 { _ = publish(boss, ann, night_job()) }

    var phone = Phone {}
    visits = List.filled_by(3, _ => phone.sync("bytes=600&place=lagos&brief=true"))
    expect visits.map(heard => heard.more) == [true, true, false]
    expect visits.flat_map(heard => heard.written) == List.filled_by(21, i => i + 1)

    _ = publish(boss, ann, night_job())
    short = phone.sync(opening([2, 1, 3], "bytes=300&place=lagos&brief=true"))
    expect short is Heard { opened: [2], changes: 1, more: true, .. }
    needs = short.needs else panic("it should say what it needs")
    var frugal = copy phone
    expect frugal.sync(opening([1, 3], "bytes={needs}&place=lagos&brief=true")).opened.first() == 1
    expect phone.sync(opening([1, 3]))
      == Heard { ..only_a_marker, opened: [1, 3], written: [22], changes: 3, new: 1 }
  })
}

test "the longest headline fits in a first visit of 600 bytes" with scenarios {
  with_server(() => {
    name = "a" + `"`.repeat(79)
    job = Job {
      ..night_job(),
      title: name,
      company: name,
      place: :cross_river,
      field: :manufacturing,
    }

    _ = publish(log_in("boss"), sign_up("ann"), job)

    var phone = Phone {}
    expect not phone.sync("bytes=600&brief=true").more and phone.ads.get(1) == headline_of(job)
  })
}

test "a brief that isn't true or false is refused by name" with scenarios {
  with_server(() => {
    for value in ["maybe", "", "1", "on", "TRUE", "%C1", "true&brief=false"] {
      reply = Phone {}.peek("bytes=2000&brief={value}")
      expect reply.status() == 400 and reply.text_at("field") == "brief"
    }
  })
}

test "an ad is opened once the phone holds it, and again if that reply is lost" with scenarios {
  with_server(() => {
    (ann, boss) = (sign_up("ann"), log_in("boss"))
    _ = publish(boss, ann, night_job())
    var phone = Phone {}
    expect phone.sync_members(opening([1])) == `"reset":true,"new":[` + night_headline(1) + "]"
    expect phone.peek_members(opening([1, 99, 1]))
      == `"opened":[[1,"0803 000 0000","Night shifts"]]`
    expect phone.sync_members(opening([1, 99, 1])) == night_opened(1)
    expect phone.sync_members(briefly) == ""

    _ = publish(boss, ann, Job { ..night_job(), details: "" })
    expect phone.sync_members(opening([2])) == `"new":[` + night_headline(2) + "]"
    expect phone.sync_members(opening([2], in_lagos)) == `"opened":[[2,"0803 000 0000",""]]`
  })
}

test "an ad that's withdrawn or was never held isn't opened" with scenarios {
  with_server(() => {
    (ann, boss) = (sign_up("ann"), log_in("boss"))
    ids = List.filled_by(4, _ => publish(boss, ann, night_job()))
    var phone = Phone {}
    _ = phone.sync(briefly)

    expect withdraw(boss, ids[0], "scam").status() == 200
    _ = withdraw(boss, ids[1], "closed")
    expect correct(boss, ids[2], `{"place":"kano"}`).int_at("number") == 8
    expect phone.sync_members(opening([1, 2, 3, 4, 8]))
      == `"scams":[1],"withdrawn":[2,3],` + night_opened(4)

    expect withdraw(boss, ids[1], "scam").status() == 200
    expect phone.sync_members(opening([2])) == `"scams":[2]`
  })
}

test "an ad is opened only after the last warning, even if replies are lost" with scenarios {
  with_server(() => {
    (ann, boss) = (sign_up("ann"), log_in("boss"))
    ids = List.filled_by(101, _ => publish(boss, ann, night_job()))
    var phone = Phone {}
    while phone.sync(briefly).more {}
    for id in ids[..100] { expect withdraw(boss, id, "scam").status() == 200 }

    query = opening([101], "bytes=200&place=lagos&brief=true")
    var warned = List<Int>()
    loop {
      lost = phone.peek(query)
      expect lost.bytes().size <= 200 and phone.peek(query).body == lost.body

      heard = phone.apply(lost.body)
      warned += heard.scams
      expect heard.changes > 0 and (heard.opened.is_empty() or warned.size == 100)
      if not heard.more { break }
    }

    expect warned == List.filled_by(100, i => i + 1)
    expect phone.ads == Map.of_pairs([(101, night_job())])
  })
}

test "an ad that's no longer wanted isn't opened, and nor is any after a reset" with scenarios {
  with_server(() => {
    (ann, boss) = (sign_up("ann"), log_in("boss"))
    _ = (publish(boss, ann, night_job()), publish(boss, ann, Job { ..night_job(), place: :kano }))
    var phone = Phone {}
    expect phone.sync("{briefly}&place=kano").new == 2
    expect phone.sync_members(opening([2, 1])) == `"unwanted":[2],` + night_opened(1)

    _ = publish(boss, ann, night_job())
    expect phone.sync(in_lagos) == Heard { ..only_a_marker, written: [3], changes: 1, new: 1 }
    expect phone.ads.get(3) == night_job()

    phone.marker = "x{phone.marker else ""}"
    expect phone.sync_members(opening([1]))
      == `"reset":true,"new":[` + "{night_headline(1)},{night_headline(3)}]"
  })
}

test "nothing is opened until a passed deadline's withdrawal is saved" with scenarios {
  with_server(() => {
    (ann, boss) = (sign_up("ann"), log_in("boss"))
    _ = (
      publish(boss, ann, Job { ..night_job(), deadline: march(1) }),
      publish(boss, ann, night_job()),
    )
    var phone = Phone {}
    _ = phone.sync(briefly)

    scenarios.set_disk_fault(:full)
    move_clock(14h)
    scenarios.wait(1h)
    expect phone.peek_members(opening([1, 2])) == `"more":true`

    scenarios.set_disk_fault(:ok)
    scenarios.wait(2m)
    expect phone.sync_members(opening([1, 2])) == `"withdrawn":[1],` + night_opened(2)
  })
}

test "an open that isn't a positive whole number is refused by name, as is a 21st" with scenarios {
  with_server(() => {
    twenty = opening(List.filled_by(20, i => i + 1))
    expect Phone {}.peek(twenty).status() == 200
    for query in ["x", "0", "-1", "1.5", "1,2", "", "%C1"].map(value => "{briefly}&open={value}")
        + ["{twenty}&open=21", "{twenty}&open=1"] {
      reply = Phone {}.peek(query)
      expect reply.status() == 400 and reply.text_at("field") == "open"
    }
  })
}

test "a number that's too large for any ad is passed over" with scenarios {
  with_server(() => {
    _ = publish(log_in("boss"), sign_up("ann"), night_job())
    var phone = Phone {}
    _ = phone.sync(briefly)
    for digits in ["4294967297", "18446744073709551617", "9".repeat(100)] {
      expect phone.sync("{briefly}&open={digits}") == only_a_marker
      expect phone.peek_members("{briefly}&open={digits}&open=1") == night_opened(1)
    }
  })
}

test "a filled ad shows as that, and is withdrawn from phones even if a reply is lost"
    with scenarios {
  with_server(() => {
    (ann, boss) = (sign_up("ann"), log_in("boss"))
    id = publish(boss, ann, night_job())
    var phone = Phone {}
    _ = phone.sync(in_lagos)

    filled = fill(ann, id)
    expect filled.status() == 200 and filled.text_at("status") == "filled"
    expect filled.int_at("number") == 1 and filled.json_at("job") == json.encode(night_job())
    for shown in [ann.get("/ads/{id}"), review(boss, id), boss.get("/moderation/listings/1")] {
      expect shown.body == filled.body
    }

    for page in [ann.get("/ads"), boss.get("/moderation/ads?stage=published")] {
      expect page.json_at("ads.0") == filled.body
    }

    expect phone.peek_members(in_lagos) == `"withdrawn":[1]`
    expect phone.sync_members(in_lagos) == `"withdrawn":[1]`
    expect phone.sync_members(in_lagos) == ""
    expect Phone {}.peek_members(in_lagos) == `"reset":true`
  })
}

test "a filled ad isn't opened, and its employer's other ads stay live" with scenarios {
  with_server(() => {
    (ann, boss) = (sign_up("ann"), log_in("boss"))
    var ids = List.filled_by(2, _ => publish(boss, ann, night_job())), phone = Phone {}
    _ = phone.sync(briefly)
    ids.push(publish(boss, ann, night_job()))

    expect fill(ann, ids[0]).status() == 200
    expect phone.sync_members(opening([1, 2]))
      == `"withdrawn":[1],` + night_opened(2) + `,"new":[` + night_headline(3) + "]"
    expect ids.map(id => review(boss, id).text_at("status")) == ["filled", "live", "live"]
  })
}

test "a closed or expired ad can be filled, and a phone that dropped it isn't told again"
    with scenarios {
  with_server(() => {
    (ann, boss) = (sign_up("ann"), log_in("boss"))
    id = publish(boss, ann, Job { ..night_job(), deadline: march(1) })
    var first = Phone {}, second = Phone {}
    _ = (first.sync(in_lagos), second.sync(in_lagos))

    end_as(boss, id, each("closed", "expired"))
    expect first.sync_members(in_lagos) == `"withdrawn":[1]`

    filled = fill(ann, id)
    expect filled.status() == 200 and filled.text_at("status") == "filled"
    expect first.sync_members(in_lagos) == ""
    expect second.sync_members(in_lagos) == `"withdrawn":[1]`
  })
}

test "nobody else can mark an ad as filled, and a draft can't be" with scenarios {
  with_server(() => {
    (ann, boss) = (sign_up("ann"), log_in("boss"))
    id = publish(boss, ann, night_job())
    waiting = draft(ann, night_job())
    var phone = Phone {}
    _ = phone.sync(in_lagos)

    for other in [sign_up("bo"), new_moderator("mo"), boss] {
      expect fill(other, id).status() == 404 and fill(other, waiting).status() == 404
    }

    expect fill(anonymous(), id).status() == 401
    expect review(boss, id).text_at("status") == "live" and phone.sync_members(in_lagos) == ""

    expect ann.post("/ads/unknown/filled", "").status() == 404
    expect fill(ann, waiting).status() == 409
    expect ann.get("/ads/{waiting}").int_at("revision") == 1
    expect publish_draft(boss, waiting).text_at("status") == "live"
    expect fill(boss, publish(boss, boss)).text_at("status") == "filled"
  })
}

test "an ad that has moved is filled under its present number" with scenarios {
  with_server(() => {
    (ann, boss, in_kano) = (sign_up("ann"), log_in("boss"), "bytes=2000&place=kano")
    id = publish(boss, ann, night_job())
    var first = Phone {}, second = Phone {}
    _ = first.sync(in_lagos)
    expect correct(boss, id, `{"place":"kano"}`).int_at("number") == 3
    expect second.sync(in_kano).written == [3]

    filled = fill(ann, id)
    expect filled.status() == 200 and filled.int_at("number") == 3
    expect first.sync_members(in_lagos) == `"withdrawn":[1]`
    expect second.sync_members(in_kano) == `"withdrawn":[3]`
    for number in [1, 3] {
      expect boss.get("/moderation/listings/{number}").text_at("status") == "filled"
    }
  })
}

test "a filled ad stays as it is through a crash, a repeat, edits and being closed" with scenarios {
  with_server(() => {
    (ann, boss) = (sign_up("ann"), log_in("boss"))
    id = publish(boss, ann, night_job())
    var phone = Phone {}
    _ = phone.sync(in_lagos)
    filled = fill(ann, id)
    expect phone.sync_members(in_lagos) == `"withdrawn":[1]`
    caught_up = phone.marker

    kill()
    start([])
    expect ann.get("/ads/{id}").text_at("status") == "filled"
    for reply in [fill(ann, id), withdraw(boss, id, "closed")] {
      expect reply.status() == 200 and reply.body == filled.body
    }

    expect ann.patch("/ads/{id}", `{"title":"Cook"}`).status() == 409
    expect ann.delete("/ads/{id}").status() == 409
    expect correct_at(boss, id, none, `{"title":"Cook"}`).status() == 409
    expect correct(boss, id, `{"title":"Cook"}`).status() == 409
    expect review(boss, id).body == filled.body
    expect phone.sync_members(in_lagos) == "" and phone.marker == caught_up
  })
}

test "saying that a job is filled neither hides a scam nor costs a phone its warning"
    with scenarios {
  with_server(() => {
    (ann, boss) = (sign_up("ann"), log_in("boss"))
    id = publish(boss, ann, night_job())
    var phone = Phone {}
    _ = phone.sync(in_lagos)
    if each(false, true) { expect correct(boss, id, `{"place":"kano"}`).status() == 200 }

    if each(false, true) { expect fill(ann, id).status() == 200 }
    if each(false, true) { _ = phone.sync(in_lagos) }

    expect withdraw(boss, id, "scam").status() == 200
    expect fill(ann, id).status() == 409
    expect review(boss, id).text_at("status") == "scam"
    expect phone.sync_members(in_lagos) == `"scams":[1]`
  })
}

test "when filling races with a moderator, the ad ends up filled unless it's a scam"
    with scenarios {
  with_server(() => {
    (ann, boss, step) = (sign_up("ann"), log_in("boss"), each(AdStep.all))
    id = publish(boss, ann)
    var phone = Phone {}
    _ = phone.sync()

    (filled, moderated, update) = simulate(
      only: [],
      () => tasks.all(
        () => fill(ann, id),
        () => moderate(boss, id, step, 0),
        () => phone.peek("bytes=2000"),
      ),
    )
    ad = review(boss, id)
    outcome = (filled.status(), moderated.status(), ad.text_at("status"))
    match step {
      :flag_as_scam => expect outcome is (200 | 409, 200, "scam")
      :close => expect outcome is (200, 200, "filled")
      else => expect outcome is (200, 200 | 409, "filled") and ad.body == filled.body
    }

    _ = phone.apply(update.body)
    expect not phone.sync().more and phone.ads.is_empty()
  })
}

test "an ad that's filled as its deadline passes stays filled, whatever fails" with scenarios {
  with_server(() => {
    (ann, boss) = (sign_up("ann"), log_in("boss"))
    id = publish(boss, ann, Job { ..sample_job(), deadline: march(1) })
    var phone = Phone {}
    _ = phone.sync()

    filled = simulate(() => {
      move_clock(14h)
      fill(ann, id)
    })

    scenarios.wait(2m)
    status = ann.get("/ads/{id}").text_at("status")
    expect status == "filled" or (status == "expired" and filled.end is not :status(200))
    expect phone.sync_members("bytes=2000") == `"withdrawn":[1]`
    expect fill(ann, id).text_at("status") == "filled" and phone.sync_members("bytes=2000") == ""
  })
}

// The path for banning this ad's employer.
fn ban_path(moderator: TestClient, id: Str) -> Text {
  "/moderation/bans/{review(moderator, id).text_at("employer")}"
}

test "a ban empties a scammer's queue and shuts them out, and leaves their published ads"
    with scenarios {
  with_server(() => {
    (ann, eve, mo) = (sign_up("ann"), sign_up("eve"), new_moderator("mo"))
    (live, scam) = (publish(mo, eve), publish(mo, eve))
    expect withdraw(mo, scam, "scam").status() == 200
    (flood, honest) = (List.filled_by(200, _ => draft(eve)), draft(ann))
    var phone = Phone {}
    _ = phone.sync(in_lagos)

    ban = ban_path(mo, scam)
    for _ in 0..2 { expect mo.put(ban, "").status() == 204 }
    for _ in 0..2 {
      expect queued_ids(mo) == [honest]
      expect publish_draft(mo, flood[0]).status() == 404
      expect eve.post("/ads", json.encode(sample_job())).status() == 401
      expect try_login("eve", "eve password").status() == 403
      kill()
      start([])
    }

    expect phone.sync_members(in_lagos) == ""
    expect withdraw(mo, live, "scam").status() == 200
    expect phone.sync_members(in_lagos) == `"scams":[1]`

    for _ in 0..2 { expect mo.delete(ban).status() == 204 }
    expect eve.get("/ads").status() == 401
    returned = log_in("eve")
    expect listed_ids(returned, 50) == [scam, live]
    expect returned.post("/ads", json.encode(sample_job())).status() == 201
  })
}

test "only a moderator bans, and only an employer is banned" with scenarios {
  with_server(() => {
    (ann, eve, mo, boss) = (sign_up("ann"), sign_up("eve"), new_moderator("mo"), log_in("boss"))
    ban = ban_path(mo, draft(eve))
    for (caller, path, status) in [
      (ann, ban, 403),
      (anonymous(), ban, 401),
      (mo, "/moderation/bans/unknown", 404),
      (mo, "/moderation/bans/eve", 404),
    ] {
      expect caller.put(path, "").status() == status and caller.delete(path).status() == status
    }

    expect mo.delete(ban).status() == 204 and eve.get("/ads").int_at("ads.size") == 1
    for target in [mo, boss] {
      waiting = draft(target)
      for caller in [mo, boss] {
        expect caller.put(ban_path(mo, waiting), "").status() == 403
        expect caller.delete(ban_path(mo, waiting)).status() == 204
      }

      expect review(target, waiting).status() == 200
    }
  })
}

test "appointing someone doesn't lift their ban, and any moderator still can" with scenarios {
  with_server(() => {
    (mo, boss) = (new_moderator("mo"), log_in("boss"))
    ban = ban_path(mo, draft(sign_up("eve")))
    expect mo.put(ban, "").status() == 204 and boss.put("/moderators/eve", "").status() == 204
    expect try_login("eve", "eve password").status() == 403
    expect boss.get("/moderators").body == `{"moderators":["eve","mo"]}`
    expect mo.delete(ban).status() == 204 and try_login("eve", "eve password").status() == 200
  })
}

type BanStep = drafts | is_published | is_banned | is_let_back

test "through any bans, the queue has just the drafts made since each employer's last one" (
  steps: [(Bool, BanStep); 12],
) with scenarios {
  with_server(() => {
    (mo, names) = (new_moderator("mo"), ["ann", "eve"])
    var sessions = names.map(sign_up), is_banned = [false, false], published = 0
    var queue = List.filled_by(2, who => (who, draft(sessions[who])))
    bans = queue.map(((_, id)) => ban_path(mo, id))
    for (is_first, step) in steps {
      who = if is_first { 0 } else { 1 }
      match step {
        :drafts => {
          reply = sessions[who].post("/ads", json.encode(sample_job()))
          expect reply.status() == if is_banned[who] { 401 } else { 201 }
          if not is_banned[who] { queue.push((who, reply.text_at("id"))) }
        }
        :is_published => {
          (_, id) = queue.remove(queue.find_where(entry => entry.0 == who) else continue)
          expect publish_draft(mo, id).status() == 200
          published += 1
        }
        :is_banned => {
          expect mo.put(bans[who], "").status() == 204
          is_banned[who] = true
          queue.retain(entry => entry.0 != who)
        }
        :is_let_back => {
          expect mo.delete(bans[who]).status() == 204
          if is_banned[who] { sessions[who] = log_in(names[who]) }
          is_banned[who] = false
        }
      }

      expect (try_login(names[who], "{names[who]} password").status() == 403) == is_banned[who]
      expect queued_ids(mo) == queue.map(entry => entry.1)
      var phone = Phone {}
      expect phone.sync().new == published
    }
  })
}

type Attempt = drafts | edits | fills | logs_in

fn attempt(employer: TestClient, what: Attempt, waiting: Str, live: Str) -> Reply {
  match what {
    :drafts => employer.post("/ads", json.encode(sample_job()))
    :edits => employer.patch("/ads/{waiting}", `{"title":"Cook"}`)
    :fills => fill(employer, live)
    :logs_in => try_login("eve", "eve password")
  }
}

test "a request that races with a ban changes nothing after it" with scenarios {
  with_server(() => {
    (eve, boss, what) = (sign_up("eve"), log_in("boss"), each(Attempt.all))
    (waiting, live) = (draft(eve), publish(boss, eve))
    ban = ban_path(boss, live)
    (reply, when_banned) = simulate(
      only: [],
      () => tasks.all(
        () => attempt(eve, what, waiting, live),
        () => {
          expect boss.put(ban, "").status() == 204
          review(boss, live).body
        },
      ),
    )

    expect review(boss, live).body == when_banned
    expect boss.get("/moderation/ads").int_at("ads.size") == 0
    if what is :logs_in and reply.status() != 403 {
      expect as_user("eve").with_login(reply).get("/ads").status() == 401
    }
  })
}

test "a draft whose body arrives after a ban isn't saved, even if that's been lifted"
    with scenarios {
  with_server(() => {
    (_, boss) = (sign_up("eve"), log_in("boss"))
    (login, body) = (try_login("eve", "eve password"), json.encode(sample_job()))
    head = "POST /ads HTTP/1.1\r\nhost: 127.0.0.1\r\ncontent-type: application/json\r\n"
      + "authorization: Bearer {login.text_at("token")}\r\ncontent-length: {body.size}\r\n\r\n"
    expect scenarios.write("slow", head + body[..9], 1s)[0].end is :gave_up

    ban = "/moderation/bans/{login.text_at("id")}"
    expect boss.put(ban, "").status() == 204
    if each(false, true) { expect boss.delete(ban).status() == 204 }
    expect scenarios.write("slow", body[9..], 1s)[0].status() == 401
    expect boss.get("/moderation/ads").int_at("ads.size") == 0
  })
}

test "whatever fails during a ban, all of it happens or none" with scenarios {
  with_server(() => {
    (eve, boss) = (sign_up("eve"), log_in("boss"))
    (ban, _) = (ban_path(boss, draft(eve)), draft(eve))
    reply = simulate(() => boss.put(ban, ""))
    outcome = (boss.get("/moderation/ads").int_at("ads.size"), eve.get("/ads").status())
    expect outcome == (0, 401) or (outcome == (2, 200) and reply.end is not :status(204))
  })
}

fn set_up_customer(name: Str) -> Customer {
  (owner, spare) = (sign_up(name), log_in(name))
  boss = log_in("boss")
  _ = correct_at(boss, draft(owner, sample_job("{name}'s draft")), 1, `{"field":"other"}`)
  _ = correct(
    boss,
    publish(boss, owner),
    json.encode(Job { ..sample_job("Public ad"), details: "No fees" }),
  )
  _ = fill(owner, publish(boss, owner))
  _ = owner.get("/updates?bytes=2000")
  Customer {
    people: [owner],
    staff: [boss],
    staff_only: ["/moderators/*", "/moderation/*"],
    leavers: [(spare, spare.new_request("POST", "/logout", ""))],
  }
}

test "each route keeps employers apart" with scenarios {
  set_time_limit(5m)
  access_test.run(with_server, set_up_customer)
}

// This sends thousands of generated requests, and fails if one breaks a rule in state.stet, causes
// a panic or gets a 500.
test "no sequence of requests breaks a rule" (seed: request_search.Seed) with scenarios {
  request_search.run(with_server, seed, set_up_customer)
}
