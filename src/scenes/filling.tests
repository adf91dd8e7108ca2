// An employer marks their job as filled.
import json
import tasks
import server/scenarios { anonymous, kill, move_clock, start }
import ../job { Job }
import ../phone { Phone }
import ../samples { march, sample_job }
import ./helpers {
  AdStep, briefly, correct, correct_at, draft, end_as, fill, in_lagos, log_in, moderate,
  new_moderator, night_headline, night_job, night_opened, opening, publish, publish_draft, review,
  sign_up, with_server, withdraw,
}

test "a filled ad shows as that, and is withdrawn from phones even if a reply is lost"
    with scenarios {
  with_server(() => {
    (ann, boss) = (sign_up("ann"), log_in("boss"))
    id = publish(boss, ann, night_job())
    var phone = Phone {}
    _ = phone.sync(in_lagos)

    filled = fill(ann, id)
    expect filled.status() == 200 and filled.text_at("status") == "filled"
    expect filled.int_at("number") == 1 and filled.json_at("job") == json.encode(night_job())
    for shown in [ann.get("/ads/{id}"), review(boss, id), boss.get("/moderation/listings/1")] {
      expect shown.body == filled.body
    }

    for page in [ann.get("/ads"), boss.get("/moderation/ads?stage=published")] {
      expect page.json_at("ads.0") == filled.body
    }

    expect phone.peek_members(in_lagos) == `"withdrawn":[1]`
    expect phone.sync_members(in_lagos) == `"withdrawn":[1]`
    expect phone.sync_members(in_lagos) == ""
    expect Phone {}.peek_members(in_lagos) == `"reset":true`
  })
}

test "a filled ad isn't opened, and its employer's other ads stay live" with scenarios {
  with_server(() => {
    (ann, boss) = (sign_up("ann"), log_in("boss"))
    var ids = List.filled_by(2, _ => publish(boss, ann, night_job())), phone = Phone {}
    _ = phone.sync(briefly)
    ids.push(publish(boss, ann, night_job()))

    expect fill(ann, ids[0]).status() == 200
    expect phone.sync_members(opening([1, 2]))
      == `"withdrawn":[1],` + night_opened(2) + `,"new":[` + night_headline(3) + "]"
    expect ids.map(id => review(boss, id).text_at("status")) == ["filled", "live", "live"]
  })
}

test "a closed or expired ad can be filled, and a phone that dropped it isn't told again"
    with scenarios {
  with_server(() => {
    (ann, boss) = (sign_up("ann"), log_in("boss"))
    id = publish(boss, ann, Job { ..night_job(), deadline: march(1) })
    var first = Phone {}, second = Phone {}
    _ = (first.sync(in_lagos), second.sync(in_lagos))

    end_as(boss, id, each("closed", "expired"))
    expect first.sync_members(in_lagos) == `"withdrawn":[1]`

    filled = fill(ann, id)
    expect filled.status() == 200 and filled.text_at("status") == "filled"
    expect first.sync_members(in_lagos) == ""
    expect second.sync_members(in_lagos) == `"withdrawn":[1]`
  })
}

test "nobody else can mark an ad as filled, and a draft can't be" with scenarios {
  with_server(() => {
    (ann, boss) = (sign_up("ann"), log_in("boss"))
    id = publish(boss, ann, night_job())
    waiting = draft(ann, night_job())
    var phone = Phone {}
    _ = phone.sync(in_lagos)

    for other in [sign_up("bo"), new_moderator("mo"), boss] {
      expect fill(other, id).status() == 404 and fill(other, waiting).status() == 404
    }

    expect fill(anonymous(), id).status() == 401
    expect review(boss, id).text_at("status") == "live" and phone.sync_members(in_lagos) == ""

    expect ann.post("/ads/unknown/filled", "").status() == 404
    expect fill(ann, waiting).status() == 409
    expect ann.get("/ads/{waiting}").int_at("revision") == 1
    expect publish_draft(boss, waiting).text_at("status") == "live"
    expect fill(boss, publish(boss, boss)).text_at("status") == "filled"
  })
}

test "an ad that has moved is filled under its present number" with scenarios {
  with_server(() => {
    (ann, boss, in_kano) = (sign_up("ann"), log_in("boss"), "bytes=2000&place=kano")
    id = publish(boss, ann, night_job())
    var first = Phone {}, second = Phone {}
    _ = first.sync(in_lagos)
    expect correct(boss, id, `{"place":"kano"}`).int_at("number") == 3
    expect second.sync(in_kano).written == [3]

    filled = fill(ann, id)
    expect filled.status() == 200 and filled.int_at("number") == 3
    expect first.sync_members(in_lagos) == `"withdrawn":[1]`
    expect second.sync_members(in_kano) == `"withdrawn":[3]`
    for number in [1, 3] {
      expect boss.get("/moderation/listings/{number}").text_at("status") == "filled"
    }
  })
}

test "a filled ad stays as it is through a crash, a repeat, edits and being closed" with scenarios {
  with_server(() => {
    (ann, boss) = (sign_up("ann"), log_in("boss"))
    id = publish(boss, ann, night_job())
    var phone = Phone {}
    _ = phone.sync(in_lagos)
    filled = fill(ann, id)
    expect phone.sync_members(in_lagos) == `"withdrawn":[1]`
    caught_up = phone.marker

    kill()
    start([])
    expect ann.get("/ads/{id}").text_at("status") == "filled"
    for reply in [fill(ann, id), withdraw(boss, id, "closed")] {
      expect reply.status() == 200 and reply.body == filled.body
    }

    expect ann.patch("/ads/{id}", `{"title":"Cook"}`).status() == 409
    expect ann.delete("/ads/{id}").status() == 409
    expect correct_at(boss, id, none, `{"title":"Cook"}`).status() == 409
    expect correct(boss, id, `{"title":"Cook"}`).status() == 409
    expect review(boss, id).body == filled.body
    expect phone.sync_members(in_lagos) == "" and phone.marker == caught_up
  })
}

test "saying that a job is filled neither hides a scam nor costs a phone its warning"
    with scenarios {
  with_server(() => {
    (ann, boss) = (sign_up("ann"), log_in("boss"))
    id = publish(boss, ann, night_job())
    var phone = Phone {}
    _ = phone.sync(in_lagos)
    if each(false, true) { expect correct(boss, id, `{"place":"kano"}`).status() == 200 }

    if each(false, true) { expect fill(ann, id).status() == 200 }
    if each(false, true) { _ = phone.sync(in_lagos) }

    expect withdraw(boss, id, "scam").status() == 200
    expect fill(ann, id).status() == 409
    expect review(boss, id).text_at("status") == "scam"
    expect phone.sync_members(in_lagos) == `"scams":[1]`
  })
}

test "when filling races with a moderator, the ad ends up filled unless it's a scam"
    with scenarios {
  with_server(() => {
    (ann, boss, step) = (sign_up("ann"), log_in("boss"), each(AdStep.all))
    id = publish(boss, ann)
    var phone = Phone {}
    _ = phone.sync()

    (filled, moderated, update) = simulate(
      only: [],
      () => tasks.all(
        () => fill(ann, id),
        () => moderate(boss, id, step, 0),
        () => phone.peek("bytes=2000"),
      ),
    )
    ad = review(boss, id)
    outcome = (filled.status(), moderated.status(), ad.text_at("status"))
    match step {
      :flag_as_scam => expect outcome is (200 | 409, 200, "scam")
      :close => expect outcome is (200, 200, "filled")
      else => expect outcome is (200, 200 | 409, "filled") and ad.body == filled.body
    }

    _ = phone.apply(update.body)
    expect not phone.sync().more and phone.ads.is_empty()
  })
}

test "an ad that's filled as its deadline passes stays filled, whatever fails" with scenarios {
  with_server(() => {
    (ann, boss) = (sign_up("ann"), log_in("boss"))
    id = publish(boss, ann, Job { ..sample_job(), deadline: march(1) })
    var phone = Phone {}
    _ = phone.sync()

    filled = simulate(() => {
      move_clock(14h)
      fill(ann, id)
    })

    scenarios.wait(2m)
    status = ann.get("/ads/{id}").text_at("status")
    expect status == "filled" or (status == "expired" and filled.end is not :status(200))
    expect phone.sync_members("bytes=2000") == `"withdrawn":[1]`
    expect fill(ann, id).text_at("status") == "filled" and phone.sync_members("bytes=2000") == ""
  })
}
