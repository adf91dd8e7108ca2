// Correcting a live ad, and the revisions and numbers that it then takes.
import json
import tasks
import server/scenarios { kill, start }
import ../job { Job, Place }
import ../phone { Phone }
import ../samples { march, sample_job }
import ../views { AdView }
import ./helpers {
  AdStep, correct, correct_at, draft, log_in, moderate, new_moderator, night_job, publish, refusal,
  review, sign_up, with_server, withdraw,
}

test "a moderator corrects a draft or a live ad, but not a live one to a deadline that has passed"
    with scenarios {
  with_server(() => {
    (ann, boss) = (sign_up("ann"), log_in("boss"))
    expect correct_at(boss, draft(ann), 1, `{"title":"Cook"}`).int_at("revision") == 2

    id = publish(boss, ann)
    expect correct_at(boss, id, 1, `{"title":"Cook"}`).contains("revised")
    expect correct(boss, id, `{"title":"Cook"}`).int_at("number") == 1
    expect correct(boss, id, `{"deadline":"2027-02-28"}`).contains("deadline_passed")
    expect correct(boss, id, `{"place":"kano"}`).int_at("number") == 4
    expect review(boss, id).json_at("job")
      == json.encode(Job { ..sample_job("Cook"), place: :kano })
  })
}

test "a correction is refused for a withdrawal, then its revision, its words and its deadline"
    with scenarios {
  with_server(() => {
    boss = log_in("boss")
    id = publish(boss, sign_up("ann"), night_job())
    changes = `{"title":"---","deadline":"2020-01-01"}`
    expect refusal(correct_at(boss, id, none, changes)) == (400, "revision_needed")
    expect refusal(correct_at(boss, id, 1, changes)) == (409, "revised")
    unreadable = correct_at(boss, id, 2, changes)
    expect unreadable.status() == 400 and unreadable.text_at("field") == "title"
    expect refusal(correct_at(boss, id, 2, `{"deadline":"2020-01-01"}`)) == (409, "deadline_passed")
    expect review(boss, id).int_at("revision") == 2

    expect withdraw(boss, id, "closed").status() == 200
    expect refusal(correct_at(boss, id, none, changes)) == (409, "withdrawn")
  })
}

test "a correction clears details with an empty text, and refuses a null or an unknown field"
    with scenarios {
  with_server(() => {
    boss = log_in("boss")
    id = publish(boss, sign_up("ann"), night_job())
    var phone = Phone {}
    expect phone.sync().written == [1]

    for (field, changes) in [("details", `{"details":null}`), ("pay", `{"pay":"80000"}`)] {
      reply = correct_at(boss, id, 2, changes)
      expect reply.status() == 400 and reply.text_at("field") == field
    }

    cleared = correct_at(boss, id, 2, `{"details":""}`)
    expect cleared.status() == 200 and cleared.int_at("revision") == 3
    update = phone.peek("bytes=2000")
    expect update.int_at("corrected.0.id") == 1 and not update.contains("details")
  })
}

test "a stale copy of a live ad doesn't undo another moderator's correction" with scenarios {
  with_server(() => {
    (boss, mo) = (log_in("boss"), new_moderator("mo"))
    id = publish(boss, sign_up("ann"))
    first = correct_at(mo, id, 2, `{"apply":"0805 111 1111"}`)

    stale = json.encode(sample_job("Van driver"))
    expect correct_at(boss, id, none, stale).status() == 400
    for revision in [1, 2, 4] { expect correct_at(boss, id, revision, stale).status() == 409 }

    expect first.int_at("revision") == 3 and review(boss, id).body == first.body
    var phone = Phone {}
    expect not phone.peek("bytes=2000").contains("revision")
    _ = phone.sync()
    expect phone.ads.values() == [Job { ..sample_job(), apply: "0805 111 1111" }]

    second = correct_at(boss, id, 3, `{"title":"Van driver"}`)
    expect second.int_at("revision") == 4
    expect second.json_at("job")
      == json.encode(Job { ..sample_job("Van driver"), apply: "0805 111 1111" })
  })
}

test "an ad's revision goes on through publishing, a move and a crash" with scenarios {
  with_server(() => {
    (ann, mo) = (sign_up("ann"), new_moderator("mo"))
    id = publish(mo, ann)
    expect review(mo, id).int_at("revision") == 2 and ann.get("/ads/{id}").int_at("revision") == 2
    moved = correct_at(mo, id, 2, `{"place":"kano"}`)
    expect moved.int_at("number") == 3 and moved.int_at("revision") == 3

    kill()
    start([])
    extension = `{"deadline":"2035-07-31"}`
    expect correct_at(mo, id, 2, extension).status() == 409
    expect correct_at(mo, id, 3, extension).status() == 200
    expect withdraw(mo, id, "closed").int_at("revision") == 4
    expect correct_at(mo, id, 4, extension).status() == 409
  })
}

test "a move is made once for each idempotency key, even across a crash" with scenarios {
  with_server(() => {
    boss = log_in("boss")
    id = publish(boss, sign_up("ann"), night_job())
    (keyed, to_kano) = (boss.with_header("idempotency-key", "k"), `{"place":"kano"}`)
    moved = correct_at(keyed, id, 2, to_kano)
    expect moved.status() == 200 and moved.int_at("number") == 3 and moved.int_at("revision") == 3

    kill()
    start([])
    repeated = correct_at(keyed, id, 2, to_kano)
    expect repeated.status() == 200 and repeated.body == moved.body
    expect refusal(correct_at(boss, id, 2, to_kano)) == (409, "revised")
    expect review(boss, id).body == moved.body
  })
}

test "a correction that changes nothing takes a revision, and costs phones nothing" with scenarios {
  with_server(() => {
    boss = log_in("boss")
    id = publish(boss, sign_up("ann"))
    var phone = Phone {}
    _ = phone.sync()
    quiet = phone.peek("bytes=2000").body
    expect correct(boss, id, `{}`).int_at("revision") == 3
    expect phone.peek("bytes=2000").body == quiet
  })
}

type CopyStep = reads | rewords | moves | extends | saves_unchanged

// Each of two moderators keeps a copy of the ad, and saves all of it.
test "a correction is accepted just when no other was since its moderator read the ad" (
  steps: [(Bool, CopyStep); 10],
) with scenarios {
  with_server(() => {
    moderators = [log_in("boss"), new_moderator("mo")]
    id = publish(moderators[0], sign_up("ann"))
    var latest = json.decode<AdView>(review(moderators[0], id).body)
    var copies = [latest, latest], is_stale = [false, false]
    for turn, (is_first, step) in steps {
      who = if is_first { 0 } else { 1 }
      var job = copy copies[who].job
      match step {
        :reads => {
          copies[who] = latest
          is_stale[who] = false
          continue
        }
        :rewords => job.title = "Cook {turn % 2}"
        :moves => job.place = Place.all[turn % 2]
        :extends => job.deadline = march(20 + turn % 2)
        :saves_unchanged => {}
      }

      reply = correct_at(moderators[who], id, copies[who].revision, json.encode(job))
      expect reply.status() == if is_stale[who] { 409 } else { 200 }
      if not is_stale[who] {
        latest = json.decode<AdView>(reply.body)
        expect latest.job == job and latest.revision == copies[who].revision + 1
        copies[who] = latest
        is_stale[1 - who] = true
      }

      var phone = Phone {}
      _ = phone.sync()
      expect json.decode<AdView>(review(moderators[who], id).body) == latest
      expect phone.ads.values() == [latest.job]
    }
  })
}

test "when two corrections of one revision race, only one of them happens" with scenarios {
  with_server(() => {
    (boss, mo) = (log_in("boss"), new_moderator("mo"))
    id = publish(boss, sign_up("ann"))
    (moved, reworded) = simulate(
      only: [],
      () => tasks.all(
        () => correct_at(mo, id, 2, `{"place":"kano"}`).status(),
        () => correct_at(boss, id, 2, `{"title":"Cook"}`).status(),
      ),
    )
    ad = review(boss, id)
    outcome = (moved, reworded, ad.text_at("job.place"), ad.text_at("job.title"))
    expect outcome is (200, 409, "kano", "Driver") | (409, 200, "lagos", "Cook")
  })
}

test "an ad that has moved is still found by the number that an offline phone has" with scenarios {
  with_server(() => {
    boss = log_in("boss")
    moved = correct(boss, publish(boss, sign_up("ann")), `{"place":"kano"}`)
    found = boss.get("/moderation/listings/1")
    expect found.status() == 200 and found.body == moved.body
  })
}

test "each number that a phone was ever sent leads to its ad, and no other number leads anywhere" (
  steps: [(Bool, AdStep); 8],
) with scenarios {
  with_server(() => {
    (ann, boss) = (sign_up("ann"), log_in("boss"))
    ids = List.filled_by(2, _ => publish(boss, ann))
    var phone = Phone {}, sent = Map.of_pairs([(1, 0), (2, 1)])
    _ = phone.sync()
    for turn, (is_first, step) in steps {
      ad = if is_first { 0 } else { 1 }
      _ = moderate(boss, ids[ad], step, turn, review(boss, ids[ad]).int_at("revision"))
      _ = phone.sync()
      for number, _ in phone.ads { _ = sent.get_or_insert(number, ad) }
    }

    for number in 0..25 {
      found = boss.get("/moderation/listings/{number}")
      match sent.get(number) {
        some(ad) => expect found.body == review(boss, ids[ad]).body
        none => expect found.status() == 404
      }
    }
  })
}
