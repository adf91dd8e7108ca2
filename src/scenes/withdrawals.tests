// How an ad comes down, at a moderator's word or at its deadline.
import server/scenarios { becomes_true, kill, move_clock, power_loss, start }
import ../job { Job }
import ../phone { Heard, Phone }
import ../samples { march, sample_job }
import ./helpers {
  correct, correct_at, draft, log_in, publish, publish_draft, review, sign_up, with_server,
  withdraw,
}

test "a withdrawal is final, though it may turn out to be for a scam" with scenarios {
  with_server(() => {
    (ann, boss) = (sign_up("ann"), log_in("boss"))
    expect withdraw(boss, draft(ann), "scam").status() == 409

    id = publish(boss, ann)
    for (reason, status) in [
      ("closed", "closed"),
      ("closed", "closed"),
      ("scam", "scam"),
      ("closed", "scam"),
    ] {
      expect withdraw(boss, id, reason).text_at("status") == status
      expect correct_at(boss, id, none, `{"title":"Cook"}`).status() == 409
      expect correct(boss, id, `{"title":"Cook"}`).status() == 409
      expect publish_draft(boss, id).status() == 409
      expect boss.delete("/moderation/ads/{id}").status() == 409
    }
  })
}

test "an ad is withdrawn when its deadline ends in Nigeria, unless that was extended"
    with scenarios {
  with_server(() => {
    (ann, boss) = (sign_up("ann"), log_in("boss"))
    ending = publish(boss, ann, Job { ..sample_job("Ending"), deadline: march(1) })
    extended = publish(boss, ann, Job { ..sample_job("Extended"), deadline: march(1) })
    expect correct(boss, extended, `{"deadline":"9999-12-31"}`).status() == 200

    var phone = Phone {}
    move_clock(13h + 59m)  // It was just after 10:00 in Lagos.
    expect phone.sync().new == 2

    // The deadline passes while the server is down.
    kill()
    move_clock(1m)
    start([])
    expect becomes_true(5s, () => review(boss, ending).text_at("status") == "expired")
    expect phone.sync() is Heard { withdrawn: [1], more: false, .. }
    expect phone.titles() == ["Extended"]
  })
}

test "when thousands of ads end at one midnight, new ads wait for seconds, and a scam doesn't"
    with scenarios {
  set_time_limit(5m)
  with_server(() => {
    (ann, boss) = (sign_up("ann"), log_in("boss"))
    for _ in 0..3000 {
      _ = publish(boss, ann, Job { ..sample_job("Ending"), deadline: march(1) })
    }

    scam = publish(boss, ann, sample_job("Scam"))
    var phone = Phone {}
    while phone.sync("bytes=65536").more {}
    _ = publish(boss, ann, sample_job("Fresh"))

    move_clock(14h)
    expect becomes_true(5s, () => not phone.sync("bytes=65536").withdrawn.is_empty())

    // Partway through the expiries, a scam is found, and then the power fails.
    expect withdraw(boss, scam, "scam").status() == 200
    expect phone.sync("bytes=65536") is Heard { scams: [3001], new: 0, more: true, needs: none, .. }
    expect 0 < phone.ads.size < 3000
    power_loss()
    start([])
    expect becomes_true(5s, () => {
      heard = phone.sync("bytes=65536")
      expect not heard.reset and (heard.new == 0 or phone.titles() == ["Fresh"])
      not heard.more
    })

    expect phone.titles() == ["Fresh"]
  })
}

test "while a full disk holds up an expiry, new ads wait, and then they come" with scenarios {
  with_server(() => {
    (ann, boss) = (sign_up("ann"), log_in("boss"))
    _ = publish(boss, ann, Job { ..sample_job("Ending"), deadline: march(1) })
    var phone = Phone {}
    _ = phone.sync()
    _ = publish(boss, ann, sample_job("Fresh"))

    scenarios.set_disk_fault(:full)
    move_clock(14h)
    scenarios.wait(1h)
    expect phone.sync() is Heard { changes: 0, more: true, needs: none, .. }

    scenarios.set_disk_fault(:ok)
    scenarios.wait(2m)
    expect phone.sync() is Heard { withdrawn: [1], new: 1, more: false, .. }
  })
}
