// How a phone comes to hold the ads that it wants, despite damaged markers and failures.
import json
import tasks
import server/scenarios { power_loss, start }
import ../job { Job }
import ../phone { Heard, Phone }
import ../samples { sample_job }
import ./helpers {
  correct_at, draft, log_in, publish, publish_draft, review, sign_up, with_server, withdraw,
}

test "a phone is sent only published ads that match its interests" with scenarios {
  with_server(() => {
    (ann, boss) = (sign_up("ann"), log_in("boss"))
    _ = draft(ann, sample_job("Unreviewed"))
    _ = publish(boss, ann)
    _ = publish(boss, ann, Job { ..sample_job("Nurse"), field: :health })
    _ = publish(boss, ann, Job { ..sample_job("Rider"), place: :kano })

    var phone = Phone {}
    expect not phone.sync("bytes=2000&place=lagos&place=ogun&field=transport").more
    expect phone.titles() == ["Driver"]
    expect phone.sync("bytes=2000&field=transport").changes == 1
    expect phone.titles() == ["Driver", "Rider"]
    expect phone.peek("bytes=200").header("cache-control") == "no-store"
  })
}

test "a marker that's too damaged to be text starts the phone again" with scenarios {
  with_server(() => {
    _ = publish(log_in("boss"), sign_up("ann"))
    var phone = Phone { marker: "%C1QAAAAAAAAAW03pd" }
    expect phone.peek("bytes=2000").status() == 200
    expect phone.sync() is Heard { reset: true, new: 1, more: false, .. }
    expect phone.peek("bytes=2000&marker=another").status() == 400
  })
}

test "whatever a byte of its marker turns into, a phone starts again" with scenarios {
  with_server(() => {
    _ = publish(log_in("boss"), sign_up("ann"))
    first = Phone {}.peek("bytes=2000")
    marker = first.text_at("marker")
    position = each(0..marker.size)
    for byte in 0..=255 {
      if byte == marker[position] { continue }
      damaged = "{marker[..position]}%{byte.hex(2)}{marker[position + 1..]}"
      expect Phone { marker: damaged }.peek("bytes=2000").body == first.body
    }

    // A phone needn't escape its marker, so this one goes as it is.
    stray = "{marker[..position]}%{marker[position + 1..]}"
    expect Phone { marker: stray }.peek("bytes=2000").body == first.body
  })
}

test "a withdrawal whose reply was lost is sent again, even after a power failure" with scenarios {
  with_server(() => {
    (ann, boss) = (sign_up("ann"), log_in("boss"))
    scam = publish(boss, ann, sample_job("Easy money"))
    var phone = Phone {}
    _ = phone.sync()
    _ = publish(boss, ann, Job {
      ..sample_job(),
      details: "This is too long to fit beside the scam.",
    })

    expect withdraw(boss, scam, "scam").status() == 200

    lost = phone.peek("bytes=200")
    expect lost.bytes().size <= 200
    power_loss()
    start([])
    expect phone.peek("bytes=200").body == lost.body
    expect phone.sync("bytes=200") is Heard { scams: [1], new: 0, more: true, reset: false, .. }
    expect not phone.sync().more and phone.titles() == ["Driver"]
  })
}

// This runs many times, with a crash, a power loss or a bad disk at each write in turn.
test "whatever fails while moderators work, a phone ends up with what they were told"
    with scenarios {
  with_server(() => {
    (ann, boss) = (sign_up("ann"), log_in("boss"))
    (scam, moved) =
      (publish(boss, ann, sample_job("Scam")), publish(boss, ann, sample_job("Moved")))
    added = draft(ann, sample_job("Added"))
    var phone = Phone {}
    _ = phone.sync()

    (withdrawal, correction, publication, update) = simulate(
      () => tasks.all(
        () => withdraw(boss, scam, "scam"),
        () => correct_at(boss, moved, 2, `{"place":"kano"}`),
        () => publish_draft(boss, added),
        () => phone.peek("bytes=300"),
      )
    )

    if update.end is :status(200) { _ = phone.apply(update.body) }
    expect phone.sync() is Heard { more: false, reset: false, .. }
    if withdrawal.end is :status(200) { expect not phone.titles().has("Scam") }
    if correction.end is :status(200) { expect phone.ads.any((_, job) => job.place is :kano) }
    if publication.end is :status(200) { expect phone.titles().has("Added") }

    live = [review(boss, scam), review(boss, moved), review(boss, added)].filter(
      ad => ad.text_at("status") == "live"
    )
    expect phone.ads
      == Map.of(live, ad => (ad.int_at("number"), json.decode<Job>(ad.json_at("job"))))
  })
}
