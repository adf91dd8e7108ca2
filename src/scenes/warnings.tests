// Which phones are warned of a scam, and when.
import server/scenarios { TestClient }
import ../job { Job }
import ../phone { Heard, Phone, only_a_marker }
import ../samples { march, sample_job }
import ./helpers { correct, end_as, in_lagos, log_in, publish, sign_up, with_server, withdraw }

test "a phone is warned of a scam that it had dropped as closed or expired" with scenarios {
  with_server(() => {
    boss = log_in("boss")
    id = publish(boss, sign_up("ann"), Job { ..sample_job(), deadline: march(1) })
    var phone = Phone {}, elsewhere = Phone {}, latecomer = Phone {}
    expect phone.sync(in_lagos).new == 1
    expect elsewhere.sync("bytes=2000&place=kano").new == 0

    end_as(boss, id, each("closed", "expired"))
    expect phone.sync(in_lagos).withdrawn == [1]
    expect withdraw(boss, id, "scam").status() == 200

    lost = phone.peek("bytes=200&place=lagos")
    expect phone.peek("bytes=200&place=lagos").body == lost.body
    expect phone.apply(lost.body) == Heard { ..only_a_marker, scams: [1], changes: 1 }
    expect phone.sync(in_lagos) == only_a_marker

    expect elsewhere.sync("bytes=2000&place=kano") == only_a_marker
    expect latecomer.sync(in_lagos) == Heard { ..only_a_marker, reset: true }
    expect latecomer.sync(in_lagos) == only_a_marker
  })
}

test "a scam that came and went between two visits isn't named" with scenarios {
  with_server(() => {
    boss = log_in("boss")
    var phone = Phone {}
    _ = phone.sync(in_lagos)
    expect withdraw(boss, publish(boss, sign_up("ann")), "scam").status() == 200
    expect phone.sync(in_lagos) == only_a_marker
  })
}

test "a scam that had moved is named by the number that the phone was sent" with scenarios {
  with_server(() => {
    boss = log_in("boss")
    id = publish(boss, sign_up("ann"))
    var phone = Phone {}
    _ = phone.sync(in_lagos)
    expect correct(boss, id, `{"place":"kano"}`).status() == 200
    expect phone.sync(in_lagos).withdrawn == [1]

    expect withdraw(boss, id, "scam").status() == 200
    expect phone.sync(in_lagos).scams == [1]
  })
}

// Publishes a long Kano ad and then some Lagos ones. Returns the ids of those, and a phone that
// holds them. It has added Kano to its interests, but hasn't been able to afford that ad.
fn phone_adding_kano(boss: TestClient, lagos_ads: Size) -> (List<Text>, Phone) {
  ann = sign_up("ann")
  _ = publish(boss, ann, Job { ..sample_job(), place: :kano, details: "a".repeat(500) })
  ids = List.filled_by(lagos_ads, _ => publish(boss, ann))
  var phone = Phone {}
  while phone.sync(in_lagos).more {}
  expect phone.sync("bytes=200&place=lagos&place=kano") is Heard { more: true, needs: some(_), .. }
  expect phone.ads.size == lagos_ads
  (ids, phone)
}

const three_places = "place=lagos&place=kano&place=oyo"

test "a phone is warned of a scam that it had dropped in a reset" with scenarios {
  with_server(() => {
    boss = log_in("boss")
    var (ids, phone) = phone_adding_kano(boss, 1)
    expect phone.sync("bytes=200&{three_places}").reset and phone.ads.is_empty()

    expect withdraw(boss, ids[0], "scam").status() == 200
    expect phone.sync("bytes=2000&{three_places}") is Heard { scams: [2], new: 1, .. }
    expect phone.ads.keys() == [1]
  })
}

test "a reset for changed interests comes with the warning that was owed" with scenarios {
  with_server(() => {
    boss = log_in("boss")
    var (ids, phone) = phone_adding_kano(boss, 1)
    expect withdraw(boss, ids[0], "scam").status() == 200

    expect phone.sync("bytes=2000&{three_places}") is Heard { scams: [2], reset: true, .. }
    expect phone.sync("bytes=2000&{three_places}") == only_a_marker
    expect phone.ads.keys() == [1]
  })
}

test "a reset waits for the warnings that don't fit, even if replies are lost" with scenarios {
  with_server(() => {
    boss = log_in("boss")
    var (ids, phone) = phone_adding_kano(boss, 100)
    for id in ids { expect withdraw(boss, id, "scam").status() == 200 }

    var warned = List<Int>()
    while warned.size < 100 {
      lost = phone.peek("bytes=200&{three_places}")
      expect lost.bytes().size <= 200 and phone.peek("bytes=200&{three_places}").body == lost.body

      heard = phone.apply(lost.body)
      warned += heard.scams
      expect not heard.scams.is_empty()
      expect if warned.size < 100 { not heard.goes_past_scams() } else { heard.reset }
    }

    expect warned == List.filled_by(100, i => i + 2)
    expect phone.sync("bytes=2000&{three_places}")
      == Heard { ..only_a_marker, written: [1], changes: 1, new: 1 }
    expect phone.ads.keys() == [1]
  })
}

test "a phone that leaves a place still gets the warnings that it was owed there" with scenarios {
  with_server(() => {
    (ann, boss) = (sign_up("ann"), log_in("boss"))
    ids = List.filled_by(100, _ => publish(boss, ann))
    var phone = Phone {}
    while phone.sync(in_lagos).more {}
    for id in ids { _ = withdraw(boss, id, "closed") }
    expect phone.sync(in_lagos).withdrawn.size == 100
    for id in ids { expect withdraw(boss, id, "scam").status() == 200 }

    warned = ["kano", "oyo", "edo"].flat_map(place => phone.sync("bytes=200&place={place}").scams)
    expect warned == List.filled_by(100, i => i + 1)
  })
}
