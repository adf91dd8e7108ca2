// Taking ads as headlines, and opening them.
import server/scenarios { move_clock }
import ../job { Job }
import ../phone { Heard, Phone, headline_of, only_a_marker }
import ../samples { march }
import ./helpers {
  briefly, correct, in_lagos, log_in, night_headline, night_job, night_opened, opening, publish,
  sign_up, with_server, withdraw,
}

test "a phone may turn headlines on and off, and is sent nothing again" with scenarios {
  with_server(() => {
    (ann, boss) = (sign_up("ann"), log_in("boss"))
    _ = publish(boss, ann, night_job())
    var phone = Phone {}
    expect phone.peek_members("{in_lagos}&brief=false") == phone.peek_members(in_lagos)
    expect phone.sync_members(briefly)
      == `"reset":true,"new":[[1,"Driver","Eko Foods","lagos","transport","2035-06-30"]]`

    _ = publish(boss, ann, night_job())
    expect phone.sync(in_lagos) == Heard { ..only_a_marker, written: [2], changes: 1, new: 1 }
    expect phone.sync(briefly) == only_a_marker
    expect phone.ads.values() == [headline_of(night_job()), night_job()]
  })
}

test "a corrected headline is sent even if only the way to apply has changed, and can be opened at once"
    with scenarios {
  with_server(() => {
    boss = log_in("boss")
    id = publish(boss, sign_up("ann"), night_job())
    var phone = Phone {}
    _ = phone.sync(briefly)
    _ = phone.sync(opening([1]))

    _ = correct(boss, id, `{"deadline":"2035-07-31"}`)
    expect phone.sync_members(briefly) == `"deadlines":[[1,"2035-07-31"]]`
    _ = correct(boss, id, `{"apply":"0805 111 1111"}`)
    corrected = `"corrected":[` + night_headline(1, "2035-07-31") + "]"
    expect phone.peek_members(briefly) == corrected
    expect phone.peek_members(opening([1]))
      == corrected + `,"opened":[[1,"0805 111 1111","Night shifts"]]`

    // An ad that comes whole isn't repeated.
    expect phone.sync(opening([1], in_lagos)) == Heard { ..only_a_marker, written: [1], changes: 1 }
    expect phone.ads.get(1)?.apply == "0805 111 1111"
  })
}

test "a long ad doesn't hold up headlines, but opening it holds up all that comes after"
    with scenarios {
  with_server(() => {
    (ann, boss) = (sign_up("ann"), log_in("boss"))
    _ = publish(boss, ann, Job { ..night_job(), details: "a".repeat(500) })
    for _ in 2..=21 { _ = publish(boss, ann, night_job()) }

    var phone = Phone {}
    visits = List.filled_by(3, _ => phone.sync("bytes=600&place=lagos&brief=true"))
    expect visits.map(heard => heard.more) == [true, true, false]
    expect visits.flat_map(heard => heard.written) == List.filled_by(21, i => i + 1)

    _ = publish(boss, ann, night_job())
    short = phone.sync(opening([2, 1, 3], "bytes=300&place=lagos&brief=true"))
    expect short is Heard { opened: [2], changes: 1, more: true, .. }
    needs = short.needs else panic("it should say what it needs")
    var frugal = copy phone
    expect frugal.sync(opening([1, 3], "bytes={needs}&place=lagos&brief=true")).opened.first() == 1
    expect phone.sync(opening([1, 3]))
      == Heard { ..only_a_marker, opened: [1, 3], written: [22], changes: 3, new: 1 }
  })
}

test "the longest headline fits in a first visit of 600 bytes" with scenarios {
  with_server(() => {
    name = "a" + `"`.repeat(79)
    job = Job {
      ..night_job(),
      title: name,
      company: name,
      place: :cross_river,
      field: :manufacturing,
    }

    _ = publish(log_in("boss"), sign_up("ann"), job)

    var phone = Phone {}
    expect not phone.sync("bytes=600&brief=true").more and phone.ads.get(1) == headline_of(job)
  })
}

test "a brief that isn't true or false is refused by name" with scenarios {
  with_server(() => {
    for value in ["maybe", "", "1", "on", "TRUE", "%C1", "true&brief=false"] {
      reply = Phone {}.peek("bytes=2000&brief={value}")
      expect reply.status() == 400 and reply.text_at("field") == "brief"
    }
  })
}

test "an ad is opened once the phone holds it, and again if that reply is lost" with scenarios {
  with_server(() => {
    (ann, boss) = (sign_up("ann"), log_in("boss"))
    _ = publish(boss, ann, night_job())
    var phone = Phone {}
    expect phone.sync_members(opening([1])) == `"reset":true,"new":[` + night_headline(1) + "]"
    expect phone.peek_members(opening([1, 99, 1]))
      == `"opened":[[1,"0803 000 0000","Night shifts"]]`
    expect phone.sync_members(opening([1, 99, 1])) == night_opened(1)
    expect phone.sync_members(briefly) == ""

    _ = publish(boss, ann, Job { ..night_job(), details: "" })
    expect phone.sync_members(opening([2])) == `"new":[` + night_headline(2) + "]"
    expect phone.sync_members(opening([2], in_lagos)) == `"opened":[[2,"0803 000 0000",""]]`
  })
}

test "an ad that's withdrawn or was never held isn't opened" with scenarios {
  with_server(() => {
    (ann, boss) = (sign_up("ann"), log_in("boss"))
    ids = List.filled_by(4, _ => publish(boss, ann, night_job()))
    var phone = Phone {}
    _ = phone.sync(briefly)

    expect withdraw(boss, ids[0], "scam").status() == 200
    _ = withdraw(boss, ids[1], "closed")
    expect correct(boss, ids[2], `{"place":"kano"}`).int_at("number") == 8
    expect phone.sync_members(opening([1, 2, 3, 4, 8]))
      == `"scams":[1],"withdrawn":[2,3],` + night_opened(4)

    expect withdraw(boss, ids[1], "scam").status() == 200
    expect phone.sync_members(opening([2])) == `"scams":[2]`
  })
}

test "an ad is opened only after the last warning, even if replies are lost" with scenarios {
  with_server(() => {
    (ann, boss) = (sign_up("ann"), log_in("boss"))
    ids = List.filled_by(101, _ => publish(boss, ann, night_job()))
    var phone = Phone {}
    while phone.sync(briefly).more {}
    for id in ids[..100] { expect withdraw(boss, id, "scam").status() == 200 }

    query = opening([101], "bytes=200&place=lagos&brief=true")
    var warned = List<Int>()
    loop {
      lost = phone.peek(query)
      expect lost.bytes().size <= 200 and phone.peek(query).body == lost.body

      heard = phone.apply(lost.body)
      warned += heard.scams
      expect heard.changes > 0 and (heard.opened.is_empty() or warned.size == 100)
      if not heard.more { break }
    }

    expect warned == List.filled_by(100, i => i + 1)
    expect phone.ads == Map.of_pairs([(101, night_job())])
  })
}

test "an ad that's no longer wanted isn't opened, and nor is any after a reset" with scenarios {
  with_server(() => {
    (ann, boss) = (sign_up("ann"), log_in("boss"))
    _ = (publish(boss, ann, night_job()), publish(boss, ann, Job { ..night_job(), place: :kano }))
    var phone = Phone {}
    expect phone.sync("{briefly}&place=kano").new == 2
    expect phone.sync_members(opening([2, 1])) == `"unwanted":[2],` + night_opened(1)

    _ = publish(boss, ann, night_job())
    expect phone.sync(in_lagos) == Heard { ..only_a_marker, written: [3], changes: 1, new: 1 }
    expect phone.ads.get(3) == night_job()

    phone.marker = "x{phone.marker else ""}"
    expect phone.sync_members(opening([1]))
      == `"reset":true,"new":[` + "{night_headline(1)},{night_headline(3)}]"
  })
}

test "nothing is opened until a passed deadline's withdrawal is saved" with scenarios {
  with_server(() => {
    (ann, boss) = (sign_up("ann"), log_in("boss"))
    _ = (
      publish(boss, ann, Job { ..night_job(), deadline: march(1) }),
      publish(boss, ann, night_job()),
    )
    var phone = Phone {}
    _ = phone.sync(briefly)

    scenarios.set_disk_fault(:full)
    move_clock(14h)
    scenarios.wait(1h)
    expect phone.peek_members(opening([1, 2])) == `"more":true`

    scenarios.set_disk_fault(:ok)
    scenarios.wait(2m)
    expect phone.sync_members(opening([1, 2])) == `"withdrawn":[1],` + night_opened(2)
  })
}

test "an open that isn't a positive whole number is refused by name, as is a 21st" with scenarios {
  with_server(() => {
    twenty = opening(List.filled_by(20, i => i + 1))
    expect Phone {}.peek(twenty).status() == 200
    for query in ["x", "0", "-1", "%2B1", "1.5", "1,2", "", "%C1"].map(
      value => "{briefly}&open={value}"
    ) + ["{twenty}&open=21", "{twenty}&open=1"] {
      reply = Phone {}.peek(query)
      expect reply.status() == 400 and reply.text_at("field") == "open"
    }
  })
}

test "a number that's too large for any ad is passed over" with scenarios {
  with_server(() => {
    _ = publish(log_in("boss"), sign_up("ann"), night_job())
    var phone = Phone {}
    _ = phone.sync(briefly)
    for digits in ["4294967297", "18446744073709551617", "9".repeat(100)] {
      expect phone.sync("{briefly}&open={digits}") == only_a_marker
      expect phone.peek_members("{briefly}&open={digits}&open=1") == night_opened(1)
    }
  })
}
