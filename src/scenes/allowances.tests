// The bytes that a phone offers, and how an update spends them.
import server/scenarios
import ../job { Job }
import ../phone { Heard, Phone }
import ../samples { sample_job }
import ./helpers { log_in, publish, sign_up, with_server }

test "a reply fills the phone's bytes to the last, and never passes them" with scenarios {
  with_server(() => {
    (ann, boss) = (sign_up("ann"), log_in("boss"))
    for _ in 0..2 { _ = publish(boss, ann, sample_job("Olùkọ́, ₦80,000")) }

    whole = Phone {}.peek("bytes=2000").bytes().size
    var exact = Phone {}, short = Phone {}
    expect exact.sync("bytes={whole}") is Heard { new: 2, more: false, .. }
    expect short.peek("bytes={whole - 1}").bytes().size < whole
    expect short.sync("bytes={whole - 1}") is Heard { new: 1, more: true, .. }
  })
}

test "a phone pays no bytes for empty details" with scenarios {
  with_server(() => {
    _ = publish(log_in("boss"), sign_up("ann"))
    update = Phone {}.peek("bytes=2000")
    expect update.contains("apply") and not update.contains("details")
  })
}

test "an allowance under 200 is refused, as is an unknown interest" with scenarios {
  with_server(() => {
    for query in [
      "place=oyo", "bytes=199", "bytes=-1", "bytes=500&place=accra", "bytes=500&field=x",
    ] {
      expect Phone {}.peek(query).status() == 400
    }

    for query in ["bytes=200", "bytes={Int.max_value()}"] {
      expect Phone {}.peek(query).status() == 200
    }
  })
}

test "an allowance that's too large for an Int gets the largest update" with scenarios {
  with_server(() => {
    (ann, boss) = (sign_up("ann"), log_in("boss"))
    job = Job { ..sample_job(), apply: "a".repeat(160), details: "a".repeat(500) }
    for _ in 0..100 { _ = publish(boss, ann, job) }

    largest = Phone {}.peek("bytes=65536")
    expect largest.json_at("more") == "true"
    for digits in ["9223372036854775808", "99999999999999999999", "9".repeat(5000)] {
      reply = Phone {}.peek("bytes={digits}")
      expect reply.status() == 200 and reply.body == largest.body
    }
  })
}

test "an allowance goes by its value, whatever its length, sign or leading zeros" with scenarios {
  with_server(() => {
    _ = publish(log_in("boss"), sign_up("ann"), Job { ..sample_job(), details: "a".repeat(500) })
    (digit, zeros) = (each("1", "2", "9"), "0".repeat(each(0, 1, 30)))
    for length in 1..=42 {
      is_enough = length > 3 or (length == 3 and digit != "1")
      has_room = length > 3 or digit == "9"
      for sign in ["", "%2B", "-"] {
        reply = Phone {}.peek("bytes={sign}{zeros}{digit.repeat(length)}")
        if is_enough and sign != "-" {
          expect reply.status() == 200 and reply.contains("Driver") == has_room
        } else {
          expect reply.status() == 400 and reply.text_at("field") == "bytes"
        }
      }
    }
  })
}

test "an allowance that's refused is told why" with scenarios {
  with_server(() => {
    huge = "9".repeat(20)
    for value in ["", "5e2", "500.0", "+500", "%2B%2B500", "-{huge}", "{huge}x", "%2B%2B{huge}"] {
      expect Phone {}.peek("bytes={value}").text_at("message") == "bytes: it has to be an integer"
    }

    for value in ["199", "-1"] {
      expect Phone {}.peek("bytes={value}").text_at("message") == "bytes: it must be at least 200"
    }

    expect Phone {}.peek("bytes=0500").status() == 200
  })
}
