// What a job's text may contain, on each route that writes it.
import json
import server/scenarios
import ../job { Job }
import ../phone { Phone }
import ../samples { sample_job }
import ../views { AdPage }
import ./helpers {
  correct, correct_at, draft, log_in, publish, publish_draft, sign_up, with_server,
}

test "a title, company or apply with no letter or digit is refused by name, whoever writes it"
    with scenarios {
  with_server(() => {
    (ann, boss) = (sign_up("ann"), log_in("boss"))
    (id, live) = (draft(ann), publish(boss, ann))
    for (field, text, job) in [
      ("title", "\u{200b}", sample_job("\u{200b}")),
      ("company", "\u{200b} \u{2060}", Job { ..sample_job(), company: "\u{200b} \u{2060}" }),
      ("apply", "---", Job { ..sample_job(), apply: "---" }),
    ] {
      change = json.object().put(field, text).finish()
      for reply in [
        ann.post("/ads", json.encode(job)),
        ann.patch("/ads/{id}", change),
        correct_at(boss, id, 1, change),
        correct(boss, live, change),
      ] {
        expect reply.status() == 400 and reply.text_at("field") == field
      }
    }

    ads = json.decode<AdPage>(ann.get("/ads").body).ads
    expect ads.map(ad => (ad.revision, ad.job)) == [(2, sample_job()), (1, sample_job())]
  })
}

test "a letter or a digit in any script will do" with scenarios {
  with_server(() => {
    ann = sign_up("ann")
    for job in [sample_job("Ọ̀ṣun"), sample_job("سائق"), Job { ..sample_job(), company: "9" }] {
      expect ann.post("/ads", json.encode(job)).status() == 201
    }
  })
}

fn job_with_details(details: Str) -> Text {
  json.encode(sample_job()).trim_suffix("}") + `,"details":` + json.quote(details) + "}"
}

// Sends each text in all four ways. It should be saved as the one beside it, or refused for none.
fn expect_details(cases: List<(Text, Text?)>) {
  (ann, boss) = (sign_up("ann"), log_in("boss"))
  (id, live) = (draft(ann), publish(boss, ann))
  for (sent, saved) in cases {
    change = json.object().put("details", sent).finish()
    for reply in [
      ann.post("/ads", job_with_details(sent)),
      ann.patch("/ads/{id}", change),
      correct(boss, id, change),
      correct(boss, live, change),
    ] {
      match saved {
        some(details) => expect reply.text_at("job.details") == details
        none => expect reply.status() == 400 and reply.text_at("field") == "details"
      }
    }
  }
}

test "a browser's line break in details is saved and sent as a plain one" with scenarios {
  with_server(() => {
    ann = sign_up("ann")
    drafted = ann.post("/ads", job_with_details("Day shift\r\nIkeja"))
    expect drafted.status() == 201 and drafted.text_at("job.details") == "Day shift\nIkeja"

    id = drafted.text_at("id")
    expect ann.patch("/ads/{id}", `{"title":"Day\r\ndriver"}`).text_at("field") == "title"
    expect publish_draft(log_in("boss"), id).status() == 200
    expect Phone {}.peek("bytes=2000").text_at("new.0.details") == "Day shift\nIkeja"
  })
}

// A stray CR comes with what follows it, so that the next piece can't complete a line break.
table Piece     | sent: Str | saved: Str? {
  letter        | "é"       | "é"
  plain_break   | "\n"      | "\n"
  browser_break | "\r\n"    | "\n"
  stray         | "\rb"     | none
  doubled       | "\r\r\n"  | none
}

type Padding = Int where 494 <= it <= 498

test "each way of writing details takes either line break as one byte, and no other CR" (
  pieces: [Piece; 3],
  padding: Padding,
) with scenarios {
  with_server(() => {
    letters = "a".repeat(padding)
    saved = letters + pieces.filter_map(piece => piece.saved).join("")
    is_valid = pieces.all(piece => piece.saved is not none) and saved.size <= 500
    sent = letters + pieces.map(piece => piece.sent).join("")
    expect_details([(sent, if is_valid { saved } else { none })])
  })
}

test "a browser's line break may be the 500th byte, but not the 501st" with scenarios {
  with_server(() => {
    expect_details([
      ("a".repeat(499) + "\r\n", "a".repeat(499) + "\n"),
      ("\r\n".repeat(500), "\n".repeat(500)),
      ("a".repeat(500) + "\r\n", none),
      ("a\rb", none),
      ("a\r\r\nb", none),
      ("a\n\r", none),
    ])
  })
}
