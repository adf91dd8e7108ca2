// How a draft comes to be published, with just the words that a moderator read.
import json
import tasks
import server/scenarios
import ../job { Job }
import ../phone { Phone }
import ../samples { sample_job }
import ./helpers {
  correct_at, draft, ids_in, log_in, new_moderator, night_job, publish_draft, refusal, review,
  sign_up, with_server,
}

test "the queue has the oldest drafts first, however they're edited, a page at a time"
    with scenarios {
  with_server(() => {
    (ann, bo, boss) = (sign_up("ann"), sign_up("bo"), log_in("boss"))
    ids = [ann, bo, ann].map(employer => draft(employer, night_job()))
    expect ann.patch("/ads/{ids[0]}", `{"title":"Cook"}`).status() == 200

    first = boss.get("/moderation/ads?limit=2")
    expect ids_in(first) == ids[..2]
    last = boss.get("/moderation/ads?limit=2&from={first.text_at("next")}")
    expect ids_in(last) == ids[2..] and last.json_at("next") == "null"

    for (field, value) in [("limit", "0"), ("limit", "201"), ("stage", "live")] {
      reply = boss.get("/moderation/ads?{field}={value}")
      expect reply.status() == 400 and reply.text_at("field") == field
    }
  })
}

test "a moderator publishes only the words that they read" with scenarios {
  with_server(() => {
    (ann, mo) = (sign_up("ann"), new_moderator("mo"))
    id = draft(ann)
    expect mo.get("/moderation/ads").int_at("ads.0.revision") == 1
    expect ann.patch("/ads/{id}", `{"apply":"Send a fee first"}`).status() == 200

    expect publish_draft(mo, id, revision: 1).contains("revised")
    expect publish_draft(ann, id, revision: 2).status() == 403
    expect publish_draft(mo, id, revision: 2).text_at("status") == "live"
    expect publish_draft(mo, id, revision: 2).status() == 409

    expect ann.get("/ads/{id}").int_at("number") == 1
    expect ann.patch("/ads/{id}", `{"title":"Cook"}`).status() == 409
    expect ann.delete("/ads/{id}").status() == 409
    expect mo.get("/moderation/ads").int_at("ads.size") == 0
    expect mo.get("/moderation/ads?stage=published").text_at("ads.0.id") == id
    expect mo.get("/moderation/listings/1").text_at("id") == id
  })
}

test "correcting a draft gives it a new revision, and shows the moderator all of that"
    with scenarios {
  with_server(() => {
    (ann, boss) = (sign_up("ann"), log_in("boss"))
    id = draft(ann)
    expect ann.patch("/ads/{id}", `{"apply":"Send a fee first"}`).status() == 200

    corrected = correct_at(boss, id, 2, `{"title":"Cook"}`)
    expect corrected.int_at("revision") == 3
      and corrected.text_at("job.apply") == "Send a fee first"
    for revision in [1, 2, 4] { expect publish_draft(boss, id, revision).contains("revised") }
  })
}

test "correcting a draft doesn't approve an edit that the moderator hasn't read" with scenarios {
  with_server(() => {
    (ann, boss) = (sign_up("ann"), log_in("boss"))
    id = draft(ann)
    expect review(boss, id).int_at("revision") == 1
    expect ann.patch("/ads/{id}", `{"apply":"Send a fee first"}`).status() == 200

    expect correct_at(boss, id, 1, `{"title":"Cook"}`).contains("revised")
    expect correct_at(boss, id, none, `{"title":"Cook"}`).contains("revision_needed")
    expect review(boss, id).text_at("job.title") == "Driver"
  })
}

type ReviewStep = employer_edits | moderator_reads | moderator_corrects | moderator_publishes

// This moderator reads a draft only when they fetch it. From any other reply, they take just the
// revision.
test "phones get only words that a moderator read or wrote, whenever the employer edits" (
  steps: [ReviewStep; 8],
) with scenarios {
  with_server(() => {
    (ann, boss) = (sign_up("ann"), log_in("boss"))
    id = draft(ann)
    var approved = sample_job(), revision = 1, is_stale = false
    for at, step in steps {
      match step {
        :employer_edits => {
          _ = ann.patch("/ads/{id}", json.object().put("apply", "Send fee {at}").finish())
          is_stale = true
        }
        :moderator_reads => {
          ad = review(boss, id)
          approved = json.decode<Job>(ad.json_at("job"))
          revision = ad.int_at("revision")
          is_stale = false
        }
        :moderator_corrects => {
          title = "Cook {at}"
          reply = correct_at(boss, id, revision, json.object().put("title", title).finish())
          expect is_stale or reply.status() == 200
          if reply.status() == 200 {
            approved.title = title
            revision = reply.int_at("revision")
          }
        }
        :moderator_publishes => {
          reply = publish_draft(boss, id, revision)
          var phone = Phone {}
          _ = phone.sync()
          expect phone.ads.all((_, job) => job == approved)
          expect phone.ads.is_empty() == is_stale
          if reply.status() == 200 { return }
        }
      }
    }
  })
}

test "when an edit races with publishing, only one of them happens" with scenarios {
  with_server(() => {
    (ann, boss) = (sign_up("ann"), log_in("boss"))
    id = draft(ann)
    statuses = simulate(
      only: [],
      () => tasks.all(
        () => ann.patch("/ads/{id}", `{"title":"Cook"}`).status(),
        () => publish_draft(boss, id).status(),
      ),
    )
    ad = ann.get("/ads/{id}")
    outcome = (statuses, ad.text_at("status"), ad.text_at("job.title"))
    expect outcome is ((200, 409), "draft", "Cook") | ((409, 200), "live", "Driver")
  })
}

test "a draft whose deadline has passed isn't published, and can be rejected" with scenarios {
  with_server(() => {
    boss = log_in("boss")
    body = json.encode(sample_job()).replace("03-20", "02-28")
    id = sign_up("ann").post("/ads", body).text_at("id")
    expect publish_draft(boss, id).contains("deadline_passed")
    expect boss.delete("/moderation/ads/{id}").status() == 204
    expect review(boss, id).status() == 404
  })
}

test "a draft can be corrected to a deadline that has passed, and published once that's mended"
    with scenarios {
  with_server(() => {
    (ann, boss) = (sign_up("ann"), log_in("boss"))
    id = draft(ann, night_job())
    corrected = correct_at(boss, id, 1, `{"deadline":"2020-01-01"}`)
    expect corrected.status() == 200 and corrected.int_at("revision") == 2
    expect refusal(publish_draft(boss, id, revision: 1)) == (409, "revised")
    expect refusal(publish_draft(boss, id, revision: 2)) == (409, "deadline_passed")

    expect ann.patch("/ads/{id}", `{"deadline":"2035-06-30"}`).status() == 200
    published = publish_draft(boss, id, revision: 3)
    expect published.status() == 200 and published.text_at("status") == "live"
    expect published.int_at("revision") == 4 and review(boss, id).body == published.body
  })
}
