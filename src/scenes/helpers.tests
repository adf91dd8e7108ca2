// What the scenes share. A scene runs the real server on a simulated network, disk and clock, and
// each other file in this folder has the scenes on one subject.
import json
import time
import server/scenarios {
  Reply, TestClient, anonymous, as_user, becomes_true, move_clock, power_loss, start,
}
import ../job { Field, Job, Place }
import ../main
import ../samples { sample_job }
import ../views { AdPage }

pub fn with_server(scenario: fn()) {
  scenarios.run(main.main, settings: ["ADMIN_NAME=boss", "ADMIN_PASSWORD=boss password"], scenario)
}

// Returns false if the server refuses these settings.
pub fn restart_as(name: Str, password: Str) -> Bool {
  power_loss()
  since = scenarios.checkpoint()
  start(["ADMIN_NAME={name}", "ADMIN_PASSWORD={password}"])
  expect scenarios.program_is_running() or since.exit_codes() == [2]
  scenarios.program_is_running()
}

pub fn sign_up(name: Str) -> TestClient {
  as_user(name).with_login(anonymous().post("/join", "name={name}&password={name}+password", :form))
}

pub fn log_in(name: Str) -> TestClient {
  as_user(name)
    .with_login(anonymous().post("/login", "name={name}&password={name}+password", :form))
}

pub fn try_login(name: Str, password: Str) -> Reply {
  anonymous().post("/login", json.object().put("name", name).put("password", password).finish())
}

pub fn new_moderator(name: Str) -> TestClient {
  moderator = sign_up(name)
  expect log_in("boss").put("/moderators/{name}", "").status() == 204
  moderator
}

// Returns the ad's id, which is how the other helpers name an ad.
pub fn draft(employer: TestClient, job: Job = sample_job()) -> Text {
  employer.post("/ads", json.encode(job)).text_at("id")
}

// Follows the pages of an employer's list to its end.
pub fn listed_ids(employer: TestClient, limit: Int, from: Str = "") -> List<Text> {
  page = json.decode<AdPage>(employer.get("/ads?limit={limit}&from={from}").body)
  ids = page.ads.map(ad => ad.id)
  next = page.next else return ids
  expect ids.size == limit
  ids + listed_ids(employer, limit, next)
}

pub fn publish_draft(moderator: TestClient, id: Str, revision: Int = 1) -> Reply {
  moderator.post("/moderation/ads/{id}/publish", json.object().put("revision", revision).finish())
}

// Drafts an ad and publishes it, which leaves it live at revision 2. Returns its id.
pub fn publish(moderator: TestClient, employer: TestClient, job: Job = sample_job()) -> Text {
  id = draft(employer, job)
  expect publish_draft(moderator, id).status() == 200
  id
}

// The ad as a moderator is shown it.
pub fn review(moderator: TestClient, id: Str) -> Reply { moderator.get("/moderation/ads/{id}") }

pub fn ids_in(page: Reply) -> List<Text> { json.decode<AdPage>(page.body).ads.map(ad => ad.id) }

// The first page of the drafts that are waiting for a moderator.
pub fn queued_ids(moderator: TestClient) -> List<Text> { ids_in(moderator.get("/moderation/ads")) }

// A reply's status, and its `error`.
pub fn refusal(reply: Reply) -> (Int, Text) { (reply.status(), reply.text_at("error")) }

pub fn correct_at(moderator: TestClient, id: Str, revision: Int?, changes: Str) -> Reply {
  query = if revision is some(named) { "?revision={named}" } else { "" }
  moderator.patch("/moderation/ads/{id}{query}", changes)
}

// Reads the ad, and corrects that revision.
pub fn correct(moderator: TestClient, id: Str, changes: Str) -> Reply {
  correct_at(moderator, id, review(moderator, id).int_at("revision"), changes)
}

pub fn withdraw(moderator: TestClient, id: Str, reason: Str) -> Reply {
  moderator.post("/moderation/ads/{id}/withdraw", json.object().put("reason", reason).finish())
}

// Leaves a live ad "closed" or "expired". Its deadline has to be 1 March, the day that tests begin.
pub fn end_as(moderator: TestClient, id: Str, ending: Str) {
  if ending == "closed" { _ = withdraw(moderator, id, "closed") } else { move_clock(14h) }
  expect becomes_true(5s, () => review(moderator, id).text_at("status") == ending)
}

pub fn fill(employer: TestClient, id: Str) -> Reply { employer.post("/ads/{id}/filled", "") }

pub type AdStep = reword | move | change_field | close | flag_as_scam

// Each `turn` corrects the ad to something different.
pub fn moderate(
  moderator: TestClient,
  id: Str,
  step: AdStep,
  turn: Size,
  revision: Int = 2,
) -> Reply {
  changes = match step {
    :reword => json.object().put("title", "Cook {turn}")
    :move => json.object().put("place", Place.all[turn].name)
    :change_field => json.object().put("field", Field.all[turn].name)
    :close => return withdraw(moderator, id, "closed")
    :flag_as_scam => return withdraw(moderator, id, "scam")
  }

  correct_at(moderator, id, revision, changes.finish())
}

// These are a phone's queries.
pub const in_lagos = "bytes=2000&place=lagos"
pub const briefly = "bytes=2000&place=lagos&brief=true"

pub fn opening(numbers: [Int], query: Str = briefly) -> Text {
  query + numbers.map(number => "&open={number}").join("")
}

pub fn night_job() -> Job {
  deadline = time.Date.of(2035, 6, 30) else panic("that's a date")
  Job { ..sample_job(), deadline, apply: "0803 000 0000", details: "Night shifts" }
}

// The night job's entry under `new` or `corrected`, for a phone that takes headlines.
pub fn night_headline(number: Int, deadline: Str = "2035-06-30") -> Text {
  "[{number}," + `"Driver","Eko Foods","lagos","transport",` + "\"{deadline}\"]"
}

// The member of an update that opens just the night job.
pub fn night_opened(number: Int) -> Text {
  `"opened":[[` + "{number}" + `,"0803 000 0000","Night shifts"]]`
}
