// A phone for tests, which reads updates as README.md describes them. It also fails the test if
// it's made to pay for a change that it has no use for. model.tests judges the warnings.
import json
import time
import server/scenarios { Reply, anonymous }
import ./job { Field, Job, Place }

pub data Phone { marker: Text? = none, ads: Map<Int, Job> = Map() }

// No ad has this as its `apply`, since it has no letter or digit.
const unopened = "?"

// A job as a phone holds it if it has only the headline.
pub fn headline_of(job: Job) -> Job { Job { ..job, apply: unopened, details: "" } }

// What an update told the phone.
pub data Heard {
  scams: List<Int> = [],
  withdrawn: List<Int> = [],
  written: List<Int> = [],  // those under `corrected` and `new`
  opened: List<Int> = [],
  changes: Int = 0,
  new: Int = 0,
  reset: Bool,
  more: Bool,
  needs: Int?,
}

pub const only_a_marker = Heard { reset: false, more: false, needs: none }

// Whether it had anything but `scams`, `more` and a marker, or said that the phone is caught up.
pub fn Heard.goes_past_scams(self) -> Bool {
  @changes > @scams.size or @reset or @needs is not none or not @more
}

fn items<T: json.Json + Owned>(update: json.Doc, name: Str) -> List<T> {
  if update.at(name).has_value() { update.at(name).decode<List<T>>() } else { [] }
}

data Id is json.Json { id: Int }

fn read_ad(text: Str) -> (Int, Job) {
  if not text.starts_with("[") { return (json.decode<Id>(text).id, json.decode<Job>(text)) }

  (id, title, company, place, field, deadline) =
    json.decode<(Int, Text, Text, Text, Text, time.Date)>(text)
  (
    id,
    Job {
      title,
      company,
      place: Place.from_name(place) else panic("that's no place"),
      field: Field.from_name(field) else panic("that's no field"),
      deadline,
      apply: unopened,
    },
  )
}

fn read_ads(update: json.Doc, name: Str) -> List<(Int, Job)> {
  items<json.RawJson>(update, name).map(ad => read_ad(ad.text()))
}

pub fn Phone.apply(edit self, body: Str) -> Heard {
  update = json.parse(body)
  reset = update.at("reset").opt_bool() else false
  if reset { @ads.clear() }

  (scams, withdrawn) = (items<Int>(update, "scams"), items<Int>(update, "withdrawn"))
  for id in scams { _ = @ads.swap_remove(id) }

  dropped = withdrawn + items<Int>(update, "unwanted")
  for id in dropped { expect @ads.swap_remove(id) is not none }

  deadlines = items<(Int, time.Date)>(update, "deadlines")
  for (id, deadline) in deadlines {
    edit job = @ads.get(id) else panic("a deadline came for an ad that the phone doesn't hold")
    job.deadline = deadline
  }

  (corrected, new) = (read_ads(update, "corrected"), read_ads(update, "new"))
  for (id, job) in corrected {
    expect @ads.has(id) and not deadlines.any(entry => entry.0 == id)
    @ads[id] = job
  }

  opened = items<(Int, Text, Text)>(update, "opened")
  for (id, apply, details) in opened {
    edit job = @ads.get(id) else panic("an ad was opened that the phone doesn't hold")
    job = Job { ..job, apply, details }
  }

  for (id, job) in new {
    expect not @ads.has(id)
    @ads[id] = job
  }

  @marker = update.at("marker").text()
  Heard {
    scams,
    withdrawn,
    written: (corrected + new).map(ad => ad.0),
    opened: opened.map(entry => entry.0),
    changes: opened.size + scams.size + dropped.size + deadlines.size + corrected.size + new.size,
    new: new.size,
    reset,
    more: update.at("more").opt_bool() else false,
    needs: update.at("needs").opt_int(),
  }
}

// Asks a scene's server for an update, and doesn't apply the reply, just as if it were lost.
pub fn Phone.peek(self, query: Str) -> Reply {
  anonymous().get("/updates?{query}&marker={@marker else ""}")
}

// Asks for an update, and applies it.
pub fn Phone.sync(edit self, query: Str = "bytes=2000") -> Heard { @apply(@peek(query).body) }

// Returns the members that come before the marker, just as they're written.
pub fn Phone.peek_members(self, query: Str) -> Text {
  @peek(query).body.cut_text(`"marker":`).0.trim_prefix("\{").trim_suffix(",")
}

pub fn Phone.sync_members(edit self, query: Str) -> Text {
  members = @peek_members(query)
  _ = @sync(query)
  members
}

pub fn Phone.titles(self) -> List<Text> { @ads.map((_, job) => job.title).sorted() }
