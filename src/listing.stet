// A published ad, with a record of when each part of it last changed.
import ./job { Job }

// Each change to a listing takes the board's next version, starting from 1.
pub type Version = Int where 0 <= it <= 1 << 32

// The id that phones know a listing by. It equals the version that published the listing.
pub type ListingNumber = Version

// `relisted` means that its place or field was corrected, and it has gone on under a new number.
pub type Ending = closed | expired | relisted | filled

pub type Status =
  | live
  | withdrawn(at: Version, ending: Ending)
  | scam(withdrawn_at: Version, flagged_at: Version)  // It may be flagged after it was withdrawn.

// A listing keeps its place and field for life, so its interest to a phone never changes.
pub data Listing {
  job: Job,
  status: Status = :live,
  deadline_corrected: Version = 0,
  wording_corrected: Version = 0,
  replaces: ListingNumber? = none,  // the same ad's previous listing
  // It goes on from the draft's, and is only for moderators to name. The default is for listings
  // that were saved without one.
  revision: Int = 1,
}

pub fn has_same_topic(a: Job, b: Job) -> Bool { a.place == b.place and a.field == b.field }

// Whether they agree in everything but the deadline.
pub fn has_same_wording(a: Job, b: Job) -> Bool { Job { ..a, deadline: b.deadline } == b }

pub fn Listing.correct(edit self, job: Job, version: Version) {
  require @status is :live, has_same_topic(@job, job)

  if job.deadline != @job.deadline { @deadline_corrected = version }
  if not has_same_wording(job, @job) { @wording_corrected = version }
  @job = job
}

pub fn Listing.flag_as_scam(edit self, version: Version) {
  match @status {
    :live => @status = :scam(version, version)
    :withdrawn(at, _) => @status = :scam(at, version)
    :scam(_, _) => {}
  }
}

pub fn Listing.is_filled(self) -> Bool { @status is :withdrawn(_, :filled) }

// Whether its deadline has passed, and it has yet to be withdrawn for that.
pub fn Listing.is_overdue(self, now: Moment) -> Bool {
  @status is :live and @job.closes_at() <= now
}

// Whether a listing may change from `before` to this, when phones may have heard of every version
// up to `heard`. Each difference needs a later version than that, or some would never be told.
pub fn Listing.follows(self, before: Listing, heard: Version) -> Bool {
  has_same_topic(@job, before.job)
    and (@deadline_corrected > heard
      or (@deadline_corrected == before.deadline_corrected
        and @job.deadline == before.job.deadline))
    and (@wording_corrected > heard
      or (@wording_corrected == before.wording_corrected and has_same_wording(@job, before.job)))
    and @status.follows(before.status, heard)
}

// Whether all of its changes were made by version `latest`.
pub fn Listing.is_as_of(self, latest: Version) -> Bool {
  @deadline_corrected <= latest and @wording_corrected <= latest and match @status {
    :live => true
    :withdrawn(at, _) => at <= latest
    :scam(at, flagged_at) => at <= flagged_at <= latest
  }
}

fn Status.follows(self, before: Status, heard: Version) -> Bool {
  match (before, self) {
    (:live, :withdrawn(at, _)) => at > heard
    (:live, :scam(at, flagged_at)) => at > heard and flagged_at > heard
    (:withdrawn(was_at, _), :scam(at, flagged_at)) => at == was_at and flagged_at > heard
    // Phones aren't told why an ad was withdrawn, so this needs no new version.
    (:withdrawn(was_at, _), :withdrawn(at, :filled)) => at == was_at
    else => self == before
  }
}
