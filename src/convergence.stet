// Why a phone ends up with exactly the live ads that it wants. The argument follows one listing,
// and `held`, which is the phone's copy of it. They agree with the phone's marker at the start, and
// still do after anything that can happen. A lost reply changes neither the phone nor the server.
//
// visits.stet applies it to the real board and the real updates.
import ./holding { Holding }
import ./interests { Interests }
import ./listing { Listing, ListingNumber, Version }
import ./marker { Marker, Turn }

// The marker is right about whether the phone has a copy, and about which parts are up to date.
pub spec fn agrees(
  marker: Marker,
  number: ListingNumber,
  listing: Listing,
  held: Holding?,
) -> Bool {
  ad = held else return not marker.holds(number, listing)
  marker.holds(number, listing)
    and (listing.deadline_corrected > marker.deadline or ad.deadline == listing.job.deadline)
    and (listing.wording_corrected > marker.wording or ad.has_wording_of(listing.job))
}

pub proof fn an_empty_phone_agrees(
  interests: Interests,
  latest: Version,
  number: ListingNumber,
  listing: Listing,
) {
  require number > 0
  claim agrees(Marker.empty(interests, latest), number, listing, none)
}

pub proof fn publishing_keeps_agreement(marker: Marker, number: ListingNumber, listing: Listing) {
  require number > marker.scam
  claim agrees(marker, number, listing, none)
}

// `State.rules` refuses any change to a listing that doesn't follow.
pub proof fn moderating_keeps_agreement(
  marker: Marker,
  number: ListingNumber,
  before: Listing,
  after: Listing,
  held: Holding?,
  latest: Version,
) {
  require agrees(marker, number, before, held), marker.scam <= latest, after.follows(before, latest)
  claim agrees(marker, number, after, held)
}

pub proof fn new_interests_keep_agreement(
  marker: Marker,
  number: ListingNumber,
  listing: Listing,
  held: Holding?,
  interests: Interests,
) {
  require number > 0, agrees(marker, number, listing, held)
  claim if marker.with_interests(interests) is some(changed) {
    changed.interests == interests and agrees(changed, number, listing, held)
  }
}

// The phone's copy once it has applied the changes that are owed before `stop`.
pub spec fn updated(
  marker: Marker,
  number: ListingNumber,
  listing: Listing,
  held: Holding?,
  is_brief: Bool,
  stop: Turn?,
) -> Holding? {
  if marker.is_owed_before(:scam, number, listing, stop)
      or marker.is_owed_before(:withdrawn, number, listing, stop)
      or marker.is_owed_before(:unwanted, number, listing, stop) {
    none
  } else if marker.is_owed_before(:wording, number, listing, stop)
      or marker.is_owed_before(:new, number, listing, stop) {
    Holding.of(listing.job, is_brief)
  } else if marker.is_owed_before(:deadline, number, listing, stop) and held is some(ad) {
    Holding { ..ad, deadline: listing.job.deadline }
  } else {
    held
  }
}

// This holds wherever the allowance makes the update stop.
pub proof fn updating_keeps_agreement(
  marker: Marker,
  number: ListingNumber,
  listing: Listing,
  held: Holding?,
  is_brief: Bool,
  stop: Turn?,
  latest: Version,
) {
  require agrees(marker, number, listing, held)
  require 0 < number <= latest, listing.is_as_of(latest)
  require marker.scam <= latest, stop?.is_as_of(latest) else true

  spec after = updated(marker, number, listing, held, is_brief, stop)

  claim agrees(marker.advanced(stop, latest), number, listing, after)

  // An update that gets past the scams leaves none on the phone, and one that gets past the
  // withdrawals leaves only live ads.
  claim if stop?.lane is not some(:scam) and listing.status is :scam(_, _) { after is none }
  claim if stop?.lane is not some(:scam | :withdrawn) and listing.status is not :live {
    after is none
  }

  // One that doesn't stop leaves exactly the live ads that the phone wants, as they now read.
  claim if stop is none {
    if listing.status is :live and marker.interests.covers(listing.job) {
      after is some(ad) and ad.reads_as(listing.job)
    } else {
      after is none
    }
  }
}
