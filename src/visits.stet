// Rules 2, 3, 5 and 8 of NOTES.md, and the first half of 7, proved of the updates that phones are
// really sent. Each lemma is about any one listing's number, and `held`, the phone's copy of it.
//
// A phone is in step after its first visit, and stays so through each change and each later visit.
// A lost reply changes neither the phone nor the board.
import ./board { Board }
import ./convergence { agrees, updated }
import ./holding { Holding, Inside }
import ./interests { Interests }
import ./listing { Listing, ListingNumber }
import ./marker { Marker, Turn }
import ./marker_text { spells }
import ./start { Choices, Start }
import ./update { Allowance, Update, for_phone, resume }

// What README.md tells a phone to do with an update.
spec fn applied(sent: Update, number: ListingNumber, held: Holding?) -> Holding? {
  ad = try with_changes(sent, number, held)
  entry = sent.opened.first_where(each => each.0 == number) else return ad
  Holding { ..ad, inside: Inside { apply: entry.1, details: entry.2 } }
}

// All of that but `opened`.
spec fn with_changes(sent: Update, number: ListingNumber, held: Holding?) -> Holding? {
  if sent.new.first_where(ad => ad.id() == number) is some(ad) { return Holding.from_entry(ad) }
  if sent.reset
      or sent.scams.has(number)
      or sent.withdrawn.has(number)
      or sent.unwanted.has(number) {
    return none
  }

  kept = try held
  if sent.corrected.first_where(ad => ad.id() == number) is some(ad) {
    return Holding.from_entry(ad)
  }

  entry = sent.deadlines.first_where(each => each.0 == number) else return kept
  Holding { ..kept, deadline: entry.1 }
}

// The marker that the phone has saved is true of its copy.
pub spec fn is_in_step(text: Str, board: Board, number: ListingNumber, held: Holding?) -> Bool {
  any marker: Marker {
    spells(text, marker, board) and describes(marker, board, number, held)
  }
}

// A phone whose marker is missing or can't be read may hold anything at all.
spec fn is_new_or_in_step(last: Str?, board: Board, number: ListingNumber, held: Holding?) -> Bool {
  if last is some(text) and marker_text.read(text, board) is not none {
    is_in_step(text, board, number, held)
  }
}

pub spec fn describes(marker: Marker, board: Board, number: ListingNumber, held: Holding?) -> Bool {
  listing = board.listings.row(number) else return held is none
  agrees(marker, number, listing, held)
}

// What a job seeker is promised about `held`, once their phone has applied `sent`.
spec fn keeps_promises(
  sent: Update,
  board: Board,
  interests: Interests,
  number: ListingNumber,
  held: Holding?,
) -> Bool {
  listing = board.listings.row(number) else return held is none
  is_live = listing.status is :live

  // Scams are dropped before anything else is sent, and withdrawn ads before anything but those.
  (if sent.goes_past(:scam) and listing.status is :scam(_, _) { held is none })
    and (if sent.goes_past(:withdrawn) and not is_live { held is none })
    // An ad is dropped for its true reason, so a warning is never false or played down.
    and (if sent.scams.has(number) { listing.status is :scam(_, _) })
    and (if sent.withdrawn.has(number) { listing.status is :withdrawn(_, _) })
    and (if sent.unwanted.has(number) { is_live and not interests.covers(listing.job) })
    // No bytes go on an opened or new ad while one that it holds is withdrawn or out of date.
    and (if sent.goes_past(:wording) and held is some(ad) { is_live and ad.reads_as(listing.job) })
    // Once it's caught up, it has exactly the live ads that it wants, as they now read.
    and if not sent.more {
      if is_live and interests.covers(listing.job) {
        held is some(ad) and ad.reads_as(listing.job)
      } else {
        held is none
      }
    }
}

// What they're promised about an ad's words, given their copy `before` and `after` applying `sent`.
spec fn keeps_words_together(
  sent: Update,
  board: Board,
  choices: Choices,
  number: ListingNumber,
  before: Holding?,
  after: Holding?,
) -> Bool {
  ad = after else return not sent.has(:opened, number)
  listing = board.listings.row(number) else return false
  is_as_before = before is some(was) and ad == Holding { ..was, deadline: ad.deadline }
  is_asked = choices.to_open.has(number) and before is not none and not sent.reset
  is_whole = ad == Holding.of(listing.job, is_brief: false)
  came_whole = sent.has(:wording, number) and not choices.is_brief

  // Its words all stay as they were, or all become the board's, so two versions are never mixed.
  (is_as_before or ad.has_wording_of(listing.job))
    // Only a live ad that they held and asked for is opened, and it isn't paid for twice.
    and (if sent.has(:opened, number) {
      is_asked and is_whole and listing.status is :live and not came_whole
    })
    // They have each of those before any new ad, and before they're told that they're caught up.
    and if is_asked and sent.goes_past(:opened) { is_whole }
}

// `State.rules` proves that every change continues the board.
pub proof fn a_change_keeps_a_phone_in_step(
  text: Str,
  before: Board,
  after: Board,
  number: ListingNumber,
  held: Holding?,
) {
  require before.is_valid(), after.continues(before), is_in_step(text, before, number, held)
  claim is_in_step(text, after, number, held)
}

pub proof fn a_visit_keeps_its_promises(
  board: Board,
  last: Str?,
  interests: Interests,
  choices: Choices,
  allowance: Allowance,
  now: Moment,
  number: ListingNumber,
  held: Holding?,
) {
  require board.is_valid(), is_new_or_in_step(last, board, number, held)
  claim if for_phone(board, last, interests, choices, allowance, now) returns sent {
    after = applied(sent, number, held)
    is_in_step(sent.marker, board, number, after)
      and keeps_promises(sent, board, interests, number, after)
      and keeps_words_together(sent, board, choices, number, held, after)
  }

  start = resume(board, last, interests, choices)

  // The update starts from markers that are true of the phone, once any reset has emptied it.
  prove describes(start.changed, board, number, if start.needs_reset { none } else { held })
  prove every sent: Update {
    every stop: Turn? {
      if sent.ends_at(stop, board, start)
          and sent.explains(stop, board, start, allowance, board.has_overdue(now)) {
        is_in_step(sent.marker, board, number, applied(sent, number, held))
          and keeps_promises(sent, board, interests, number, applied(sent, number, held))
          and keeps_words_together(sent, board, choices, number, held, applied(sent, number, held))
      }
    }
  } by {
    any_stop_will_do(sent, stop, board, start, number, held)
  }
}

// This holds even before the ad's withdrawal has been saved. `for_phone` calls `has_overdue`,
// so supposing that it returns leaves out no update.
pub proof fn no_ad_is_opened_past_its_deadline(
  board: Board,
  last: Str?,
  interests: Interests,
  choices: Choices,
  allowance: Allowance,
  now: Moment,
  number: ListingNumber,
) {
  require board.is_valid(), board.listings.row(number) is some(listing) and listing.is_overdue(now)
  claim if for_phone(board, last, interests, choices, allowance, now) returns sent {
    if board.has_overdue(now) returns _ { sent.opened.is_empty() }
  }
}

// This covers a filled job's number, and any that it had before it moved, on every later board.
pub proof fn a_withdrawn_ad_stays_off_phones(
  earlier: Board,
  board: Board,
  last: Str?,
  interests: Interests,
  choices: Choices,
  allowance: Allowance,
  now: Moment,
  number: ListingNumber,
  held: Holding?,
) {
  require earlier.is_valid(), board.continues(earlier)
  require earlier.listings.row(number) is some(listing) and listing.status is not :live
  claim if for_phone(board, last, interests, choices, allowance, now) returns sent {
    not sent.has(:new, number)
      and not sent.has(:opened, number)
      and if is_new_or_in_step(last, board, number, held) and not sent.more {
        applied(sent, number, held) is none
      }
  }

  if is_new_or_in_step(last, board, number, held) {
    a_visit_keeps_its_promises(board, last, interests, choices, allowance, now, number, held)
  }
}

proof fn any_stop_will_do(
  sent: Update,
  stop: Turn?,
  board: Board,
  start: Start,
  number: ListingNumber,
  held: Holding?,
) {
  spec marker = start.marker_in(stop?.lane)

  require board.is_valid(), sent.ends_at(stop, board, start)
  require describes(marker, board, number, if sent.reset { none } else { held })
  require sent.reset or describes(start.saved, board, number, held)

  claim is_in_step(sent.marker, board, number, applied(sent, number, held))
  claim keeps_promises(sent, board, start.changed.interests, number, applied(sent, number, held))
  claim keeps_words_together(sent, board, start.choices, number, held, applied(sent, number, held))

  kept = if sent.reset { none } else { held }
  sent.keeps_order(stop, board, start)
  if board.listings.row(number) is some(listing) {
    applying_is_updating(sent, stop, board, start, number, listing, held)
    convergence.updating_keeps_agreement(
      marker, number, listing, kept, start.choices.is_brief, stop, board.version,
    )
    prove sent.has(:opened, number) == update.is_sent(board, start, :opened, number, stop)
    prove sent.has(:wording, number) == marker.is_owed_before(:wording, number, listing, stop)
    prove if sent.opened.first_where(each => each.0 == number) is some(entry) {
      entry.1 == listing.job.apply and entry.2 == listing.job.details
    }
  }
}

proof fn applying_is_updating(
  sent: Update,
  stop: Turn?,
  board: Board,
  start: Start,
  number: ListingNumber,
  listing: Listing,
  held: Holding?,
) {
  require board.listings.row(number) == listing
  require sent.has_just_changes_before(stop, board, start),
    sent.quotes(board, start.choices.is_brief)

  spec marker = start.marker_in(stop?.lane)

  require agrees(marker, number, listing, if sent.reset { none } else { held })
  require sent.reset or agrees(start.saved, number, listing, held)

  claim with_changes(sent, number, held) == updated(
    marker,
    number,
    listing,
    if sent.reset { none } else { held },
    start.choices.is_brief,
    stop,
  )

  prove sent.has(:scam, number) == start.saved.is_owed_before(:scam, number, listing, stop)
}
