// Rule 6 of NOTES.md, proved of the updates that phones are really sent. As in visits.stet,
// each lemma is about any one listing's number. A lost reply changes nothing that they speak of.
import ./board { Board }
import ./holding { Holding }
import ./interests { Interests }
import ./listing { ListingNumber }
import ./marker { Marker }
import ./marker_text { spells }
import ./start { Choices }
import ./update { Allowance, Update, for_phone }
import ./visits { describes, is_in_step }

// What a phone has had to do with one ad.
type Past =
  | nothing
  | follows  // It was sent the ad, and has wanted it ever since, or until it was flagged.
  | warned

// A visit's effect, in the job seeker's terms. It doesn't look at the marker.
spec fn Past.after(
  self,
  sent: Update,
  board: Board,
  interests: Interests,
  number: ListingNumber,
) -> Past {
  listing = board.listings.row(number) else return self
  if self is :warned or sent.scams.has(number) { return :warned }
  if sent.has(:new, number) { return :follows }
  if interests.covers(listing.job) or listing.status is :scam(_, _) { self } else { :nothing }
}

// What a job seeker is promised of the update `sent`, given their past and their copy of the ad.
spec fn warns_in_time(
  sent: Update,
  board: Board,
  number: ListingNumber,
  past: Past,
  held: Holding?,
) -> Bool {
  is_scam = board.listings.row(number)?.status is some(:scam(_, _))
  is_owed = is_scam and (past is :follows or held is not none)
  has_only_warnings = not sent.goes_past(:scam) and not sent.reset

  (if is_owed { sent.scams.has(number) or has_only_warnings })
    and if past is :warned { not sent.scams.has(number) }
}

// The marker has what it takes to keep that promise.
spec fn remembers(marker: Marker, board: Board, number: ListingNumber, past: Past) -> Bool {
  listing = board.listings.row(number) else return past is :nothing
  has_passed_flag = listing.status is :scam(_, flagged_at) and flagged_at <= marker.scam
  match past {
    :nothing => true
    :follows =>
      marker.interests.covers(listing.job) and marker.may_have_had(number) and not has_passed_flag
    :warned => has_passed_flag
  }
}

spec fn is_remembered(text: Str, board: Board, number: ListingNumber, past: Past) -> Bool {
  any marker: Marker {
    spells(text, marker, board) and remembers(marker, board, number, past)
  }
}

// A visit with a marker that can't be read is a first visit too.
pub proof fn a_first_visit_has_no_warnings(
  board: Board,
  last: Str?,
  interests: Interests,
  choices: Choices,
  allowance: Allowance,
  now: Moment,
  number: ListingNumber,
) {
  require board.is_valid(), if last is some(text) { marker_text.read(text, board) is none }
  claim if for_phone(board, last, interests, choices, allowance, now) returns sent {
    sent.reset
      and not sent.scams.has(number)
      and is_remembered(
        sent.marker,
        board,
        number,
        Past.nothing.after(sent, board, interests, number),
      )
  }
}

pub proof fn a_change_forgets_nothing(
  text: Str,
  before: Board,
  after: Board,
  number: ListingNumber,
  past: Past,
) {
  require before.is_valid(), after.continues(before), is_remembered(text, before, number, past)
  claim is_remembered(text, after, number, past)
}

// `interests` may be any at all, so this covers changing them, with or without a reset.
pub proof fn a_later_visit_warns_in_time(
  board: Board,
  last: Str,
  interests: Interests,
  choices: Choices,
  allowance: Allowance,
  now: Moment,
  number: ListingNumber,
  past: Past,
  held: Holding?,
) {
  require board.is_valid(), is_remembered(last, board, number, past)
  require is_in_step(last, board, number, held)
  claim if for_phone(board, last, interests, choices, allowance, now) returns sent {
    warns_in_time(sent, board, number, past, held)
      and is_remembered(sent.marker, board, number, past.after(sent, board, interests, number))
  }
}

// `then` is the board at the phone's last visit, which gave it the marker `saved`.
pub proof fn other_warnings_are_relevant(
  then: Board,
  board: Board,
  last: Str,
  saved: Marker,
  interests: Interests,
  choices: Choices,
  allowance: Allowance,
  now: Moment,
  number: ListingNumber,
) {
  require then.is_valid(), board.continues(then), spells(last, saved, then)
  require describes(saved, board, number, held: none)
  claim if for_phone(board, last, interests, choices, allowance, now) returns sent {
    if sent.scams.has(number) {
      then.listings.row(number) is some(listing) and saved.interests.covers(listing.job)
    }
  }
}
