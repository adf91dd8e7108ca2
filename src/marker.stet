// A marker says exactly which listings a phone holds and what it has heard about them, in a few
// numbers. So the server stores nothing about phones, and a lost reply leaves nothing to undo.
//
// Changes wait in lanes. A lane is sent in order of version, and only once those before it are
// empty, so the marker needs just one version for each: how far the phone has heard.
import ./interests { Interests }
import ./listing { Listing, ListingNumber, Version }

// These are in the order that they're sent.
pub type Lane =
  | scam
  | withdrawn
  | unwanted  // The ad is live, but the phone's interests have changed.
  | deadline
  | wording
  | opened  // The phone asks for these at each visit, so a marker has no version for them.
  | new

// Where a change stands in its lane. That's its version, or an opened ad's index among those that
// were asked for.
pub type Position = Int where 0 <= it <= 1 << 32

// A change's place in the queue.
pub data Turn { lane: Lane, position: Position }

// Whether a board at version `latest` can have this turn.
pub fn Turn.is_as_of(self, latest: Version) -> Bool { @lane is :opened or @position <= latest }

// None is the end of the queue.
pub spec fn Turn.is_before(self, stop: Turn?) -> Bool {
  turn = stop else return true
  Int(@lane) < Int(turn.lane) or (@lane == turn.lane and @position < turn.position)
}

// What a phone was sent before its interests changed: the listings up to number `through`.
pub data Former { interests: Interests, through: ListingNumber }

pub data Marker {
  interests: Interests,
  former: Former? = none,
  scam: Version,
  withdrawn: Version,
  unwanted: Version,
  deadline: Version,
  wording: Version,
  new: Version,
}
  // Scams go first, so no other lane is ever ahead of theirs.
  where withdrawn <= scam
    and unwanted <= scam
    and deadline <= scam
    and wording <= scam
    and new <= scam
    // Former interests are forgotten once the present ones have been sent as far.
    and if former is some(earlier) { new < earlier.through <= scam } else { true }

// A phone that has every change up to `latest`.
pub fn Marker.caught_up(interests: Interests, latest: Version) -> Marker {
  Marker {
    interests,
    scam: latest,
    withdrawn: latest,
    unwanted: latest,
    deadline: latest,
    wording: latest,
    new: latest,
  }
}

// A phone that holds nothing, and so needn't hear of earlier withdrawals and corrections.
pub fn Marker.empty(interests: Interests, latest: Version) -> Marker {
  Marker { ..Marker.caught_up(interests, latest), new: 0 }
}

pub fn Marker.heard(self, lane: Lane) -> Version {
  match lane {
    :scam => @scam
    :withdrawn => @withdrawn
    :unwanted => @unwanted
    :deadline => @deadline
    :wording => @wording
    :opened => 0
    :new => @new
  }
}

// Where a listing stands in a lane, if it's in that one.
pub fn version_in(lane: Lane, number: ListingNumber, listing: Listing) -> Version? {
  match (lane, listing.status) {
    (:scam, :scam(_, flagged_at)) => flagged_at
    (:withdrawn, :withdrawn(at, _)) => at
    (:deadline, :live) if listing.deadline_corrected > 0 => listing.deadline_corrected
    (:wording, :live) if listing.wording_corrected > 0 => listing.wording_corrected
    (:unwanted | :new, :live) => number
    else => none
  }
}

pub fn Marker.holds(self, number: ListingNumber, listing: Listing) -> Bool {
  is_wanted = @interests.covers(listing.job)
  is_kept = @former is some(former)
    and former.interests.covers(listing.job)
    and number <= former.through
    and (is_wanted or number > @unwanted)

  // A listing that ended before its turn came wasn't sent. Withdrawals go first, so by then the
  // marker had passed its withdrawal too.
  has_heard_of_end = match listing.status {
    :live => false
    :withdrawn(at, _) => at <= @withdrawn
    :scam(at, flagged_at) => at <= @withdrawn or flagged_at <= @scam
  }

  ((is_wanted and number <= @new) or is_kept) and not has_heard_of_end
}

// A marker doesn't say which ads the phone has dropped, and `new` starts again with its interests.
// But an ad is only sent once the wording lane is up to date, and that never goes back.
pub fn Marker.may_have_had(self, number: ListingNumber) -> Bool { number <= @wording }

// Whether the phone has yet to be sent this listing's change in this lane.
pub fn Marker.is_owed(self, lane: Lane, number: ListingNumber, listing: Listing) -> Bool {
  version = version_in(lane, number, listing) else return false
  (is_held, is_wanted) = (@holds(number, listing), @interests.covers(listing.job))
  version > @heard(lane) and match lane {
    :scam => is_held or (is_wanted and @may_have_had(number))
    :withdrawn => is_held
    :unwanted => is_held and not is_wanted
    :deadline | :wording => is_held and is_wanted
    :opened => false
    :new => is_wanted and not is_held
  }
}

// Whether that change is owed, and its turn comes before `stop`.
pub spec fn Marker.is_owed_before(
  self,
  lane: Lane,
  number: ListingNumber,
  listing: Listing,
  stop: Turn?,
) -> Bool {
  version = version_in(lane, number, listing) else return false
  @is_owed(lane, number, listing) and Turn { lane, position: version }.is_before(stop)
}

// The marker once the phone has every change that it's owed before `next`, or all of them if that's
// none. `latest` is the board's version.
pub fn Marker.advanced(self, next: Turn?, latest: Version) -> Marker {
  require @scam <= latest, next?.is_as_of(latest) else true

  turn = next else return Marker.caught_up(@interests, latest)
  new = @heard_before(turn, :new, latest)
  Marker {
    interests: @interests,
    former: if @former is some(former) and new < former.through { former } else { none },
    scam: @heard_before(turn, :scam, latest),
    withdrawn: @heard_before(turn, :withdrawn, latest),
    unwanted: @heard_before(turn, :unwanted, latest),
    deadline: @heard_before(turn, :deadline, latest),
    wording: @heard_before(turn, :wording, latest),
    new,
  }
}

fn Marker.heard_before(self, turn: Turn, lane: Lane, latest: Version) -> Version {
  if Int(lane) < Int(turn.lane) {
    latest
  } else if lane == turn.lane and turn.position > @heard(lane) {
    turn.position - 1
  } else {
    @heard(lane)
  }
}

// The same phone with other interests. It keeps the ads that suit both, so it doesn't pay for them
// again. A marker has room for one former set, so this is none if that's still in use.
pub fn Marker.with_interests(self, interests: Interests) -> Marker? {
  if interests == @interests { return self }
  if @former is not none { return none }
  if @new == 0 { return Marker { ..self, interests } }
  Marker {
    ..self,
    interests,
    former: Former { interests: @interests, through: @new },
    unwanted: 0,
    new: 0,
  }
}
