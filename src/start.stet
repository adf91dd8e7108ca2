// Where an update starts from. Changing a marker's interests forgets which warnings the old ones
// were owed, so the change, and any reset that it takes, waits until those have all been sent.
import ./interests { Interests }
import ./listing { Listing, ListingNumber, Version }
import ./marker { Lane, Marker, Position, Turn }

pub const most_to_open = 20
pub type ToOpen = List<ListingNumber> where it.size <= most_to_open

// What a phone asks of this one visit. Its marker keeps none of it.
pub data Choices { is_brief: Bool = false, to_open: ToOpen = [] }

pub data Start {
  saved: Marker,    // as the phone sent it
  changed: Marker,  // with the interests that it asks for now
  needs_reset: Bool,
  choices: Choices,
}

// `last` is none on a first visit, or if the marker can't be read. `latest` is the board's version.
pub fn Start.new(last: Marker?, interests: Interests, choices: Choices, latest: Version) -> Start {
  empty = Marker.empty(interests, latest)
  changed = last?.with_interests(interests)
  Start {
    saved: last else empty,
    changed: changed else empty,
    needs_reset: changed is none,
    choices,
  }
}

// The marker that says what's owed in this lane. None is the end of the queue.
pub fn Start.marker_in(self, lane: Lane?) -> Marker {
  if lane is some(:scam) { @saved } else { @changed }
}

// The marker for an update that ends at `stop`.
pub fn Start.advanced(self, stop: Turn?, latest: Version) -> Marker {
  @marker_in(stop?.lane).advanced(stop, latest)
}

// Whether an update that ends at `stop` resets the phone.
pub fn Start.resets(self, stop: Turn?) -> Bool { @needs_reset and stop?.lane is not some(:scam) }

// Where a listing stands among the ads to open, unless it wasn't asked for or is passed over. Its
// turn comes after every removal and correction. A phone that needs a reset holds nothing.
pub fn Start.position_to_open(self, number: ListingNumber, listing: Listing) -> Position? {
  stays_held = @changed.holds(number, listing)
    and listing.status is :live
    and @changed.interests.covers(listing.job)
  comes_whole = not @choices.is_brief and @changed.is_owed(:wording, number, listing)
  if stays_held and not comes_whole { Position(try @choices.to_open.find(number)) } else { none }
}
