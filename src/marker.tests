import ./job { Job, Place }
import ./samples { sample_job }

fn wanting(places: [Place]) -> Interests { Interests.of(places, []) }

fn listing_in(place: Place) -> Listing { Listing { job: Job { ..sample_job(), place } } }

fn owed(marker: Marker, number: ListingNumber, listing: Listing) -> List<Lane> {
  Lane.all.filter(lane => marker.is_owed(lane, number, listing))
}

test "a phone hears of changes only to the listings that it holds" {
  marker = Marker.caught_up(wanting([:lagos]), 5)
  corrected = Listing { ..listing_in(:lagos), deadline_corrected: 8, wording_corrected: 9 }
  expect owed(marker, 5, corrected) == [:deadline, :wording]
  expect owed(marker, 6, corrected) == [:new]
  expect owed(marker, 6, listing_in(:kano)) == []

  withdrawn = Listing { ..corrected, status: :withdrawn(10, :closed) }
  expect owed(marker, 5, withdrawn) == [:withdrawn]
  expect owed(marker, 6, withdrawn) == []
}

test "a late scam flag reaches a phone that may have had the ad, and still wants it" {
  scam = Listing { ..listing_in(:lagos), status: :scam(4, 8) }
  expect owed(Marker.caught_up(Interests {}, 3), 1, scam) == [:scam]
  expect owed(Marker.caught_up(Interests {}, 4), 1, scam) == [:scam]
  expect owed(Marker.empty(Interests {}, 4), 1, scam) == [:scam]
  expect owed(Marker.caught_up(wanting([:kano]), 4), 1, scam) == []
  expect owed(Marker.caught_up(Interests {}, each(0, 8)), 1, scam) == []
}

test "advancing finishes the earlier lanes, and leaves the later ones" {
  marker = Marker.caught_up(Interests {}, 5).advanced(Turn { lane: :deadline, position: 8 }, 9)
  expect Lane.all.map(lane => marker.heard(lane)) == [9, 9, 9, 7, 5, 0, 5]
}

test "with new interests, a phone keeps what still matches" {
  marker = Marker.caught_up(wanting([:lagos, :oyo]), 5).with_interests(wanting([:oyo, :kano]))
    else panic("there's room for one change")
  expect owed(marker, 1, listing_in(:lagos)) == [:unwanted]
  expect owed(marker, 2, listing_in(:oyo)) == []
  expect owed(marker, 3, listing_in(:kano)) == [:new]

  // They can change again once the new ones have been sent as far as the old.
  expect marker.advanced(Turn { lane: :new, position: 5 }, 9).with_interests(Interests {}) is none
  expect marker.advanced(Turn { lane: :new, position: 6 }, 9).with_interests(Interests {})
    is not none
}
