// What the proofs about phones rely on. `State.rules` proves it of every route and job.
part of board

pub spec fn Board.is_valid(self) -> Bool { @is_up_to_date() and @has_no_ties() }

pub spec fn Board.is_up_to_date(self) -> Bool {
  every number: ListingNumber {
    if @listings.row(number) is some(listing) {
      0 < number <= @version and listing.is_as_of(@version)
    }
  }
}

// A marker couldn't say that a phone has heard just one of two changes with the same version.
pub spec fn Board.has_no_ties(self) -> Bool {
  every lane: Lane {
    every a: ListingNumber {
      every b: ListingNumber {
        if a != b and @position(lane, a) > 0 { @position(lane, a) != @position(lane, b) }
      }
    }
  }
}

// A listing's version in a lane, or 0 if it isn't in that one.
pub spec fn Board.position(self, lane: Lane, number: ListingNumber) -> Position {
  listing = @listings.row(number) else return 0
  version_in(lane, number, listing) else 0
}

// A listing after `heard` is left out only if the page is full of earlier ones.
pub spec fn Board.skips_none(self, page: [ListingNumber], lane: Lane, heard: Version) -> Bool {
  every number: ListingNumber {
    if @position(lane, number) > heard and not page.has(number) {
      page.size == page_size
        and every listed in page { @position(lane, listed) <= @position(lane, number) }
    }
  }
}

// If `before` was valid, so is this, and each thing that differs has a later version.
pub spec fn Board.continues(self, before: Board) -> Bool {
  if before.is_valid() {
    @is_valid() and @keeps_stamps(before) and @dates_changes(before)
  }
}

pub spec fn Board.keeps_stamps(self, before: Board) -> Bool {
  @version >= before.version and every version: Version {
    if version <= before.version { @stamp(version) == before.stamp(version) }
  }
}

pub spec fn Board.dates_changes(self, before: Board) -> Bool {
  every number: ListingNumber {
    if before.listings.row(number) is some(was) {
      @listings.row(number) is some(now) and now.follows(was, before.version)
    } else {
      @listings.row(number) is none or number > before.version
    }
  }
}

// No listing is added or reworded, except the one numbered `but`.
pub spec fn Board.keeps_words(self, before: Board, but: ListingNumber?) -> Bool {
  every number: ListingNumber {
    but == number or @listings.row(number)?.job == before.listings.row(number)?.job
  }
}

pub spec fn Board.shows(self, number: ListingNumber, job: Job) -> Bool {
  @listings.row(number) is some(listing) and listing.status is :live and listing.job == job
}

// An ad that was withdrawn never comes back, and a scam stays marked as one.
pub proof fn nothing_is_revived(before: Board, after: Board, number: ListingNumber) {
  require before.is_valid(), after.continues(before)

  spec was = before.listings.row(number)?.status
  spec now = after.listings.row(number)?.status

  claim if was is some(:withdrawn(_, _)) { now is some(:withdrawn(_, _) | :scam(_, _)) }
  claim if was is some(:withdrawn(_, :filled)) { now == was or now is some(:scam(_, _)) }
  claim if was is some(:scam(_, _)) { now is some(:scam(_, _)) }
}
