// Every ad that has been published. Withdrawn ones stay, since a phone may return at any time.
part board_terms

import server/store
import ./job { Job }
import ./listing { Ending, Listing, ListingNumber, Version, has_same_topic }
import ./marker { Lane, Position, version_in }

// The listings in each lane by version, the live ones by when they close, and those of ads that
// have moved by their previous number.
pub data ListingIndexes {
  scam: store.Index<Version>,
  withdrawn: store.Index<Version>,
  deadline: store.Index<Version>,
  wording: store.Index<Version>,
  live: store.Index<ListingNumber>,
  closes: store.Due,
  replaces: store.Index<ListingNumber>,
}

pub ListingIndexes is store.Indexes<ListingNumber, Listing> {
  fn add_keys(edit self, number: ListingNumber, listing: Listing) {
    if version_in(:scam, number, listing) is some(version) { @scam.add(version) }
    if version_in(:withdrawn, number, listing) is some(version) { @withdrawn.add(version) }
    if version_in(:deadline, number, listing) is some(version) { @deadline.add(version) }
    if version_in(:wording, number, listing) is some(version) { @wording.add(version) }
    if listing.status is :live {
      @live.add(number)
      @closes.add(listing.job.closes_at())
    }

    if listing.replaces is some(previous) { @replaces.add_unique(previous) }
  }
}

pub type Board {
  pub readonly version: Version = 0,  // of the latest change
  pub readonly listings: store.Table<ListingNumber, Listing, store.InMemory, ListingIndexes> =
    store.Table(),
  stamps: store.Table<Version, u32> = store.Table(),
}

pub Board is store.Tables

pub fn Board.new() -> Board { Board {} }

fn Board.next_version(edit self) -> Version {
  @version += 1
  @stamps.insert(@version, u32(Random.below(1 << 32)))
  @version
}

// A random number for each version so far. After a restore from a backup, the same versions are
// used again for other changes, and this is what tells them apart.
pub fn Board.stamp(self, version: Version) -> u32? {
  if version == 0 { 0 } else { @stamps.get(version) }
}

pub fn Board.listing(self, number: ListingNumber) -> Listing {
  @listings.get(number) else panic("a listing is never removed")
}

// The number that an ad has now, given any that it has had.
pub fn Board.latest_number(self, number: ListingNumber) -> ListingNumber {
  var latest = number
  while @listings.find(it => it.replaces, latest) is some((next, _)) { latest = next }
  latest
}

const page_size = 128

// The numbers of the first few listings whose version in this lane is later than `heard`, earliest
// first. They come as a list because a proof doesn't know the order of a loop over an index.
pub fn Board.after(self, lane: Lane, heard: Version) -> List<ListingNumber> {
  claim every number in result { @position(lane, number) > heard }
  claim every j in 0..result.size {
    every i in 0..j { @position(lane, result[i]) <= @position(lane, result[j]) }
  }

  claim @skips_none(result, lane, heard)

  match lane {
    :scam => @listings.all_by(it => it.scam).after(heard).limit(page_size).keys()
    :withdrawn => @listings.all_by(it => it.withdrawn).after(heard).limit(page_size).keys()
    :deadline => @listings.all_by(it => it.deadline).after(heard).limit(page_size).keys()
    :wording => @listings.all_by(it => it.wording).after(heard).limit(page_size).keys()
    :unwanted | :new => @listings.all_by(it => it.live).after(heard).limit(page_size).keys()
    :opened => []
  }
}

fn Board.live_listing(self, number: ListingNumber) -> Listing {
  listing = @listing(number)
  if listing.status is not :live { panic("only a live listing is corrected or withdrawn") }
  listing
}

// Returns the new listing's number.
pub fn Board.publish(
  edit self,
  job: Job,
  revision: Int,
  replaces: ListingNumber? = none,
) -> ListingNumber {
  claim @continues(old self)
  claim @keeps_words(old self, but: result) and @shows(result, job)
  claim (old @listings).row(result) is none and @listings.row(result)?.revision == revision

  number = @next_version()
  @listings.insert(number, Listing { job, replaces, revision })
  number
}

// Returns the listing's number, which is a new one if the job's place or field has changed. That
// takes it from the phones that wanted the old ones, and brings it to those that want the new.
pub fn Board.correct(edit self, number: ListingNumber, job: Job) -> ListingNumber {
  claim @continues(old self)
  claim @keeps_words(old self, but: result) and @shows(result, job)
  claim (old @listings).row(number) is some(was)
    and @listings.row(result) is some(now)
    and now.revision == was.revision + 1

  var listing = @live_listing(number)
  listing.revision += 1
  if not has_same_topic(listing.job, job) {
    @withdraw(number, :relisted)
    return @publish(job, listing.revision, replaces: number)
  }

  if listing.job != job { listing.correct(job, @next_version()) }
  @listings.put(number, listing)
  number
}

pub fn Board.withdraw(edit self, number: ListingNumber, ending: Ending) {
  claim @continues(old self)
  claim @keeps_words(old self, but: none)
  claim @listings.row(number)?.status == :withdrawn(@version, ending)

  var listing = @live_listing(number)
  listing.status = :withdrawn(@next_version(), ending)
  @listings.put(number, listing)
}

// One that's already withdrawn keeps that version, so a phone that has dropped it isn't told again.
pub fn Board.mark_filled(edit self, number: ListingNumber) {
  claim @continues(old self)
  claim @keeps_words(old self, but: none) and @listings.differs_only_at(old @listings, number)
  claim @listings.row(number)?.status is some(:withdrawn(_, :filled))

  var listing = @listing(number)
  withdrawn_at = match listing.status {
    :live => @next_version()
    :withdrawn(at, _) => at
    :scam(_, _) => panic("a scam stays marked as one")
  }

  listing.status = :withdrawn(withdrawn_at, :filled)
  @listings.put(number, listing)
}

// This covers the ad's earlier listings too, which a phone that has been away may still hold.
pub fn Board.flag_as_scam(edit self, number: ListingNumber) {
  claim @continues(old self)
  claim @keeps_words(old self, but: none)
  claim @listings.row(number)?.status is some(:scam(_, _))

  var next: ListingNumber? = number
  while next is some(current) {
    invariant @continues(old self) and @keeps_words(old self, but: none)
    invariant next == number or @listings.row(number)?.status is some(:scam(_, _))

    var listing = @listing(current)
    if listing.status is :scam(_, _) { return }
    listing.flag_as_scam(@next_version())
    @listings.put(current, listing)
    next = listing.replaces
  }
}

pub fn Board.has_overdue(self, now: Moment) -> Bool {
  claim result == any number: ListingNumber {
    @listings.row(number) is some(listing) and listing.is_overdue(now)
  }

  for row in @listings.all_by(it => it.closes.index).through(now) {
    invariant every number: ListingNumber {
      if @listings.row(number) is some(listing) and listing.is_overdue(now) {
        _rest.rows_left().has(number)
      }
    }

    // The first row always is, but a proof can't tell that from the index.
    if row.value().is_overdue(now) { return true }
  }

  false
}

// Whether phones can be told of all that has changed since `before`.
pub fn Board.follows(self, before: Board) -> Bool {
  @version >= before.version and @listings.all_changes(before.listings, (number, was, now) => {
    match (was, now) {
      (_, none) => false
      (none, some(new)) => before.version < number <= @version and new.is_as_of(@version)
      (some(earlier), some(later)) =>
        later.follows(earlier, before.version) and later.is_as_of(@version)
    }
  })
}
