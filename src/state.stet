// The stored data, and the rules that every change to it has to pass.
import error
import server/saved_state { Tx }
import server/store
import ./board { Board }
import ./job { Job }
import ./listing { Listing, ListingNumber }

// A new account is an employer's. An admin is a moderator who can also appoint others.
pub const employer_role = 0
pub const moderator_role = 1
pub const admin_role = 2

// Each edit adds 1 to `revision`, so that a moderator can say which words they're approving.
pub data Draft { job: Job, revision: Int = 1 }

pub fn Draft.revised(self, job: Job) -> Draft { Draft { job, revision: @revision + 1 } }

// Once an ad is published, its words are kept only on the board, under its listing's number.
pub type Stage = draft(Draft) | published(ListingNumber)

pub data Ad { employer: Text, stage: Stage }

pub data AdIndexes {
  employer: store.Index<Text>,
  drafts_by_employer: store.Index<Text>,
  stage: store.Index<Text>,
  number: store.Index<ListingNumber>,
}

pub AdIndexes is store.Indexes<Text, Ad> {
  fn add_keys(edit self, _id: Text, ad: Ad) {
    @employer.add(ad.employer)
    match ad.stage {
      :draft(_) => {
        @stage.add("draft")
        @drafts_by_employer.add(ad.employer)
      }
      :published(number) => {
        @stage.add("published")
        @number.add_unique(number)
      }
    }
  }
}

// Fails with 409 if it has been published.
pub fn Ad.draft(self) -> Draft {
  :draft(draft) = @stage else fail error.conflict("It's no longer a draft.", code: "not_a_draft")
  draft
}

// Fails with 409 if it's still a draft.
pub fn Ad.number(self) -> ListingNumber {
  :published(number) = @stage else fail error.conflict("It's still a draft.", code: "not_published")
  number
}

// Whom the settings last named. server/members keeps its own hashes private, so this one tells a
// later start whether the password has changed.
pub data Admin { id: Text, password_hash: Text }

pub type State {
  pub ads: store.Table<Text, Ad, store.InMemory, AdIndexes> = store.Table(),
  pub board: Board = Board(),
  pub admin: Admin? = none,
}

pub State is store.Tables

pub proof fn a_new_board_is_valid() { claim State {}.board.is_valid() }

pub const database = saved_state.Database<State>.new()

pub State is saved_state.Stored {
  keeps_members = true

  // Each rule is checked on every write. One that has a `proved require` is also proved of every
  // route and job.
  fn rules(before: State, after: State, edit tx: Tx) {
    State { ads: _, board: _, admin: _ } = after  // A new table won't compile until it's listed.

    employers_change_only_their_drafts(before, after, edit tx)
    ads_are_published_once_as_drafted(before, after, edit tx)
    revisions_are_never_reused(before, after, edit tx)
    only_live_ads_move(before, after, edit tx)
    listings_are_moderated(before, after, edit tx)
    only_its_employer_fills_an_ad(before, after, edit tx)
    new_words_are_readable(before, after, edit tx)
    phones_can_be_told(before, after, edit tx)
    drafts_are_within_quota(before, after, edit tx)

    // The proofs about phones suppose this of every change. Keep it in this function, which needs a
    // `proved require` of its own to pass the rules' ones on to the routes.
    if not tx.skips_proof {
      proved require after.board.continues(before.board)
    }
  }
}

fn employers_change_only_their_drafts(before: State, after: State, edit tx: Tx) {
  are_own_drafts = after.ads.all_changes(before.ads, (_, was, now) => {
    is_absent_or_draft_of(tx.user_id, was) and is_absent_or_draft_of(tx.user_id, now)
  })

  kept = tx.keeps_rule(
    "an employer can change only their own drafts",
    tx.role >= moderator_role or are_own_drafts,
  )
  proved require kept
}

fn is_absent_or_draft_of(employer: Str, row: Ad?) -> Bool {
  ad = row else return true
  ad.employer == employer and ad.stage is :draft(_)
}

// An ad never goes back to being a draft, which could be published a second time.
fn ads_are_published_once_as_drafted(before: State, after: State, edit tx: Tx) {
  ads_pass = after.ads.all_changes(before.ads, (_, was, now) => {
    if was is some(earlier) and now is some(later) and earlier.employer != later.employer {
      return false
    }

    match (was?.stage, now?.stage) {
      (some(:draft(draft)), some(:published(_))) => edition_of(now, after.board)?.job == draft.job
      (from, to) => (from is some(:published(_))) == (to is some(:published(_)))
    }
  })

  kept = tx.keeps_rule("an ad keeps its employer, and is published once, as drafted", ads_pass)
  proved require kept
}

// A revision stands for just one set of words, so a moderator can name the ones that they read.
fn revisions_are_never_reused(before: State, after: State, edit tx: Tx) {
  ads_pass = after.ads.all_changes(before.ads, (_, was, now) => {
    has_same_listing = was?.stage is some(:published(_)) and was?.stage == now?.stage
    if has_same_listing { return true }
    earlier = edition_of(was, before.board) else return true
    later = edition_of(now, after.board) else return true
    later.revision > earlier.revision
  })

  listings_pass = after.board.listings.all_changes(before.board.listings, (_, was, now) => {
    (some(earlier), some(later)) = (was, now) else return true
    later.revision > earlier.revision
      or (later.revision == earlier.revision and later.job == earlier.job)
  })

  kept = tx.keeps_rule(
    "an ad that's edited, published, corrected or moved takes a later revision",
    ads_pass and listings_pass,
  )
  proved require kept
}

// A withdrawn listing can't become live, but nor may its ad move on to a fresh one.
fn only_live_ads_move(before: State, after: State, edit tx: Tx) {
  ads_pass = after.ads.all_changes(before.ads, (_, was, now) => match (was?.stage, now?.stage) {
    (some(:published(first)), some(:published(second))) if first != second =>
      is_live(before.board, first) and not is_live(after.board, first)
    else => true
  })

  kept = tx.keeps_rule("only a live ad is listed again, in place of itself", ads_pass)
  proved require kept
}

fn is_live(board: Board, number: ListingNumber) -> Bool {
  board.listings.get(number)?.status is some(:live)
}

fn listings_are_moderated(before: State, after: State, edit tx: Tx) {
  are_expired_or_filled = after.board.listings.all_changes(before.board.listings, (_, was, now) => {
    (some(earlier), some(later)) = (was, now) else return false
    is_expiry(earlier, later, tx.now) or later.is_filled()
  })

  kept = tx.keeps_rule(
    "only a moderator, a deadline or a filled job changes what phones are sent",
    tx.role >= moderator_role or are_expired_or_filled,
  )
  proved require kept
}

fn is_expiry(was: Listing, now: Listing, time: Moment) -> Bool {
  now.status is :withdrawn(_, :expired) and now.job == was.job and time >= was.job.closes_at()
}

// This binds moderators too.
fn only_its_employer_fills_an_ad(before: State, after: State, edit tx: Tx) {
  listings_pass = after.board.listings.all_changes(before.board.listings, (number, was, now) => {
    if now?.is_filled() != true { return true }
    before.ads.find(it => it.number, number) is some((_, ad))
      and ad.employer == tx.user_id
      and now?.job == was?.job
      and after.ads.all_changes(before.ads, (_, _, _) => false)
      and after.board.listings.all_changes(before.board.listings, (other, _, _) => other == number)
  })

  kept = tx.keeps_rule(
    "only its employer marks an ad as filled, which changes no words and no other ad",
    listings_pass,
  )
  proved require kept
}

fn new_words_are_readable(before: State, after: State, edit tx: Tx) {
  ads_pass = after.ads.all_changes(before.ads, (_, was, now) => {
    edition_of(now, after.board)?.job.unreadable_field(edition_of(was, before.board)?.job) is none
  })

  listings_pass = after.board.listings.all_changes(before.board.listings, (_, was, now) => {
    was is none or now?.job.unreadable_field(was?.job) is none
  })

  kept = tx.keeps_rule(
    "a new title, company or apply has a letter or a digit",
    ads_pass and listings_pass,
  )
  proved require kept
}

fn phones_can_be_told(before: State, after: State, edit tx: Tx) {
  can_be_told = after.board.follows(before.board)
  tx.guard_rule("phones can be told of every change", can_be_told)

  // This rests on rows that a change doesn't read, so its proof starts from a valid board.
  if not tx.skips_proof {
    proved require if before.board.is_valid() { can_be_told }
  }
}

// Anyone may sign up, so one account mustn't be able to fill the server.
fn drafts_are_within_quota(before: State, after: State, edit tx: Tx) {
  ads_pass = after.ads.all_new_values(
    before.ads,
    ad => ad.employer,
    employer => after.ads.count_by(it => it.drafts_by_employer, employer) <= 200,
  )

  tx.guard_rule(
    "an employer has at most 200 drafts",
    ads_pass,
    message: "You have 200 drafts waiting. Delete one first.",
  )
}

// An ad's words and their revision, whether they're in its draft or on the board.
data Edition { job: Job, revision: Int }

fn edition_of(ad: Ad?, board: Board) -> Edition? {
  match try ad?.stage {
    :draft(draft) => Edition { job: draft.job, revision: draft.revision }
    :published(number) => {
      listing = try board.listings.get(number)
      Edition { job: listing.job, revision: listing.revision }
    }
  }
}
