// The stored data, and the rules that every change to it has to pass.
import error
import server/saved_state { Tx }
import server/store
import ./board { Board }
import ./job { Job }
import ./listing { Listing, Version }

// An employer's role is 0. An admin is a moderator who can also appoint others.
pub const moderator_role = 1
pub const admin_role = 2

// Each edit adds 1 to `revision`, so that a moderator can say which words they're approving.
pub data Draft { job: Job, revision: Int = 1 }

pub fn Draft.revised(self, job: Job) -> Draft { Draft { job, revision: @revision + 1 } }

// Once an ad is published, its words are kept only on the board, under its listing's number.
pub type Stage = draft(Draft) | published(Version)

pub data Ad { employer: Text, stage: Stage }

pub data AdIndexes {
  employer: store.Index<Text>,
  drafts_by_employer: store.Index<Text>,
  stage: store.Index<Text>,
  number: store.Index<Version>,
}

pub AdIndexes is store.Indexes<Text, Ad> {
  fn add_keys(edit self, _id: Text, ad: Ad) {
    @employer.add(ad.employer)
    match ad.stage {
      :draft(_) => {
        @stage.add("draft")
        @drafts_by_employer.add(ad.employer)
      }
      :published(number) => {
        @stage.add("published")
        @number.add_unique(number)
      }
    }
  }
}

// Fails with 409 if it has been published.
pub fn Ad.draft(self) -> Draft {
  :draft(draft) = @stage else fail error.conflict("It's no longer a draft.", code: "not_a_draft")
  draft
}

// Fails with 409 if it's still a draft.
pub fn Ad.number(self) -> Version {
  :published(number) = @stage else fail error.conflict("It's still a draft.", code: "not_published")
  number
}

// Whom the settings last named. server/members keeps its own hashes private, so this one tells a
// later start whether the password has changed.
pub data Admin { id: Text, password_hash: Text }

pub type State {
  pub ads: store.Table<Text, Ad, store.InMemory, AdIndexes> = store.Table(),
  pub board: Board = Board(),
  pub admin: Admin? = none,
}

pub State is store.Tables

pub proof fn a_new_board_is_valid() { claim State {}.board.is_valid() }

pub const database = saved_state.Database<State>.new()

pub State is saved_state.Stored {
  keeps_members = true

  fn rules(before: State, after: State, edit tx: Tx) {
    State { ads, board, admin: _ } = after  // A new table won't compile until it's listed here.
    is_moderator = tx.role >= moderator_role

    only_own_drafts = ads.all_changes(before.ads, (_, was, now) => {
      is_absent_or_draft_of(tx.user_id, was) and is_absent_or_draft_of(tx.user_id, now)
    })

    kept_own_drafts =
      tx.keeps_rule("an employer can change only their own drafts", is_moderator or only_own_drafts)
    proved require kept_own_drafts

    in_order = ads.all_changes(before.ads, (_, was, now) => is_next_stage(was, now, board))
    kept_in_order = tx.keeps_rule("a revision stands for the words that are published", in_order)
    proved require kept_in_order

    never_reused = ads.all_changes(before.ads, (_, was, now) => {
      if was?.stage == now?.stage { return true }
      earlier = revision_of(was, before.board) else return true
      later = revision_of(now, board) else return true
      later > earlier
    })
      and board.listings.all_changes(before.board.listings, (_, was, now) => {
        (some(earlier), some(later)) = (was, now) else return true
        later.revision > earlier.revision
          or (later.revision == earlier.revision and later.job == earlier.job)
      })

    kept_never_reused = tx.keeps_rule(
      "an ad that's published, corrected or moved takes a later revision",
      never_reused,
    )
    proved require kept_never_reused

    // A withdrawn listing can't become live, but nor may its ad move on to a fresh one.
    only_live_move = ads.all_changes(before.ads, (_, was, now) => match (was?.stage, now?.stage) {
      (some(:published(first)), some(:published(second))) if first != second =>
        is_live(before.board, first) and not is_live(board, first)
      else => true
    })

    kept_live_move =
      tx.keeps_rule("only a live ad is listed again, in place of itself", only_live_move)
    proved require kept_live_move

    only_expired_or_filled = board.listings.all_changes(before.board.listings, (_, was, now) => {
      was is some(earlier)
        and now is some(later)
        and (is_expiry(earlier, later, tx.now) or later.is_filled())
    })

    kept_moderated = tx.keeps_rule(
      "only a moderator, a deadline or a filled job changes what phones are sent",
      is_moderator or only_expired_or_filled,
    )
    proved require kept_moderated

    // This binds moderators too.
    only_own_filled = board.listings.all_changes(before.board.listings, (number, was, now) => {
      if now?.is_filled() != true { return true }
      before.ads.find(it => it.number, number) is some((_, ad))
        and ad.employer == tx.user_id
        and now?.job == was?.job
        and ads.all_changes(before.ads, (_, _, _) => false)
        and board.listings.all_changes(before.board.listings, (changed, _, _) => changed == number)
    })

    kept_own_filled = tx.keeps_rule(
      "only its employer marks an ad as filled, which changes no words and no other ad",
      only_own_filled,
    )
    proved require kept_own_filled

    all_readable = ads.all_changes(before.ads, (_, was, now) => {
      job_of(now, board)?.unreadable_field(job_of(was, before.board)) is none
    })
      and board.listings.all_changes(before.board.listings, (_, was, now) => {
        was is none or now?.job.unreadable_field(was?.job) is none
      })

    kept_readable =
      tx.keeps_rule("a new title, company or apply has a letter or a digit", all_readable)
    proved require kept_readable

    can_be_told = board.follows(before.board)
    tx.guard_rule("phones can be told of every change", can_be_told)

    // Anyone may sign up, so one account mustn't be able to fill the server.
    within_quota = ads.all_new_values(
      before.ads,
      ad => ad.employer,
      employer => ads.count_by(it => it.drafts_by_employer, employer) <= 200,
    )
    tx.guard_rule(
      "an employer has at most 200 drafts",
      within_quota,
      message: "You have 200 drafts waiting. Delete one first.",
    )

    // These rest on rows that a change doesn't read, so they start from a valid board.
    if not tx.skips_proof {
      proved require if before.board.is_valid() { can_be_told }
      proved require board.continues(before.board)
    }
  }
}

fn is_absent_or_draft_of(employer: Str, row: Ad?) -> Bool {
  ad = row else return true
  ad.employer == employer and ad.stage is :draft(_)
}

// A draft's every edit takes a later revision, and it's published as it stands. An ad keeps its
// employer, and never goes back to being a draft, which could be published a second time.
fn is_next_stage(was: Ad?, now: Ad?, board: Board) -> Bool {
  if was is some(earlier) and now is some(later) and earlier.employer != later.employer {
    return false
  }

  match (was?.stage, now?.stage) {
    (some(:draft(first)), some(:draft(second))) => second.revision > first.revision
    (some(:draft(draft)), some(:published(number))) => board.listings.get(number)?.job == draft.job
    (from, to) => (from is some(:published(_))) == (to is some(:published(_)))
  }
}

fn job_of(ad: Ad?, board: Board) -> Job? {
  match try ad?.stage {
    :draft(draft) => draft.job
    :published(number) => board.listings.get(number)?.job
  }
}

fn revision_of(ad: Ad?, board: Board) -> Int? {
  match try ad?.stage {
    :draft(draft) => draft.revision
    :published(number) => board.listings.get(number)?.revision
  }
}

fn is_live(board: Board, number: Version) -> Bool {
  board.listings.get(number)?.status is some(:live)
}

fn is_expiry(was: Listing, now: Listing, time: Moment) -> Bool {
  now.status is :withdrawn(_, :expired) and now.job == was.job and time >= was.job.closes_at()
}
