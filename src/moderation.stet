// The routes with which moderators decide what phones are sent, and who may draft.
import error
import json { Json }
import server/http { Patch, Request, Response, Staff }
import server/members
import server/saved_state { Tx }
import server/verbs { Verbs }
import ./board { Board }
import ./job { Job }
import ./job_form { JobForm, apply_patch }
import ./listing { ListingNumber }
import ./state { Ad, Draft, State, database, moderator_role }
import ./views { AdPage, AdView, Paging, view }

pub fn add_routes(edit router: http.Router<Text>) {
  // These show every employer's drafts.
  claim before http.Router.adds(_, route, _) { route.entry is :staff }

  router.read("GET /moderation/ads", list)
  router.read("GET /moderation/ads/:id", show)
  router.read("GET /moderation/listings/:number", show_listing)
  router.write("POST /moderation/ads/:id/publish", publish)
  router.write("DELETE /moderation/ads/:id", reject)
  router.write("PATCH /moderation/ads/:id", correct)
  router.write("POST /moderation/ads/:id/withdraw", withdraw)
  router.write("PUT /moderation/bans/:employer", ban)
  router.write("DELETE /moderation/bans/:employer", lift_ban)
}

type WantedStage = draft | published
data Wanted is http.Query { stage: WantedStage = :draft }

// The oldest come first, since they've waited longest.
fn list(_: Staff<Text>, request: Request, wanted: Wanted, paging: Paging) -> AdPage {
  database.read(request, state => {
    ads = state.ads.all_with_key(it => it.stage, wanted.stage.name)
    page = ads.page(paging.from, paging.limit, (id, ad) => view(state, id, ad))
    AdPage { ads: page.items, next: page.next }
  })
}

fn show(_: Staff<Text>, request: Request, id: Str) -> AdView {
  database.read(request, state => view(state, id, error.found(state.ads.get(id))))
}

// A job seeker who reports a scam knows it only by its number, which may be from before it moved.
fn show_listing(_: Staff<Text>, request: Request, number: ListingNumber) -> AdView {
  database.read(request, state => {
    (id, ad) = error.found(state.ads.find(it => it.number, state.board.latest_number(number)))
    view(state, id, ad)
  })
}

// `Staff` is whatever role main has set. Testing it here means that the rules don't rest on that.
fn check_moderator(tx: Tx) {
  if tx.role < moderator_role { fail error.forbidden() }
}

fn ad_to_moderate(state: State, tx: Tx, id: Str) -> Ad {
  check_moderator(tx)
  error.found(state.ads.get(id))
}

// A moderator acts on an ad's words only as they last read them, since its employer or another
// moderator may have changed them.
fn check_revision(present: Int, named: Int?) {
  if named is none {
    fail error.bad_request("Say which revision you read.", code: "revision_needed")
  }

  if named != present {
    fail error.conflict("The ad has changed. Read it again.", code: "revised")
  }
}

data Approval is Json { revision: Int }

fn publish(caller: Staff<Text>, request: Request, id: Str, approval: Approval) -> Response {
  // What's published is this draft, at the revision that the moderator read.
  claim before Board.publish(_, job, _, _) {
    any ad_to_moderate(state, _, _) returned _ {
      state.ads.row(id)?.stage == :draft(Draft { job, revision: approval.revision })
    }
  }

  database.write(request, caller, (state, tx) => {
    var ad = ad_to_moderate(state, tx, id)
    draft = ad.draft()
    check_revision(draft.revision, approval.revision)
    check_open(draft.job, tx.now)
    ad.stage = :published(state.board.publish(draft.job, draft.revision + 1))
    state.ads.put(id, ad)
    http.json_of(200, view(state, id, ad))
  })
}

fn check_open(job: Job, now: Moment) {
  if now >= job.closes_at() {
    fail error.conflict("Its deadline has passed.", code: "deadline_passed")
  }
}

fn reject(caller: Staff<Text>, request: Request, id: Str) -> Response {
  database.write(request, caller, (state, tx) => {
    _ = ad_to_moderate(state, tx, id).draft()
    state.ads.remove(id)
    http.empty(204)
  })
}

// A correction names the revision that it's for.
data Basis is http.Query { revision: Int? }

fn correct(
  caller: Staff<Text>,
  request: Request,
  id: Str,
  basis: Basis,
  patch: Patch<JobForm>,
) -> Response {
  // Words change only in these two helpers, which get this request's ad, revision and patch.
  claim never uses Draft.revised except [correct_draft]
  claim never uses Board.correct except [correct_listing]
  claim before correct_draft(draft, named, changes) {
    identical((named, changes), (basis, patch))
      and any ad_to_moderate(state, _, _) returned _ { state.ads.row(id)?.stage == :draft(draft) }
  }

  claim before correct_listing(_, number, named, changes, _) {
    identical((named, changes), (basis, patch)) and any ad_to_moderate(state, _, _) returned _ {
      state.ads.row(id)?.stage == :published(number)
    }
  }

  database.write(request, caller, (state, tx) => {
    var ad = ad_to_moderate(state, tx, id)
    ad.stage = match ad.stage {
      :draft(draft) => :draft(correct_draft(draft, basis, patch))
      :published(number) =>
        :published(correct_listing(edit state.board, number, basis, patch, tx.now))
    }

    state.ads.put(id, ad)
    http.json_of(200, view(state, id, ad))
  })
}

// A draft may be given a deadline that has passed, since publishing refuses that.
fn correct_draft(draft: Draft, basis: Basis, patch: Patch<JobForm>) -> Draft {
  // Its new words are the ones that the moderator read, with their own changes.
  claim before Draft.revised(earlier, job) {
    earlier == draft
      and basis.revision == earlier.revision
      and apply_patch(patch, earlier.job) returned job
  }

  check_revision(draft.revision, basis.revision)
  draft.revised(apply_patch(patch, draft.job))
}

// Returns the ad's number, which is a new one if it has moved.
fn correct_listing(
  edit board: Board,
  number: ListingNumber,
  basis: Basis,
  patch: Patch<JobForm>,
  now: Moment,
) -> ListingNumber {
  // Its new words are the ones that the moderator read, with their own changes.
  claim before Board.correct(current, corrected, job) {
    corrected == number
      and current.listings.row(number) is some(earlier)
      and basis.revision == earlier.revision
      and apply_patch(patch, earlier.job) returned job
  }

  listing = board.listing(number)
  if listing.status is not :live {
    fail error.conflict("It's been withdrawn.", code: "withdrawn")
  }

  check_revision(listing.revision, basis.revision)
  job = apply_patch(patch, listing.job)
  check_open(job, now)
  board.correct(number, job)
}

type Reason = scam | closed
data Withdrawal is Json { reason: Reason }

// Withdrawing an ad again does nothing, unless it has now turned out to be a scam.
fn withdraw(caller: Staff<Text>, request: Request, id: Str, withdrawal: Withdrawal) -> Response {
  database.write(request, caller, (state, tx) => {
    tx.allow_when_full()
    ad = ad_to_moderate(state, tx, id)
    number = ad.number()
    match withdrawal.reason {
      :scam => state.board.flag_as_scam(number)
      :closed => if state.board.listing(number).status is :live {
        state.board.withdraw(number, :closed)
      }
    }

    http.json_of(200, view(state, id, ad))
  })
}

// server/members refuses a disabled member's logins, and any write of theirs that's under way.
fn ban(caller: Staff<Text>, request: Request, employer: Str) -> Response {
  claim before members.disable(_, id, _, _) {
    id == employer and delete_drafts(_, employer) returned _
  }

  database.write(request, caller, (state, tx) => {
    check_moderator(tx)
    if error.found(tx.members.get(employer)).role >= moderator_role {
      fail error.forbidden("A moderator can't be banned.", code: "is_moderator")
    }

    tx.allow_when_full()
    delete_drafts(edit state, employer)
    members.disable(edit tx, employer, members.as_staff(caller), database)
    http.empty(204)
  })
}

fn delete_drafts(edit state: State, employer: Str) {
  // None of theirs is left, and no other ad changes.
  claim every id: Text {
    was = (old state).ads.row(id)
    is_theirs = was is some(ad) and ad.employer == employer and ad.stage is :draft(_)
    if is_theirs { state.ads.row(id) is none } else { state.ads.row(id) == was }
  }

  drafts = state.ads.all_with_key(it => it.drafts_by_employer, employer).keys()
  for done, draft in drafts {
    invariant every id: Text {
      state.ads.row(id) == if drafts[..done].has(id) { none } else { (old state).ads.row(id) }
    }

    state.ads.remove(draft)
  }
}

fn lift_ban(caller: Staff<Text>, request: Request, employer: Str) -> Response {
  database.write(request, caller, (_, tx) => {
    check_moderator(tx)

    // `as_staff` wouldn't cover someone whom the admin has appointed since their ban.
    if error.found(tx.members.get(employer)).disabled {
      members.enable(edit tx, employer, members.allowed_by_app(), database)
    }

    http.empty(204)
  })
}
