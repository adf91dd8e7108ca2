// These tests break each rule in `State.rules` on purpose. The routes never do, so nothing else
// would notice if a rule were weakened or removed.
import ./samples { march, sample_job }

fn passes_rules(
  before: State,
  after: State,
  user_id: Str,
  role: Int,
  now: Moment = Moment.epoch(),
) -> Bool {
  var tx = saved_state.fake_tx(user_id, now, role)
  saved_state.run_rules(before, after, edit tx)
  tx.broken_rule is none
}

// Returns whether the rules let `user_id` make this edit, when Ann has a draft, a live ad and a
// closed one.
fn is_allowed(
  user_id: Str,
  role: Int = employer_role,
  now: Moment = Moment.epoch(),
  make_edit: fn(edit State),
) -> Bool {
  var before = State {}
  add_draft(edit before, "ann", "draft")
  add_published(edit before, "live")
  add_published(edit before, "closed")
  before.board.withdraw(2, :closed)

  var after = copy before
  make_edit(edit after)
  passes_rules(before, after, user_id, role, now)
}

fn add_published(edit state: State, id: Str, revision: Int = 2) {
  number = state.board.publish(sample_job(), revision)
  state.ads.put(id, Ad { employer: "ann", stage: :published(number) })
}

fn add_draft(edit state: State, employer: Str, id: Str) {
  state.ads.put(id, Ad { employer, stage: :draft(Draft { job: sample_job() }) })
}

test "an employer can change only their own drafts" {
  expect is_allowed("ann", state => state.ads.remove("draft"))
  expect not is_allowed("bo", state => state.ads.remove("draft"))
  expect not is_allowed("bo", state => add_draft(edit state, "ann", "forged"))
  expect not is_allowed("bo", state => add_draft(edit state, "bo", "draft"))
  expect not is_allowed("ann", state => state.ads.remove("live"))
}

fn may_set_stage(id: Str, stage: Stage, employer: Str = "ann") -> Bool {
  is_allowed("mo", moderator_role, state => state.ads.put(id, Ad { employer, stage }))
}

test "even a moderator can't reword a draft without a new revision, or give it to someone else" {
  draft = Draft { job: sample_job() }
  expect may_set_stage("draft", :draft(draft.revised(sample_job("Cook"))))
  expect not may_set_stage("draft", :draft(Draft { job: sample_job("Cook"), revision: each(0, 1) }))
  expect not may_set_stage("draft", :draft(draft.revised(draft.job)), employer: "bo")
}

test "an ad is published once, from a draft, and with that draft's words" {
  (id, title) = (each("draft", "undrafted"), each("Driver", "Cook"))
  is_published = is_allowed("mo", moderator_role, state => {
    stage = Stage.published(state.board.publish(sample_job(title), revision: 2))
    state.ads.put(id, Ad { employer: "ann", stage })
  })

  expect is_published == (id == "draft" and title == "Driver")
  expect not may_set_stage("live", :draft(Draft { job: sample_job() }))
  expect not is_allowed("mo", moderator_role, state => state.ads.remove("live"))
}

test "only a live ad is listed again, in place of itself" {
  expect not may_list_again("closed", _ => {})
  expect not may_list_again("live", _ => {})
  expect may_list_again("live", board => board.withdraw(1, :relisted))
}

fn may_list_again(id: Str, prepare: fn(edit Board)) -> Bool {
  is_allowed("mo", moderator_role, state => {
    prepare(edit state.board)
    add_published(edit state, id, revision: 3)
  })
}

test "an ad that's published or moved takes a later revision" {
  revision = each(1, 2, 3)
  expect is_allowed("mo", moderator_role, state => add_published(edit state, "draft", revision))
    == (revision > 1)

  is_moved = is_allowed("mo", moderator_role, state => {
    state.board.withdraw(1, :relisted)
    add_published(edit state, "live", revision)
  })

  expect is_moved == (revision > 2)
}

// No method of the board breaks this rule, so the test swaps in a board with another history.
test "a live ad's new words take a later revision" {
  var before = State {}, after = State {}
  add_published(edit before, "live", revision: 3)
  after.ads = copy before.ads
  revision = each(1, 2, 3)
  _ = after.board.publish(sample_job(), revision)
  _ = after.board.correct(1, sample_job("Cook"))
  expect passes_rules(before, after, "mo", moderator_role) == (revision + 1 > 3)
}

test "only a moderator, a deadline or a filled job changes what phones are sent" {
  role = each(employer_role, moderator_role)
  is_moderator = role == moderator_role
  expect is_allowed("ann", role, state => { _ = state.board.publish(sample_job(), revision: 2) })
    == is_moderator
  expect is_allowed("ann", role, state => state.board.withdraw(1, :closed)) == is_moderator

  closes_at = sample_job().closes_at()
  expect is_allowed("", now: closes_at, state => state.board.withdraw(1, :expired))
  expect not is_allowed("", now: closes_at - 1ms, state => state.board.withdraw(1, :expired))
  expect not is_allowed("", now: closes_at, state => {
    _ = state.board.correct(1, sample_job("Cook"))
  })
}

test "only its employer marks an ad as filled, whatever their role" {
  (user_id, role, number) = (each("ann", "bo", ""), each(employer_role, admin_role), each(1, 2))
  expect is_allowed(user_id, role, state => state.board.mark_filled(number)) == (user_id == "ann")
}

// Ann is a moderator here, so she could make the edit by itself.
fn may_fill_after(make_edit: fn(edit State)) -> Bool {
  expect is_allowed("ann", moderator_role, make_edit)
  is_allowed("ann", moderator_role, state => {
    make_edit(edit state)
    state.board.mark_filled(1)
  })
}

test "marking an ad as filled changes no words and no other ad" {
  expect may_fill_after(_ => {})
  expect not may_fill_after(state => { _ = state.board.correct(1, sample_job("Cook")) })
  expect not may_fill_after(state => state.board.mark_filled(2))
  expect not may_fill_after(state => state.board.flag_as_scam(2))
  expect not may_fill_after(state => state.ads.remove("draft"))
}

test "a new title has a letter or a digit, in a draft, a live ad or one that moves" {
  title = each("Cook", "\u{200b}")
  (job, is_readable) = (sample_job(title), title == "Cook")
  expect may_set_stage(each("draft", "undrafted"), :draft(Draft { job, revision: 2 }))
    == is_readable

  corrected = Job { ..job, place: each(:lagos, :kano) }
  is_corrected = is_allowed("mo", moderator_role, state => {
    stage = Stage.published(state.board.correct(1, corrected))
    state.ads.put("live", Ad { employer: "ann", stage })
  })

  expect is_corrected == is_readable
}

test "an ad that was saved with an invisible title can still be extended and withdrawn" {
  saved = sample_job("\u{200b}")
  var before = State {}
  before.ads.put("old", Ad {
    employer: "ann",
    stage: :published(before.board.publish(saved, revision: 1)),
  })

  var after = copy before
  _ = after.board.correct(1, Job { ..saved, deadline: march(25) })
  after.board.withdraw(1, :closed)
  after.board.flag_as_scam(1)
  expect passes_rules(before, after, "mo", moderator_role)
}

test "phones can be told of every change" {
  expect not is_allowed("mo", moderator_role, state => { state.board = Board() })
}

test "an employer has at most 200 drafts" {
  expect is_allowed("ann", state => for i in 1..200 { add_draft(edit state, "ann", "{i}") })
  expect not is_allowed("ann", state => for i in 1..201 { add_draft(edit state, "ann", "{i}") })
}
