// These tests break each rule in `State.rules` on purpose. The routes never do, so nothing else
// would notice if a rule were weakened or removed.
import ./samples { sample_job }

// Returns whether the rules let `user_id` make this edit, when Ann has one draft.
fn is_allowed(user_id: Str, make_edit: fn(edit State)) -> Bool {
  var before = State {}
  add_draft(edit before, "ann", "draft")
  var after = copy before, tx = saved_state.fake_tx(user_id, Moment.epoch())
  make_edit(edit after)
  saved_state.run_rules(before, after, edit tx)
  tx.broken_rule is none
}

fn add_draft(edit state: State, employer: Str, id: Str) {
  state.ads.put(id, Ad { employer, draft: Draft { job: sample_job() } })
}

test "an employer can change only their own ads" {
  expect is_allowed("ann", state => state.ads.remove("draft"))
  expect not is_allowed("bo", state => state.ads.remove("draft"))
  expect not is_allowed("bo", state => add_draft(edit state, "ann", "forged"))
  expect not is_allowed("bo", state => add_draft(edit state, "bo", "draft"))
}

test "an employer has at most 200 drafts" {
  expect is_allowed("ann", state => for i in 1..200 { add_draft(edit state, "ann", "{i}") })
  expect not is_allowed("ann", state => for i in 1..201 { add_draft(edit state, "ann", "{i}") })
}
