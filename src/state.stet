// The stored data, and the rules that every change to it has to pass.
import server/saved_state { Tx }
import server/store
import ./job { Job }

// An employer's role is 0. An admin is a moderator who can also appoint others.
pub const moderator_role = 1
pub const admin_role = 2

// Each edit adds 1 to `revision`, so that a moderator can say which words they're approving.
pub data Draft { job: Job, revision: Int = 1 }

pub fn Draft.revised(self, job: Job) -> Draft { Draft { job, revision: @revision + 1 } }

pub data Ad { employer: Text, draft: Draft }

pub data AdIndexes { employer: store.Index<Text>, drafts_by_employer: store.Index<Text> }

pub AdIndexes is store.Indexes<Text, Ad> {
  fn add_keys(edit self, _id: Text, ad: Ad) {
    @employer.add(ad.employer)
    @drafts_by_employer.add(ad.employer)
  }
}

pub type State { pub ads: store.Table<Text, Ad, store.InMemory, AdIndexes> = store.Table() }
pub State is store.Tables

pub const database = saved_state.Database<State>.new()

pub State is saved_state.Stored {
  keeps_members = true

  fn rules(before: State, after: State, edit tx: Tx) {
    State { ads } = after  // A new table won't compile until it's listed here.

    only_own_ads = ads.all_old_rows(before.ads, ad => ad.employer == tx.user_id)
      and ads.all_new_values(before.ads, ad => ad.employer, employer => employer == tx.user_id)
    tx.guard_rule("an employer can change only their own ads", only_own_ads)

    // Anyone may sign up, so one account mustn't be able to fill the server.
    within_quota = ads.all_new_values(
      before.ads,
      ad => ad.employer,
      employer => ads.count_by(it => it.drafts_by_employer, employer) <= 200,
    )
    tx.guard_rule(
      "an employer has at most 200 drafts",
      within_quota,
      message: "You have 200 drafts waiting. Delete one first.",
    )
  }
}
