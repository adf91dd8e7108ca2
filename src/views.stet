// How employers and moderators are shown ads.
import json { Json }
import server/http
import ./job { Job }
import ./state { Ad }

pub data AdView is Json { id: Text, employer: Text, revision: Int, job: Job }

pub fn view(id: Str, ad: Ad) -> AdView {
  AdView { id, employer: ad.employer, revision: ad.draft.revision, job: ad.draft.job }
}

pub type PageSize = Int where 1 <= it <= 200
pub data Paging is http.Query { from: Text = "", limit: PageSize = 50 }

pub data AdPage { ads: List<AdView>, next: Text? }
pub AdPage is Json { writes_null = true }
