// How employers and moderators are shown ads.
import json { Json }
import server/http
import ./job { Job }
import ./listing { ListingNumber, Status }
import ./state { Ad, State }

// Any ad but a draft has the `number` that phones know it by.
pub data AdView is Json {
  id: Text,
  employer: Text,
  status: Text,
  revision: Int,
  number: ListingNumber? = none,
  job: Job,
}

pub spec fn AdView.is_of(self, ad: Ad, state: State) -> Bool {
  @employer == ad.employer and match ad.stage {
    :draft(draft) => @job == draft.job and @revision == draft.revision
    :published(number) => state.board.listings.row(number) is some(listing)
      and @job == listing.job
      and @revision == listing.revision
      and @number == number
  }
}

pub fn view(state: State, id: Str, ad: Ad) -> AdView {
  claim result.id == id and result.is_of(ad, state)

  match ad.stage {
    :draft(draft) => {
      AdView {
        id,
        employer: ad.employer,
        status: "draft",
        revision: draft.revision,
        job: draft.job,
      }
    }
    :published(number) => {
      listing = state.board.listing(number)
      AdView {
        id,
        employer: ad.employer,
        status: name_of(listing.status),
        revision: listing.revision,
        number,
        job: listing.job,
      }
    }
  }
}

fn name_of(status: Status) -> Text {
  match status {
    :live => "live"
    :withdrawn(_, ending) => ending.name
    :scam(_, _) => "scam"
  }
}

pub type PageSize = Int where 1 <= it <= 200
pub data Paging is http.Query { from: Text = "", limit: PageSize = 50 }

pub data AdPage { ads: List<AdView>, next: Text? }
pub AdPage is Json { writes_null = true }
