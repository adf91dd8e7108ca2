// The one route that phones call. It only reads, so asking again after a lost reply is always safe.
import server/http { Anyone, Request, Response }
import server/verbs { Verbs }
import ./interests { Interests, is_wanted }
import ./job { Field, Job, Place }
import ./state { database }
import ./update { least_allowance, most_allowance }

pub fn add_routes(edit router: http.Router<Text>) { router.read("GET /updates", send_update) }

type Affordable = Int where it >= least_allowance

data Visit is http.Query {
  marker: Text?,
  place: List<Place> = [],
  field: List<Field> = [],
  bytes: Affordable,
}

fn send_update(_: Anyone, request: Request, visit: Visit) -> Response {
  claim if succeeds { result.bytes() is some(sent) and sent.size <= visit.bytes }

  // The update is for the marker and the interests that the phone sent, at the present time.
  claim before update.body(_, last, wanted, offer, time) {
    last == visit.marker
      and offer == min(visit.bytes, 65_536)
      and Clock.now returned time
      and every job: Job {
        wanted.covers(job) == is_wanted(job, visit.place, visit.field)
      }
  }

  claim if succeeds {
    any update.body(_, _, _, _, _) returned made { result.bytes() == made.bytes }
  }

  // A phone that can afford more than one update holds gets the rest by asking again.
  allowance = min(visit.bytes, most_allowance)
  interests = Interests.of(visit.place, visit.field)
  now = Clock.now()
  body = database.read(
    request,
    state => update.body(state.board, visit.marker, interests, allowance, now),
  )

  // A carrier's cache would answer the same marker with an old update, and hide a withdrawal.
  http.json(200, body).header("cache-control", "no-store")
}
