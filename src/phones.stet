// The one route that phones call. It only reads, so asking again after a lost reply is always safe.
import error
import server/http { Anyone, Later, Request, Response }
import server/verbs { Verbs }
import ./interests { Interests, is_wanted }
import ./job { Field, Job, Place }
import ./query_numbers { Affordable, Positive, to_listing_number }
import ./start { Choices, most_to_open }
import ./state { database }
import ./update

pub fn add_routes(edit router: http.Router<Text>) { router.read("GET /updates", send_update) }

// A Bool would also take other spellings, such as `1` and `on`.
type TrueOrFalse = Text where it is "true" | "false", "must be true or false"

type Numbers = List<Positive> where it.size <= most_to_open, "may be sent at most 20 times"

data Visit is http.Query {
  place: List<Place> = [],
  field: List<Field> = [],
  bytes: Affordable,
  brief: TrueOrFalse = "false",
  open: Numbers = [],
}

fn Visit.choices(self) -> Choices {
  Choices { is_brief: @brief == "true", to_open: @open.filter_map(to_listing_number) }
}

// This is read apart from the rest, since a damaged marker may not even be text. Refusing it would
// shut that phone out for good.
data Saved is http.Query { marker: List<Text> = [] }

fn last_marker(saved: Later<Saved>) -> Text? {
  claim if succeeds {
    (any Later<Saved>.read(_) returned sent { result == sent.marker.first() })
      or (Later<Saved>.read failed _ and result is none)
  }

  sent = saved.read() catch _ { return none }
  if sent.marker.size > 1 { fail error.bad_request("Send one marker.") }
  sent.marker.first()
}

fn send_update(_: Anyone, request: Request, visit: Visit, saved: Later<Saved>) -> Response {
  claim if succeeds {
    result.bytes() is some(sent)
      and parsed_int(visit.bytes.spelling) is some(most)
      and sent.size <= most
  }

  // The update is for the marker, interests and choices that the phone sent, at the present time.
  claim before update.body(_, last, wanted, chosen, offer, time) {
    (any last_marker(_) returned sent { last == sent })
      and chosen == visit.choices()
      and parsed_int(visit.bytes.spelling) is some(most)
      and offer == min(most, 65_536)
      and Clock.now returned time
      and every job: Job {
        wanted.covers(job) == is_wanted(job, visit.place, visit.field)
      }
  }

  claim if succeeds {
    any update.body(_, _, _, _, _, _) returned made { result.bytes() == made.bytes }
  }

  interests = Interests.of(visit.place, visit.field)
  choices = visit.choices()
  marker = last_marker(saved)
  now = Clock.now()
  body = database.read(
    request,
    state => update.body(state.board, marker, interests, choices, visit.bytes.allowance, now),
  )

  // A carrier's cache would answer the same marker with an old update, and hide a withdrawal.
  http.json(200, body).header("cache-control", "no-store")
}
