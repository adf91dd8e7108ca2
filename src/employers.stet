// The routes with which employers draft ads, and say that a job is filled.
import error
import server/http { Created, Patch, Reply, Request, Response, SignedIn }
import server/verbs { Verbs }
import ./board { Board }
import ./job_form { JobForm, apply_patch }
import ./state { Ad, Draft, State, database }
import ./views { AdPage, AdView, Paging, view }

pub fn add_routes(edit router: http.Router<Text>) {
  router.write("POST /ads", draft)
  router.read("GET /ads", list)
  router.read("GET /ads/:id", show)
  router.write("PATCH /ads/:id", revise)
  router.write("DELETE /ads/:id", delete)
  router.write("POST /ads/:id/filled", mark_filled)
}

// Another employer's ad gets 404, as if it didn't exist.
fn own_ad(state: State, employer: Str, id: Str) -> Ad {
  claim succeeds == (state.ads.row(id)?.employer == employer)
  claim if succeeds { state.ads.row(id) == result }

  ad = error.found(state.ads.get(id))
  if ad.employer != employer { fail error.not_found() }
  ad
}

fn draft(caller: SignedIn<Text>, request: Request, form: JobForm) -> Response {
  job = form.job()
  job.check_readable(earlier: none)
  database.write(request, caller, (state, tx) => {
    (id, ad) = (tx.new_id(), Ad { employer: tx.user_id, stage: :draft(Draft { job }) })
    state.ads.insert(id, ad)
    Created(view(state, id, ad)).respond()
  })
}

// The newest come first.
fn own_ads(state: State, employer: Str, paging: Paging) -> AdPage {
  // This holds for any cursor, even one from another employer's list.
  claim every shown in result.ads {
    state.ads.row(shown.id) is some(ad) and ad.employer == employer and shown.is_of(ad, state)
  }

  ads = state.ads.all_with_key(it => it.employer, employer).reversed()
  page = ads.page(paging.from, paging.limit, (id, ad) => (id, ad))
  AdPage { ads: page.items.map(((id, ad)) => view(state, id, ad)), next: page.next }
}

fn list(caller: SignedIn<Text>, request: Request, paging: Paging) -> AdPage {
  claim if succeeds {
    every shown in result.ads { shown.employer == caller.id }
  }

  database.read(request, state => own_ads(state, caller.id, paging))
}

fn show(caller: SignedIn<Text>, request: Request, id: Str) -> AdView {
  claim if succeeds { result.id == id and result.employer == caller.id }

  database.read(request, state => view(state, id, own_ad(state, caller.id, id)))
}

fn revise(caller: SignedIn<Text>, request: Request, id: Str, patch: Patch<JobForm>) -> Response {
  database.write(request, caller, (state, tx) => {
    var ad = own_ad(state, tx.user_id, id)
    current = ad.draft()
    ad.stage = :draft(current.revised(apply_patch(patch, current.job)))
    state.ads.put(id, ad)
    http.json_of(200, view(state, id, ad))
  })
}

fn delete(caller: SignedIn<Text>, request: Request, id: Str) -> Response {
  database.write(request, caller, (state, tx) => {
    _ = own_ad(state, tx.user_id, id).draft()
    state.ads.remove(id)
    http.empty(204)
  })
}

fn mark_filled(caller: SignedIn<Text>, request: Request, id: Str) -> Response {
  // It's this ad that's marked, and not another of theirs.
  claim before Board.mark_filled(_, number) {
    any own_ad(state, _, _) returned _ { state.ads.row(id)?.stage == :published(number) }
  }

  database.write(request, caller, (state, tx) => {
    ad = own_ad(state, tx.user_id, id)
    number = ad.number()
    match state.board.listing(number).status {
      :live => tx.allow_when_full()  // The reserve is only for taking an ad off phones.
      :withdrawn(_, _) => {}
      :scam(_, _) => fail error.conflict("It's been withdrawn as a scam.", code: "scam")
    }

    state.board.mark_filled(number)
    http.json_of(200, view(state, id, ad))
  })
}
