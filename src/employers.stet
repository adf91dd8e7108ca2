// The routes with which employers draft ads.
import json { Json }
import server/http { Created, Reply, Request, Response, SignedIn }
import server/verbs { Verbs }
import ./job { Job }
import ./state { Ad, database }

pub fn add_routes(edit router: http.Router<Text>) { router.write("POST /ads", draft) }

data AdView is Json { id: Text, job: Job }

fn draft(caller: SignedIn<Text>, request: Request, job: Job) -> Response {
  database.write(request, caller, (state, tx) => {
    id = tx.new_id()
    state.ads.insert(id, Ad { employer: tx.user_id, job })
    Created(AdView { id, job }).respond()
  })
}
