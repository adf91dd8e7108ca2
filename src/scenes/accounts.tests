// Sessions, and appointing, listing and dismissing moderators.
import server/scenarios { anonymous, kill, start }
import ./helpers { draft, log_in, new_moderator, publish_draft, restart_as, sign_up, with_server }

test "logging out ends just that session, even across a crash" with scenarios {
  with_server(() => {
    (ended, kept) = (sign_up("ann"), log_in("ann"))
    expect ended.post("/logout", "").status() == 204

    kill()
    start([])
    expect ended.get("/ads").status() == 401 and kept.get("/ads").status() == 200
  })
}

test "the health check needs no account" with scenarios {
  with_server(() => {
    health = anonymous().get("/healthz")
    expect health.status() == 200 and health.body == "ok"
  })
}

test "only an admin appoints and dismisses moderators" with scenarios {
  with_server(() => {
    (boss, mo, ann) = (log_in("boss"), new_moderator("mo"), sign_up("ann"))
    expect ann.put("/moderators/ann", "").status() == 403
    expect mo.put("/moderators/ann", "").status() == 403
    expect mo.delete("/moderators/boss").status() == 403
    expect boss.put("/moderators/nobody", "").status() == 404
    expect boss.delete("/moderators/boss").status() == 403
    expect boss.delete("/moderators/mo").status() == 204
  })
}

test "only the admin lists the other moderators, in order of name" with scenarios {
  with_server(() => {
    boss = log_in("boss")
    expect boss.get("/moderators").body == `{"moderators":[]}`

    (mo, _, _) = (new_moderator("mo"), new_moderator("zed"), new_moderator("bo"))
    for other in [mo, sign_up("ann")] { expect other.get("/moderators").status() == 403 }
    expect anonymous().get("/moderators").status() == 401
    expect boss.get("/moderators").body == `{"moderators":["bo","mo","zed"]}`

    expect boss.delete("/moderators/bo").status() == 204
    expect restart_as("chief", "chief password")
    expect log_in("chief").get("/moderators").body == `{"moderators":["mo","zed"]}`
  })
}

test "moderators' names are sorted by their bytes" with scenarios {
  with_server(() => {
    _ = (new_moderator("amy"), new_moderator("Zed"))
    expect log_in("boss").get("/moderators").body == `{"moderators":["Zed","amy"]}`
  })
}

test "a dismissed moderator can't moderate" with scenarios {
  with_server(() => {
    mo = new_moderator("mo")
    expect log_in("boss").delete("/moderators/mo").status() == 204
    expect publish_draft(mo, draft(mo)).status() == 403
  })
}
