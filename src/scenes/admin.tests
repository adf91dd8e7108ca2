// How a start's settings make or replace the admin.
import server/members
import server/rules
import server/saved_state
import server/scenarios { TestClient, as_user, kill, start }
import ../main
import ../state { admin_role, database, employer_role }
import ./helpers { log_in, new_moderator, restart_as, sign_up, try_login, with_server }

test "a new ADMIN_PASSWORD ends the old one and its sessions, and nobody else's" with scenarios {
  with_server(() => {
    (thief, mo, ann) = (log_in("boss"), new_moderator("mo"), sign_up("ann"))
    kill()
    start(["ADMIN_PASSWORD=another password"])
    expect try_login("boss", "boss password").status() == 401
    expect thief.get("/moderation/ads").status() == 401

    boss = as_user("boss").with_login(try_login("boss", "another password"))
    expect boss.get("/moderators").body == `{"moderators":["mo"]}`
    for (name, password) in [("boss", "another password"), ("", ""), ("BOSS", "another password")] {
      start(["ADMIN_NAME={name}", "ADMIN_PASSWORD={password}"])
      for user in [boss, mo, ann] { expect user.get("/ads").status() == 200 }
    }
  })
}

test "a new ADMIN_NAME makes the old admin an employer" with scenarios {
  with_server(() => {
    (thief, _) = (log_in("boss"), new_moderator("mo"))
    start(["ADMIN_NAME=chief", "ADMIN_PASSWORD=chief password"])
    expect log_in("chief").delete("/moderators/mo").status() == 204
    expect thief.get("/ads").status() == 401

    boss = log_in("boss")
    expect boss.get("/moderation/ads").status() == 403
    expect boss.put("/moderators/mo", "").status() == 403
  })
}

table NameSetting | value: Str {
  boss            | "boss"
  chief           | "chief"
  mo              | "mo"
  unset           | ""
}

table PasswordSetting | value: Str {
  first               | "boss password"
  second              | "another password"
  short               | "short"
  unset               | ""
}

// After each start, a thief tries every password, and a token from each earlier admin.
test "after any starts, only the last name and password that were accepted are the admin's" (
  starts: [(NameSetting, PasswordSetting); 6],
) with scenarios {
  with_server(() => {
    mo = new_moderator("mo")
    var current = (NameSetting.boss, PasswordSetting.first), session = log_in("boss")
    var ended = List<TestClient>(), employers = List<(NameSetting, PasswordSetting)>()
    for (name, password) in starts {
      is_accepted = name is :boss | :chief
        and password is :first | :second
        and employers.all(employer => employer.0 != name)
      expect restart_as(name.value, password.value)
        == (is_accepted or (name, password) is (:unset, :unset))
      if not is_accepted { expect restart_as("", "") }
      if is_accepted and current != (name, password) {
        if current.0 != name { employers.push(current) }
        ended.push(session)
        current = (name, password)
        session = as_user(name.value).with_login(try_login(name.value, password.value))
      }

      expect mo.get("/moderation/ads").status() == 200
      expect session.put("/moderators/mo", "").status() == 204
      for stolen in ended { expect stolen.put("/moderators/mo", "").status() == 401 }
      for user in [NameSetting.boss, :chief, :mo] {
        for guess in [PasswordSetting.first, :second] {
          login = try_login(user.value, guess.value)
          if current == (user, guess) {
            expect login.int_at("role") == admin_role
          } else if employers.has((user, guess)) {
            expect login.int_at("role") == employer_role
          } else {
            expect login.status() == 401
          }
        }
      }
    }
  })
}

test "a start that's refused says why, and changes no account" with scenarios {
  with_server(() => {
    start(["ADMIN_NAME=chief", "ADMIN_PASSWORD=chief password"])
    (chief, ann) = (log_in("chief"), sign_up("ann"))
    for (name, password, reason) in [
      ("ann", "chief password", "ADMIN_NAME: it belongs to someone who isn't an admin"),
      ("ANN", "ann password", "ADMIN_NAME: it belongs to someone who isn't an admin"),
      ("boss", "boss password", "ADMIN_NAME: it belongs to someone who isn't an admin"),
      ("a/b", "chief password", "ADMIN_NAME"),
      ("chief", "short", "ADMIN_PASSWORD: it has to be 8 to"),
      ("fresh", "password", "ADMIN_PASSWORD: it's one of the most common"),
      ("chief", "          ", "ADMIN_PASSWORD"),
      ("fresh", "a long\npassword", "ADMIN_PASSWORD"),
      ("fresh", "$argon2id$v=19$m=19456,t=2,p=1$c29tZXNhbHQ$c29tZWhhc2g", "ADMIN_PASSWORD"),
      ("chief", "", "ADMIN_PASSWORD: set it too"),
      ("", "another password", "ADMIN_NAME: set it too"),
    ] {
      since = scenarios.checkpoint()
      expect not restart_as(name, password) and since.was_logged(reason)
    }

    expect restart_as("", "")
    expect chief.get("/moderation/ads").status() == 200 and ann.get("/ads").status() == 200
    expect try_login("chief", "chief password").int_at("role") == admin_role
    expect try_login("ann", "ann password").int_at("role") == employer_role
    expect sign_up("fresh").get("/moderation/ads").status() == 403
  })
}

test "the admin's name may be an email address" with scenarios {
  with_server(() => {
    expect restart_as("Chief@Example.com", "chief password")
    login = try_login("chief@example.com", "chief password")
    expect login.json_at("unconfirmed") == "false"
    expect restart_as("Chief@Example.com", "chief password")
    expect as_user("chief").with_login(login).get("/moderators").status() == 200
  })
}

// What a start did to the data in earlier builds, once a page of employers had signed up.
fn add_another_admin() {
  with saved_state.Store = database.open() {
    database.change(
      rules.no_caller(),
      (_, tx) => for _ in 0..1000 {
        name = tx.new_id()
        _ = members.add_account(edit tx, name, members.no_password(), database)
      },
    )

    members.add_admin_from_env("ADMIN_NAME", "ADMIN_PASSWORD", database, role: admin_role)
  }
}

fn either_build() -> u8 {
  if Env.get("OLD") != "1" { return main.main() }
  add_another_admin() catch _ { return 1 }
  0
}

test "on older data with two admins, a start leaves only the one that it names" with scenarios {
  scenarios.run(either_build, autostart: false, () => {
    for name in ["boss", "chief"] {
      start(["OLD=1", "ADMIN_NAME={name}", "ADMIN_PASSWORD={name} password"])
    }

    start(["OLD=", "ADMIN_NAME=", "ADMIN_PASSWORD="])
    boss = log_in("boss")
    expect boss.get("/moderation/ads").status() == 200

    password = each("chief password", "another password")
    start(["ADMIN_NAME=chief", "ADMIN_PASSWORD={password}"])
    expect boss.get("/ads").status() == 401
    expect try_login("boss", "boss password").int_at("role") == employer_role
    expect try_login("chief", password).int_at("role") == admin_role
  })
}

test "whatever fails while the admin is replaced, there's just one" with scenarios {
  with_server(() => {
    boss = log_in("boss")
    simulate(() => start(["ADMIN_NAME=chief", "ADMIN_PASSWORD=chief password"]))
    has_started = scenarios.program_is_running()
    expect restart_as("", "")
    statuses = (boss.get("/moderation/ads").status(), try_login("chief", "chief password").status())
    expect statuses == (401, 200) or (statuses == (200, 401) and not has_started)
  })
}
