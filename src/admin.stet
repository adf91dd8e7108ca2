// Makes whoever the settings name the only admin, as the server starts.
import error
import settings
import system
import server/account
import server/members
import server/rules
import server/saved_state { Tx }
import ./accounts { members_with_role }
import ./state { Admin, admin_role, database }

pub type Named { name: system.Setting, password: settings.Secret }

// One setting without the other is refused, or the operator would think that it had taken effect.
pub fn from_settings() -> Named? {
  match (settings.text("ADMIN_NAME"), settings.secret("ADMIN_PASSWORD")) {
    (none, none) => none
    (some(name), some(password)) => Named { name, password }
    (some(_), none) => fail settings.invalid("ADMIN_PASSWORD", "set it too, or unset ADMIN_NAME")
    (none, some(_)) => fail settings.invalid("ADMIN_NAME", "set it too, or unset ADMIN_PASSWORD")
  }
}

// This is one change, so a start that fails leaves every account as it was. Call it before serving,
// since it reads the accounts outside that change.
pub fn install(named: Named) {
  existing = database.members().any_by_name(named.name)
  if existing is some(member) and member.role != admin_role {
    fail settings.invalid("ADMIN_NAME", "it belongs to someone who isn't an admin")
  }

  password_hash = hash_if_changed(existing?.id) else return
  password = members.hash_password(named.password.expose(), database)
  earlier_admins = members_with_role(database.members(), admin_role)
  by_operator = members.allowed_by_app()
  database.change(rules.no_caller(), (state, tx) => {
    tx.allow_when_full()  // A thief mustn't be able to stay by filling the server.
    for earlier in earlier_admins {
      members.set_role(edit tx, earlier.id, 0, by_operator, database)
      members.end_sessions(edit tx, earlier.id, by_operator, database)
    }

    id = existing?.id else add_account(edit tx, named.name, password)
    members.set_password(edit tx, id, password, by_operator, database)
    members.set_role(edit tx, id, admin_role, by_operator, database)
    state.admin = Admin { id, password_hash }
    tx.log_after_commit("ADMIN_NAME is now the only admin, with the password in ADMIN_PASSWORD")
  })
}

// Returns the new member's id.
fn add_account(edit tx: Tx, name: Str, password: members.PasswordHash) -> Text {
  member = members.add_account(
    edit tx,
    name,
    password,
    database,
  ) catch error.Error { status: 400, .. } {
    fail settings.invalid("ADMIN_NAME", "an account can't have that name")
  }

  // The operator vouches for a name that's an email address.
  if member.unconfirmed {
    members.confirm_address(edit tx, member.id, name, members.allowed_by_app(), database)
  }

  member.id
}

// None if this member is the admin that an earlier start installed, with the same password.
fn hash_if_changed(id: Text?) -> Text? {
  if database.state().admin is some(last) and id == last.id {
    account.hash_env_password_if_changed(
      "ADMIN_PASSWORD",
      account.PasswordRules {},
      last.password_hash,
    )
  } else {
    account.hash_env_password("ADMIN_PASSWORD", account.PasswordRules {})
  }
}
