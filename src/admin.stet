// Makes whoever the settings name the only admin, as the server starts.
import error
import settings
import system
import server/account
import server/members
import server/rules
import server/saved_state { Tx }
import ./accounts { members_with_role }
import ./state { Admin, admin_role, database, employer_role }

// One setting without the other is refused, or the operator would think that it had taken effect.
pub fn name_from_settings() -> system.Setting? {
  name = settings.text("ADMIN_NAME")
  if name is not none {
    _ = required_password()
  } else if settings.secret("ADMIN_PASSWORD") is not none {
    fail settings.invalid("ADMIN_NAME", "set it too, or unset ADMIN_PASSWORD")
  }

  name
}

fn required_password() -> settings.Secret {
  settings.secret("ADMIN_PASSWORD")
    else fail settings.invalid("ADMIN_PASSWORD", "set it too, or unset ADMIN_NAME")
}

// Call this before serving, since it reads the accounts outside the change that it makes.
pub fn install(name: Str) {
  existing = database.members().any_by_name(name)
  if existing is some(member) and member.role != admin_role {
    fail settings.invalid("ADMIN_NAME", "it belongs to someone who isn't an admin")
  }

  match compare_with_last_start(existing?.id) {
    :unchanged => {}  // Most starts save nothing, and log nobody out.
    :changed(hash_for_next_start) => replace_admin(name, existing?.id, hash_for_next_start)
  }
}

// server/members keeps its own hashes private, so a start saves another for the next to compare.
type Comparison = unchanged | changed(hash_for_next_start: Text)

// server/account is given the setting's name and not its value, because only then does it refuse a
// password that's blank, has a control character or is itself a hash.
fn compare_with_last_start(id: Text?) -> Comparison {
  usual_rules = account.PasswordRules {}
  if database.state().admin is some(last) and id == last.id {
    match account.hash_env_password_if_changed("ADMIN_PASSWORD", usual_rules, last.password_hash) {
      none => :unchanged
      some(hash) => :changed(hash)
    }
  } else {
    :changed(account.hash_env_password("ADMIN_PASSWORD", usual_rules))
  }
}

// This is one change, so a start that fails leaves every account as it was.
fn replace_admin(name: Str, existing_id: Text?, hash_for_next_start: Text) {
  hash_for_login = members.hash_password(required_password().expose(), database)
  earlier_admins = members_with_role(database.members(), admin_role)
  by_operator = members.allowed_by_app()
  database.change(rules.no_caller(), (state, tx) => {
    tx.allow_when_full()  // A thief mustn't be able to stay by filling the server.
    for earlier in earlier_admins {
      members.set_role(edit tx, earlier.id, employer_role, by_operator, database)
      members.end_sessions(edit tx, earlier.id, by_operator, database)
    }

    id = existing_id else add_account(edit tx, name, hash_for_login)
    members.set_password(edit tx, id, hash_for_login, by_operator, database)
    members.set_role(edit tx, id, admin_role, by_operator, database)
    state.admin = Admin { id, password_hash: hash_for_next_start }
    tx.log_after_commit("ADMIN_NAME is now the only admin, with the password in ADMIN_PASSWORD")
  })
}

// Returns the new member's id.
fn add_account(edit tx: Tx, name: Str, password: members.PasswordHash) -> Text {
  member = members.add_account(
    edit tx,
    name,
    password,
    database,
  ) catch error.Error { status: 400, .. } {
    fail settings.invalid("ADMIN_NAME", "an account can't have that name")
  }

  // The operator vouches for a name that's an email address.
  if member.unconfirmed {
    members.confirm_address(edit tx, member.id, name, members.allowed_by_app(), database)
  }

  member.id
}
