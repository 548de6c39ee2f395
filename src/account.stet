// Joining, signing in, and a user's own account.
import calls
import error
import server/backend { Password, Session, User }
import ../share/joining { anyone_may_join }
import ./access
import ./account_mail
import ./names { has_direction_control, name_key, shown_name }
import ./roles { Role }
import ./state { database, State }

pub type UserName = state.UserName

pub fn name_of(db: State, user_id: Str) -> Text {
  claim not has_direction_control(result)

  shown_name(db.names.get(user_id) else "")
}

pub fn is_name_taken(db: State, name: Str) -> Bool {
  db.names.count_by(it => it.name_key, name_key(name)) > 0
}

// An account can always keep its own name, even one that it shares with another.
pub fn give_name(edit db: State, user_id: Str, name: UserName) {
  claim if has_direction_control(name) { fails and identical(db, old db) }

  if has_direction_control(name) {
    fail refusal_of_name(
      "That name has an invisible character that changes the direction of text. Please type it again."
    )
  }

  is_own = db.names.get(user_id) is some(own) and name_key(own) == name_key(name)
  if not is_own and is_name_taken(db, name) {
    fail refusal_of_name("That name is taken. Please choose another.")
  }

  db.names.put(user_id, name)
}

fn refusal_of_name(message: error.Sentence) -> error.Error {
  error.with_field(error.bad_request(message), "name")
}

export query my_name(user: User, db: State) -> Text { name_of(db, user.id) }

export query is_researcher(user: User) -> Bool { access.is_researcher(user) }
export query is_admin(user: User) -> Bool { user.role >= Role.admin.rank() }

// The page calls this twice: the first call mails a code, and the second brings it. Without that, a
// stranger could take someone's address, and be given their records by staff who go by it. The
// function that's passed last runs in the transaction that adds the user. It can refuse them or
// save rows.
export mutation join(
  edit session: Session,
  name: UserName,
  email: Text,
  password: Password,
  code: Text?,
) by anyone {
  safe to repeat

  if not anyone_may_join { fail calls.forbidden("You need an invitation to join.") }
  account_mail.check_can_send()
  backend.sign_up_with_code(edit session, email, password, code, database, (draft, user) => {
    give_name(edit draft.state, user.id, name)
  })
}

export mutation sign_in(edit session: Session, email: Text, password: Password) by anyone {
  safe to repeat

  backend.sign_in(edit session, email, password, database)
}

export mutation change_password(
  edit session: Session,
  user: User,
  old_password: Password,
  new_password: Password,
) {
  backend.change_password(edit session, user, old_password, new_password, database, (_, _) => {})
}
