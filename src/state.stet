// What the server saves. Every change to it has to pass the rules in rules.stet.
import server/members
import server/saved_state
import server/store
import ../share/flat { Flat }
import ./roles { landlord_rank }
import ./rules

// A form shows the message that follows each `where`.
pub type UserName = Text
  where not it.is_blank() and it.char_count() <= 60, "Enter a name of up to 60 characters."

pub data Tenancy { flat: Flat, since: Moment }

pub type State {
  pub names: store.Table<Text, UserName> = store.Table(),     // by user id
  pub tenancies: store.Table<Text, Tenancy> = store.Table(),  // by user id
}

pub State is store.Tables

pub const database = saved_state.Database<State>.new()

// People sign in with an email address that they've shown is theirs. Their session is in a cookie.
pub const store_options: saved_state.Options = saved_state.Options {
  members: members.Options {
    token_transport: :cookie,
    names: :confirmed_emails,
    top_role: landlord_rank,
  },
}

pub State is saved_state.Stored {
  keeps_members = true
  keeps_jobs = true
  staff_role = landlord_rank

  fn rules(before: State, after: State, edit tx: saved_state.Tx) {
    // A new table won't compile until it's listed here. Give it a rule too.
    State { names: _, tenancies: _ } = after

    rules.about_people(before, after, edit tx)
  }
}

pub fn State.name_of(self, user_id: Str) -> Text { @names.get(user_id) else "" }
