// What the server saves. Rows are held in memory, and each change is synced to a log on disk before
// the reply is sent. rules.stet has the rules that every change has to pass.
import unicode
import server/members
import server/saved_state
import server/store
import ../share/trailer_details { TrailerDetails }
import ./roles { Role }
import ./rules

pub type UserName = Text
  where not it.is_blank() and it.char_count() <= 100, "Enter a name of up to 100 characters."

pub data Trailer { details: TrailerDetails, retired_at: Moment? = none }

pub data TrailerIndexes { number: store.Index<Text> }

pub TrailerIndexes is store.Indexes<Text, Trailer> {
  fn add_keys(edit self, _id: Text, trailer: Trailer) {
    @number.add_unique(unicode.name_key(trailer.details.number))
  }
}

// Everyone who can sign in may see all of these rows. Each table is keyed by id.
pub type State {
  pub names: store.Table<Text, UserName> = store.Table(),
  pub trailers: store.Table<Text, Trailer, store.InMemory, TrailerIndexes> = store.Table(),
}

pub State is store.Tables

pub const database = saved_state.Database<State>.new()

// Users sign in with an email address that they've shown is theirs. Their session is in a cookie.
pub const store_options: saved_state.Options = saved_state.Options {
  members: members.Options {
    token_transport: :cookie,
    names: :confirmed_emails,
    top_role: Role.manager.rank(),  // This lets one manager remove another who has left.
  },
}

pub State is saved_state.Stored {
  keeps_members = true
  keeps_jobs = true
  staff_role = Role.manager.rank()  // An export that takes `Staff` is only for managers.

  fn rules(before: State, after: State, edit tx: saved_state.Tx) {
    // A new table won't compile until it's listed here, as a reminder to give it rules.
    State { names: _, trailers: _ } = after

    kept_names = tx.keeps_rule(
      "only a manager names someone else",
      rules.only_manager_names_others(before, after, tx),
    )
    proved require kept_names

    kept_trailers = tx.keeps_rule(
      "only a manager changes a trailer, and nobody erases one",
      rules.only_manager_changes_trailers(before, after, tx),
    )
    proved require kept_trailers
  }
}
