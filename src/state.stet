// What the server saves, and the rules that it follows. Rows are held in memory, and each change is
// synced to a log on disk before the reply is sent.
import unicode
import server/members
import server/saved_state
import server/store
import ../share/piece { PieceDetails }
import ../share/service { ServiceDetails }
import ./roles { Role }

// A form shows the message that follows each `where`.
pub type UserName = Text
  where not it.is_blank() and it.char_count() <= 100, "Enter a name of up to 100 characters."

// Two names are the same if they differ only in their capitals or spacing.
pub fn name_key(name: Str) -> Text { unicode.name_key(name.words().list().join(" ")) }

pub data SavedService { details: ServiceDetails }

pub data ServiceIndexes { name: store.Index<Text> }

pub ServiceIndexes is store.Indexes<Text, SavedService> {
  fn add_keys(edit self, _id: Text, saved: SavedService) {
    @name.add_unique(name_key(saved.details.name))
  }
}

pub data SavedPiece { details: PieceDetails }

pub data PieceIndexes { title: store.Index<Text> }

pub PieceIndexes is store.Indexes<Text, SavedPiece> {
  fn add_keys(edit self, _id: Text, saved: SavedPiece) {
    @title.add_unique(name_key(saved.details.title))
  }
}

// Every table is keyed by id.
pub type State {
  // Show these to others, and not email addresses.
  pub names: store.Table<Text, UserName> = store.Table(),
  pub services: store.Table<Text, SavedService, store.InMemory, ServiceIndexes> = store.Table(),
  pub pieces: store.Table<Text, SavedPiece, store.InMemory, PieceIndexes> = store.Table(),
}

pub State is store.Tables

pub const database = saved_state.Database<State>.new()

// Users sign in with an email address that they've shown is theirs. Their session is in a cookie.
pub const store_options: saved_state.Options = saved_state.Options {
  members: members.Options {
    token_transport: :cookie,
    names: :confirmed_emails,
    // This lets an admin who leaves be removed by another.
    top_role: Role.admin.rank(),
  },
}

pub State is saved_state.Stored {
  keeps_members = true
  keeps_jobs = true
  staff_role = Role.admin.rank()  // Only an admin can call an export that takes `Staff`.

  // This runs after every change, and if a rule is broken, nothing is saved. Each `proved require`
  // also has `stet prove` show that no mutation can break its rule.
  fn rules(before: State, after: State, edit tx: saved_state.Tx) {
    State { names, services, pieces } = after
    is_admin = tx.role >= Role.admin.rank()
    is_developer = is_admin or tx.role == Role.developer.rank()

    only_own_name = names.all_changes(before.names, (member_id, _, _) => member_id == tx.user_id)
    tx.guard_rule("only an admin can set someone else's name", only_own_name or is_admin)

    by_developer = services.all_changes(before.services, (_, _, _) => is_developer)
      and pieces.all_changes(
        before.pieces,
        (_, was, now) => is_developer or was?.details == now?.details,
      )
    kept_by_developer = tx.keeps_rule("only a developer lists services and pieces", by_developer)
    proved require kept_by_developer
  }
}
