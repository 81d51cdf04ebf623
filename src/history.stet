// Who did what to each piece and service.
import server/backend { Tx, User }
import ../share/deed { Deed, Subject }
import ../share/mark { Mark }
import ./access
import ./history_rules { adds_entry }
import ./inventory { is_mark_of, shown_mark }
import ./state { SavedEvent, Stamp, State }

pub data Entry { key id: Text, mark: Mark, subject: Subject, deed: Deed }

// `older` is what to pass as `before` for the following page, if there is one.
pub data HistoryPage { entries: List<Entry>, older: Text? }

const page_size = 30

// Gives the newest first, for one piece or service, or else for the whole desk.
export query page(user: User, db: State, subject_id: Text?, before: Text?) -> HistoryPage {
  claim if succeeds { result.entries.all(entry => is_entry_as_saved(entry, db)) }

  found = access.events(db, user, subject_id, before else "", page_size)
  entries = found.items.map(((id, event)) => Entry {
    id,
    mark: shown_mark(db, event.stamp),
    subject: event.subject,
    deed: event.deed,
  })

  HistoryPage { entries, older: found.next }
}

spec fn is_entry_as_saved(entry: Entry, db: State) -> Bool {
  saved = db.events.row(entry.id) else return false
  entry.subject == saved.subject
    and entry.deed == saved.deed
    and is_mark_of(entry.mark, saved.stamp, db)
}

// The history is all that's left of a piece or a service that has been deleted.
pub fn last_subject(db: State, id: Str) -> Subject? {
  db.events.all_with_key(it => it.subject, id).values().last()?.subject
}

pub fn note_piece(edit db: State, edit tx: Tx, id: Str, title: Str, deed: Deed) {
  note(edit db, edit tx, Subject { kind: :piece, id, name: title }, deed)
}

pub fn note_service(edit db: State, edit tx: Tx, id: Str, name: Str, deed: Deed) {
  note(edit db, edit tx, Subject { kind: :service, id, name }, deed)
}

fn note(edit db: State, edit tx: Tx, subject: Subject, deed: Deed) {
  claim adds_entry(old db, db, subject, deed)

  id = tx.new_id()
  db.events.insert(id, SavedEvent { stamp: Stamp(tx), subject, deed })
}
