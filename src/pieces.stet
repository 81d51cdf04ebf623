// Listing pieces, and correcting the list.
import calls { Edit, Seen }
import server/backend { Tx }
import ../share/piece { Piece, PieceDetails }
import ./access
import ./history
import ./inventory { shown_piece }
import ./state { SavedPiece, State, name_key }

export mutation add(edit db: State, edit tx: Tx, details: PieceDetails) -> Text {
  add_one(edit db, edit tx, details)
}

// Returns its id.
pub fn add_one(edit db: State, edit tx: Tx, details: PieceDetails) -> Text {
  access.permit(tx, :develop)
  id = tx.new_id()
  check_title_is_free(db, id, details.title)
  added = SavedPiece { details }
  check_services(db, added)
  db.pieces.insert(id, added)
  history.note_piece(edit db, edit tx, id, details.title, :added)
  id
}

export mutation update(
  edit db: State,
  edit tx: Tx,
  id: Text,
  change: Edit<PieceDetails>,
) -> PieceDetails {
  saved = access.piece(db, tx, id, :develop)
  details = change.over(saved.details)
  check_title_is_free(db, id, details.title)
  if saved.is_protected() { check_stays_intact(saved.details, details) }
  edited = SavedPiece { ..saved, details }
  check_services(db, edited)
  db.pieces.put(id, edited)
  if details != saved.details {
    history.note_piece(edit db, edit tx, id, details.title, :edited)
  }

  details
}

export mutation delete(edit db: State, edit tx: Tx, seen: Seen<Piece>) {
  id = seen.value.id
  saved = access.piece(db, tx, id, :develop)
  if saved.is_protected() {
    fail calls.invalid("“{saved.details.title}” is protected, so it can't be deleted.")
  }

  seen.check_unchanged(shown_piece(db, id, saved))
  db.pieces.remove(id)
  history.note_piece(edit db, edit tx, id, saved.details.title, :deleted)
}

// Otherwise a developer could take a service off a protected piece and then shut it down, or turn
// the piece into another and list the real one again, unprotected.
fn check_stays_intact(was: PieceDetails, now: PieceDetails) {
  if now.title != was.title or now.link != was.link {
    fail calls.invalid("This piece is protected, so its title and link can't be changed.")
  }

  if was.service_ids.any(id => not now.service_ids.has(id)) {
    fail calls.invalid("This piece is protected, so it has to keep all of its services.")
  }
}

fn check_title_is_free(db: State, id: Str, title: Str) {
  (other_id, other) = db.pieces.find(it => it.title, name_key(title)) else return
  if other_id != id {
    fail calls.invalid("There's already a piece called “{other.details.title}”.", field: "title")
  }
}

pub fn check_services(db: State, saved: SavedPiece) {
  claim succeeds == saved.details.service_ids.all(
    id => db.services.row(id) is some(used) and (used.shut_down is none or saved.is_frozen())
  )

  for id in saved.details.service_ids {
    used = db.services.get(id) else fail calls.invalid("One of its services has been deleted.")
    if used.shut_down is not none and not saved.is_frozen() {
      fail calls.invalid("{used.details.name} has been shut down, so a live piece can't use it.")
    }
  }
}
