// Listing pieces, and correcting the list.
import calls { Edit, Seen }
import server/backend { Tx }
import ../share/piece { Piece, PieceDetails }
import ./access
import ./inventory { shown_piece }
import ./state { SavedPiece, State, name_key }

export mutation add(edit db: State, edit tx: Tx, details: PieceDetails) -> Text {
  access.permit(tx, :develop)
  id = tx.new_id()
  check_title_is_free(db, id, details.title)
  added = SavedPiece { details }
  check_services(db, added)
  db.pieces.insert(id, added)
  id
}

export mutation update(
  edit db: State,
  edit tx: Tx,
  id: Text,
  change: Edit<PieceDetails>,
) -> PieceDetails {
  saved = access.piece(db, tx, id, :develop)
  details = change.over(saved.details)
  check_title_is_free(db, id, details.title)
  edited = SavedPiece { details }
  check_services(db, edited)
  db.pieces.put(id, edited)
  details
}

export mutation delete(edit db: State, edit tx: Tx, seen: Seen<Piece>) {
  id = seen.value.id
  saved = access.piece(db, tx, id, :develop)
  seen.check_unchanged(shown_piece(id, saved))
  db.pieces.remove(id)
}

fn check_title_is_free(db: State, id: Str, title: Str) {
  (other_id, other) = db.pieces.find(it => it.title, name_key(title)) else return
  if other_id != id {
    fail calls.invalid("There's already a piece called “{other.details.title}”.", field: "title")
  }
}

pub fn check_services(db: State, saved: SavedPiece) {
  for id in saved.details.service_ids {
    if not db.services.has(id) { fail calls.invalid("One of its services has been deleted.") }
  }
}
