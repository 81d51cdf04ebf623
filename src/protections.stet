// Editors say which pieces must stay interactive.
import calls { Seen }
import server/backend { Tx }
import ../share/piece { Piece, Reason }
import ./access
import ./effects { callers_stamp, is_by_editor, sets_status }
import ./history
import ./inventory { is_piece_as_saved, shown_piece }
import ./state { SavedPiece, Stamp, State }

// This takes only an id, so that an edit to the piece meanwhile can't hold up its protection.
export mutation protect(edit db: State, edit tx: Tx, id: Text, reason: Reason) {
  claim succeeds == (is_by_editor(old tx) and (old db).pieces.row(id)?.status == :freezable)
  claim if succeeds {
    sets_status(old db, db, id, :protected(callers_stamp(old tx), reason))
  }

  saved = access.piece(db, tx, id, :protect)
  title = saved.details.title
  if saved.is_protected() { fail calls.invalid("“{title}” is already protected.") }
  if saved.is_frozen() {
    fail calls.invalid("“{title}” has been frozen. Ask a developer to make it live again.")
  }

  db.pieces.put(id, SavedPiece { ..saved, status: :protected(Stamp(tx), reason) })
  history.note_piece(edit db, edit tx, id, title, :protected(reason))
}

export mutation lift(edit db: State, edit tx: Tx, seen: Seen<Piece>) {
  claim succeeds
    == (is_by_editor(old tx)
      and is_piece_as_saved(seen.value, old db)
      and seen.value.status is :protected(_, _))
  claim if succeeds { sets_status(old db, db, seen.value.id, :freezable) }

  id = seen.value.id
  saved = access.piece(db, tx, id, :protect)
  if not saved.is_protected() {
    fail calls.invalid("“{saved.details.title}” isn't protected.")
  }

  seen.check_unchanged(shown_piece(db, id, saved))
  db.pieces.put(id, SavedPiece { ..saved, status: :freezable })
  history.note_piece(edit db, edit tx, id, saved.details.title, :lifted)
}
