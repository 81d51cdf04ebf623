// Listing pieces, and correcting the list.
import calls { Edit, Seen }
import server/backend { Tx }
import ../share/names { name_key }
import ../share/piece { Piece, PieceDetails }
import ./access
import ./effects { is_by_developer, sets_piece }
import ./history
import ./inventory { is_piece_as_saved, shown_piece }
import ./state { SavedPiece, State }

export mutation add(edit db: State, edit tx: Tx, details: PieceDetails) -> Text {
  claim if is_by_developer(old tx) and may_list(old db, SavedPiece { details }, none) { succeeds }
  claim if succeeds { adds(old db, db, result, details) }

  add_one(edit db, edit tx, details)
}

// Returns its id.
pub fn add_one(edit db: State, edit tx: Tx, details: PieceDetails) -> Text {
  claim if is_by_developer(old tx) and may_list(old db, SavedPiece { details }, none) { succeeds }
  claim if succeeds { adds(old db, db, result, details) }

  access.permit(tx, :develop)
  id = tx.new_id()
  check_title_is_free(db, id, details.title)
  added = SavedPiece { details }
  check_services(db, added)
  db.pieces.insert(id, added)
  history.note_piece(edit db, edit tx, id, details.title, :added)
  id
}

// Its services can be used, and no piece has its title, apart from the one that it would replace.
spec fn may_list(db: State, row: SavedPiece, replaced_id: Text?) -> Bool {
  (every id in row.details.service_ids {
    db.services.row(id) is some(used) and (used.shut_down is none or row.status is :frozen(_))
  })
    and (every id: Text {
      if db.pieces.row(id) is some(other) and some(id) != replaced_id {
        name_key(other.details.title) != name_key(row.details.title)
      }
    })
}

pub spec fn adds(was: State, now: State, id: Text, details: PieceDetails) -> Bool {
  not was.pieces.has(id) and sets_piece(was, now, id, SavedPiece { details, status: :freezable })
}

export mutation update(
  edit db: State,
  edit tx: Tx,
  id: Text,
  change: Edit<PieceDetails>,
) -> PieceDetails {
  claim if is_by_developer(old tx)
      and (old db).pieces.row(id) is some(was)
      and change.over(was.details) returns typed
      and may_list(old db, SavedPiece { ..was, details: typed }, id) {
    succeeds
      == (was.status is not :protected(_, _)
        or (typed.title == was.details.title
          and typed.link == was.details.link
          and was.details.service_ids.all(it => typed.service_ids.has(it))))
  }

  claim if succeeds {
    (old db).pieces.row(id) is some(was)
      and result == change.over(was.details)
      and sets_piece(old db, db, id, SavedPiece { ..was, details: result })
  }

  saved = access.piece(db, tx, id, :develop)
  details = change.over(saved.details)
  check_title_is_free(db, id, details.title)
  if saved.is_protected() { check_stays_intact(saved.details, details) }
  edited = SavedPiece { ..saved, details }
  check_services(db, edited)
  db.pieces.put(id, edited)
  if details != saved.details {
    history.note_piece(edit db, edit tx, id, details.title, :edited)
  }

  details
}

export mutation delete(edit db: State, edit tx: Tx, seen: Seen<Piece>) {
  claim succeeds
    == (is_by_developer(old tx)
      and is_piece_as_saved(seen.value, old db)
      and seen.value.status is not :protected(_, _))
  claim if succeeds { sets_piece(old db, db, seen.value.id, none) }

  id = seen.value.id
  saved = access.piece(db, tx, id, :develop)
  if saved.is_protected() {
    fail calls.invalid("“{saved.details.title}” is protected, so it can't be deleted.")
  }

  seen.check_unchanged(shown_piece(db, id, saved))
  db.pieces.remove(id)
  history.note_piece(edit db, edit tx, id, saved.details.title, :deleted)
}

// Otherwise a developer could take a service off a protected piece and then shut it down, or turn
// the piece into another and list the real one again, unprotected.
fn check_stays_intact(was: PieceDetails, now: PieceDetails) {
  if now.title != was.title or now.link != was.link {
    fail calls.invalid("This piece is protected, so its title and link can't be changed.")
  }

  if was.service_ids.any(id => not now.service_ids.has(id)) {
    fail calls.invalid("This piece is protected, so it has to keep all of its services.")
  }
}

fn check_title_is_free(db: State, id: Str, title: Str) {
  (other_id, other) = db.pieces.find(it => it.title, name_key(title)) else return
  if other_id != id {
    fail calls.invalid("There's already a piece called “{other.details.title}”.", field: "title")
  }
}

pub fn check_services(db: State, saved: SavedPiece) {
  claim succeeds == saved.details.service_ids.all(
    id => db.services.row(id) is some(used) and (used.shut_down is none or saved.is_frozen())
  )

  for id in saved.details.service_ids {
    used = db.services.get(id) else fail calls.invalid("One of its services has been deleted.")
    if used.shut_down is not none and not saved.is_frozen() {
      fail calls.invalid("{used.details.name} has been shut down, so a live piece can't use it.")
    }
  }
}
