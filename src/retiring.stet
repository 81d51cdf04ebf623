// Developers record what they've frozen and shut down, and can take either back.
import calls { Seen }
import server/backend { Tx }
import ../share/deed { Subject }
import ../share/piece { Piece }
import ../share/service { Service }
import ./access
import ./account
import ./history
import ./history_rules { history_stays_in_step, is_history_in_step }
import ./inventory { shown_piece, shown_service }
import ./pieces
import ./state { SavedPiece, SavedService, Stamp, State }

// Marks all of the pieces frozen, or none of them.
export mutation freeze(edit db: State, edit tx: Tx, seen: Seen<List<Piece>>) {
  access.permit(tx, :develop)
  var current = List<Piece>()
  for chosen in seen.value {
    invariant is_history_in_step(old db, db)
    invariant identical(db.services, (old db).services)
    invariant every id: Text {
      identical(db.pieces.row(id), (old db).pieces.row(id))
        or db.pieces.row(id)?.status is some(:frozen(_))
    }

    spec was = db
    saved = access.piece(db, tx, chosen.id, :develop)
    check_freezable(db, saved)
    current.push(shown_piece(db, chosen.id, saved))
    db.pieces.put(chosen.id, SavedPiece { ..saved, status: :frozen(Stamp(tx)) })
    history.note_piece(edit db, edit tx, chosen.id, saved.details.title, :frozen)
    proof history_stays_in_step(
      old db,
      was,
      db,
      Subject { kind: :piece, id: chosen.id, name: saved.details.title },
      :frozen,
    )
  }

  // This comes last so that a new protection is named, and not just reported as a change.
  seen.check_unchanged(current)
}

fn check_freezable(db: State, saved: SavedPiece) {
  // The rules would hold even if every piece were refused.
  claim succeeds == (saved.status is :freezable)

  title = saved.details.title
  match saved.status {
    :freezable => {}
    :protected(stamp, _) => fail calls.invalid(
      "{account.name_of(db, stamp.user_id)} has protected “{title}”, so nothing was marked frozen."
    )
    :frozen(stamp) => fail calls.invalid(
      "{account.name_of(db, stamp.user_id)} has already frozen “{title}”, so nothing was changed."
    )
  }
}

export mutation thaw(edit db: State, edit tx: Tx, seen: Seen<Piece>) {
  id = seen.value.id
  saved = access.piece(db, tx, id, :develop)
  if not saved.is_frozen() {
    fail calls.invalid("“{saved.details.title}” is already live.")
  }

  seen.check_unchanged(shown_piece(db, id, saved))
  thawed = SavedPiece { ..saved, status: :freezable }
  pieces.check_services(db, thawed)
  db.pieces.put(id, thawed)
  history.note_piece(edit db, edit tx, id, saved.details.title, :thawed)
}

export mutation shut_down(edit db: State, edit tx: Tx, seen: Seen<Service>) {
  id = seen.value.id
  saved = access.service(db, tx, id)
  name = saved.details.name
  if saved.shut_down is not none { fail calls.invalid("{name} has already been shut down.") }
  if db.pieces.all().values().first_where(it => it.needs(id)) is some(dependent) {
    fail calls.invalid(
      "“{dependent.details.title}” is live and uses {name}, so it has to keep running."
    )
  }

  seen.check_unchanged(shown_service(db, id, saved))
  db.services.put(id, SavedService { ..saved, shut_down: Stamp(tx) })
  history.note_service(edit db, edit tx, id, name, :shut_down(saved.details.monthly_cost))
}

export mutation restore(edit db: State, edit tx: Tx, seen: Seen<Service>) {
  id = seen.value.id
  saved = access.service(db, tx, id)
  if saved.shut_down is none {
    fail calls.invalid("{saved.details.name} is already running.")
  }

  seen.check_unchanged(shown_service(db, id, saved))
  db.services.put(id, SavedService { ..saved, shut_down: none })
  history.note_service(edit db, edit tx, id, saved.details.name, :restored)
}
