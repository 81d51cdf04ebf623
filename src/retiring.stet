// Developers record what they've frozen and shut down, and can take either back.
import calls { Seen }
import server/backend { Tx }
import ../share/deed { Subject }
import ../share/piece { Piece }
import ../share/service { Service }
import ./access
import ./account
import ./effects {
  callers_stamp, changes_only_pieces, is_by_developer, sets_shut_down, sets_status,
}
import ./history
import ./history_rules { history_stays_in_step, is_history_in_step }
import ./inventory { is_piece_as_saved, is_service_as_saved, shown_piece, shown_service }
import ./needs { are_available }
import ./pieces
import ./state { SavedPiece, SavedService, Stamp, State }

// Marks all of the pieces frozen, or none of them.
export mutation freeze(edit db: State, edit tx: Tx, seen: Seen<List<Piece>>) {
  claim succeeds == (is_by_developer(old tx) and can_freeze(old db, seen.value))
  claim if succeeds { freezes(old db, db, seen.value, callers_stamp(old tx)) }

  access.permit(tx, :develop)
  var current = List<Piece>()
  for at, chosen in seen.value {
    invariant is_history_in_step(old db, db)
    invariant freezes(old db, db, seen.value[..at], callers_stamp(old tx))
    invariant current.size == at and can_freeze(old db, current)
    invariant every i in 0..at { current[i].id == seen.value[i].id }

    spec was = db
    saved = access.piece(db, tx, chosen.id, :develop)
    check_freezable(db, saved)
    current.push(shown_piece(db, chosen.id, saved))
    db.pieces.put(chosen.id, SavedPiece { ..saved, status: :frozen(Stamp(tx)) })
    history.note_piece(edit db, edit tx, chosen.id, saved.details.title, :frozen)
    proof history_stays_in_step(
      old db,
      was,
      db,
      Subject { kind: :piece, id: chosen.id, name: saved.details.title },
      :frozen,
    )
  }

  // This comes last so that a new protection is named, and not just reported as a change.
  seen.check_unchanged(current)
}

spec fn can_freeze(db: State, chosen: [Piece]) -> Bool {
  chosen.all_distinct(piece => piece.id)
    and (every piece in chosen { is_piece_as_saved(piece, db) and piece.status is :freezable })
}

spec fn freezes(was: State, now: State, chosen: [Piece], stamp: Stamp) -> Bool {
  changes_only_pieces(was, now) and every id: Text {
    if chosen.any(piece => piece.id == id) {
      was.pieces.row(id) is some(saved)
        and now.pieces.row(id) == SavedPiece { ..saved, status: :frozen(stamp) }
    } else {
      identical(now.pieces.row(id), was.pieces.row(id))
    }
  }
}

fn check_freezable(db: State, saved: SavedPiece) {
  // The rules would hold even if every piece were refused.
  claim succeeds == (saved.status is :freezable)

  title = saved.details.title
  match saved.status {
    :freezable => {}
    :protected(stamp, _) => fail calls.invalid(
      "{account.name_of(db, stamp.user_id)} has protected “{title}”, so nothing was marked frozen."
    )
    :frozen(stamp) => fail calls.invalid(
      "{account.name_of(db, stamp.user_id)} has already frozen “{title}”, so nothing was changed."
    )
  }
}

export mutation thaw(edit db: State, edit tx: Tx, seen: Seen<Piece>) {
  claim succeeds
    == (is_by_developer(old tx)
      and is_piece_as_saved(seen.value, old db)
      and seen.value.status is :frozen(_)
      and seen.value.details.service_ids.all(
        it => (old db).services.row(it) is some(used) and used.shut_down is none
      ))
  claim if succeeds { sets_status(old db, db, seen.value.id, :freezable) }

  id = seen.value.id
  saved = access.piece(db, tx, id, :develop)
  if not saved.is_frozen() {
    fail calls.invalid("“{saved.details.title}” is already live.")
  }

  seen.check_unchanged(shown_piece(db, id, saved))
  thawed = SavedPiece { ..saved, status: :freezable }
  pieces.check_services(db, thawed)
  db.pieces.put(id, thawed)
  history.note_piece(edit db, edit tx, id, saved.details.title, :thawed)
}

export mutation shut_down(edit db: State, edit tx: Tx, seen: Seen<Service>) {
  spec is_unused = every key: Text {
    if (old db).pieces.row(key) is some(it) { not it.is_live_on(seen.value.id) }
  }

  spec is_unneeded = every key: Text {
    if (old db).services.row(key) is some(it) and it.shut_down is none {
      not it.details.needed_ids.has(seen.value.id)
    }
  }

  claim succeeds
    == (is_by_developer(old tx)
      and is_service_as_saved(seen.value, old db)
      and seen.value.shut_down is none
      and is_unused
      and is_unneeded)
  claim if succeeds {
    sets_shut_down(old db, db, seen.value.id, callers_stamp(old tx))
  }

  id = seen.value.id
  saved = access.service(db, tx, id)
  name = saved.details.name
  if saved.shut_down is not none { fail calls.invalid("{name} has already been shut down.") }
  if db.pieces.all().values().first_where(it => it.is_live_on(id)) is some(dependent) {
    fail calls.invalid(
      "“{dependent.details.title}” is live and uses {name}, so it has to keep running."
    )
  }

  if db.services.all().values().first_where(it => it.shut_down is none and it.needs(id))
      is some(needer) {
    fail calls.invalid(
      "{needer.details.name} is running and needs {name}, so that has to keep running."
    )
  }

  seen.check_unchanged(shown_service(db, id, saved))
  db.services.put(id, SavedService { ..saved, shut_down: Stamp(tx) })
  history.note_service(edit db, edit tx, id, name, :shut_down(saved.details.monthly_cost))
}

export mutation restore(edit db: State, edit tx: Tx, seen: Seen<Service>) {
  claim succeeds
    == (is_by_developer(old tx)
      and is_service_as_saved(seen.value, old db)
      and seen.value.shut_down is not none
      and are_available(old db, SavedService { details: seen.value.details, shut_down: none }))
  claim if succeeds { sets_shut_down(old db, db, seen.value.id, none) }

  id = seen.value.id
  saved = access.service(db, tx, id)
  if saved.shut_down is none {
    fail calls.invalid("{saved.details.name} is already running.")
  }

  seen.check_unchanged(shown_service(db, id, saved))
  restored = SavedService { ..saved, shut_down: none }
  needs.check_available(db, restored)
  db.services.put(id, restored)
  history.note_service(edit db, edit tx, id, saved.details.name, :restored)
}
