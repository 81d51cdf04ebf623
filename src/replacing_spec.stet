// The words in which a replacement claims when it's accepted and what it saves.
part of replacing

spec fn is_replaceable(db: State, old_id: Text, new_id: Text) -> Bool {
  db.services.row(old_id) is some(replaced)
    and db.services.row(new_id) is some(chosen)
    and replaced.shut_down is none
    and chosen.shut_down is none
    and new_id != old_id
    and not is_held(db, old_id)
    and not leads_to(db.services.contents(), new_id, old_id)
}

spec fn is_what_moves(moving: Moving, db: State, old_id: Text) -> Bool {
  every id: Text {
    moving.piece_ids.has(id) == is_piece_on(db, id, old_id)
      and moving.service_ids.has(id) == is_service_on(db, id, old_id)
  }
}

spec fn is_piece_on(db: State, id: Text, old_id: Text) -> Bool {
  db.pieces.row(id) is some(it)
    and it.status is not :frozen(_)
    and it.details.service_ids.has(old_id)
}

spec fn is_service_on(db: State, id: Text, old_id: Text) -> Bool {
  db.services.row(id) is some(it) and it.shut_down is none and it.details.needed_ids.has(old_id)
}

// All that was on the old service is on the new one. Nothing else changes, apart from the history.
spec fn replaces(was: State, now: State, old_id: Text, new_id: Text) -> Bool {
  identical(now, State { ..was, pieces: now.pieces, services: now.services, events: now.events })
    and (every id: Text {
      if is_piece_on(was, id, old_id) {
        was.pieces.row(id) is some(saved)
          and now.pieces.row(id) is some(moved)
          and is_moved_piece(saved, moved, old_id, new_id)
      } else {
        identical(now.pieces.row(id), was.pieces.row(id))
      }
    })
    and (every id: Text {
      if is_service_on(was, id, old_id) {
        was.services.row(id) is some(saved)
          and now.services.row(id) is some(moved)
          and is_moved_service(saved, moved, old_id, new_id)
      } else {
        identical(now.services.row(id), was.services.row(id))
      }
    })
}

spec fn is_moved_piece(was: SavedPiece, now: SavedPiece, old_id: Text, new_id: Text) -> Bool {
  service_ids = now.details.service_ids
  now == SavedPiece { ..was, details: PieceDetails { ..was.details, service_ids } }
    and is_swapped(was.details.service_ids, service_ids, old_id, new_id)
}

spec fn is_moved_service(was: SavedService, now: SavedService, old_id: Text, new_id: Text) -> Bool {
  needed_ids = now.details.needed_ids
  now == SavedService { ..was, details: ServiceDetails { ..was.details, needed_ids } }
    and is_swapped(was.details.needed_ids, needed_ids, old_id, new_id)
}

spec fn is_swapped(was: [Text], now: [Text], old_id: Text, new_id: Text) -> Bool {
  now.count(it => it == new_id) == 1 and every id: Text {
    now.has(id) == (id == new_id or (was.has(id) and id != old_id))
  }
}

spec fn moves_nothing_held(db: State, old_id: Text) -> Bool {
  every id: Text {
    (not is_piece_on(db, id, old_id) or db.pieces.row(id)?.status == some(:freezable))
      and (not is_service_on(db, id, old_id) or not is_held(db, id))
  }
}

spec fn leaves_sound_rows(was: State, now: State, old_id: Text) -> Bool {
  every id: Text {
    (not is_piece_on(was, id, old_id) or is_piece_sound(now, id))
      and (not is_service_on(was, id, old_id) or is_service_sound(now, id))
  }
}

spec fn is_piece_sound(db: State, id: Text) -> Bool {
  db.pieces.row(id) is some(piece) and every used in piece.details.service_ids {
    db.services.row(used) is some(it) and (it.shut_down is none or piece.is_frozen())
  }
}

spec fn is_service_sound(db: State, id: Text) -> Bool {
  db.services.row(id) is some(it)
    and are_available(db, it)
    and not needs_itself(db.services.contents(), id)
}
