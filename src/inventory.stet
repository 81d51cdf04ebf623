// The saved services and pieces, as the page is sent them.
import server/backend { User }
import ../share/desk { Desk }
import ../share/mark { Mark }
import ../share/piece { Piece, Status }
import ../share/service { Service }
import ./access
import ./account
import ./state { SavedPiece, SavedService, Stamp, State }

export query whole_desk(user: User, db: State) -> Desk {
  claim succeeds and is_desk_as_saved(result, db)

  Desk {
    services: access.all_services(db, user).map(((id, saved)) => shown_service(db, id, saved)),
    pieces: access.all_pieces(db, user).map(((id, saved)) => shown_piece(db, id, saved)),
  }
}

// Every saved row is there as it was saved, and nothing else is. A proof can't tell that an index
// gives each row only once, so it's Desk's `where` that checks that.
spec fn is_desk_as_saved(desk: Desk, db: State) -> Bool {
  (every id: Text {
    not db.services.has(id) or desk.services.any(it => it.id == id)
  })
    and (every id: Text { not db.pieces.has(id) or desk.pieces.any(it => it.id == id) })
    and (every service in desk.services { is_service_as_saved(service, db) })
    and (every piece in desk.pieces { is_piece_as_saved(piece, db) })
}

pub spec fn is_service_as_saved(service: Service, db: State) -> Bool {
  saved = db.services.row(service.id) else return false
  service.details == saved.details and match saved.shut_down {
    none => service.shut_down is none
    some(stamp) => service.shut_down is some(mark) and is_mark_of(mark, stamp, db)
  }
}

pub spec fn is_piece_as_saved(piece: Piece, db: State) -> Bool {
  saved = db.pieces.row(piece.id) else return false
  piece.details == saved.details and match saved.status {
    :freezable => piece.status is :freezable
    :protected(stamp, reason) =>
      piece.status is :protected(mark, why) and why == reason and is_mark_of(mark, stamp, db)
    :frozen(stamp) => piece.status is :frozen(mark) and is_mark_of(mark, stamp, db)
  }
}

pub spec fn is_mark_of(mark: Mark, stamp: Stamp, db: State) -> Bool {
  mark.at == stamp.at and mark.person == (db.names.row(stamp.user_id) else "")
}

pub fn shown_service(db: State, id: Str, saved: SavedService) -> Service {
  Service { id, details: saved.details, shut_down: saved.shut_down.map(it => shown_mark(db, it)) }
}

pub fn shown_piece(db: State, id: Str, saved: SavedPiece) -> Piece {
  status: Status = match saved.status {
    :freezable => :freezable
    :protected(stamp, reason) => :protected(shown_mark(db, stamp), reason)
    :frozen(stamp) => :frozen(shown_mark(db, stamp))
  }

  Piece { id, details: saved.details, status }
}

pub fn shown_mark(db: State, stamp: Stamp) -> Mark {
  Mark { person: account.name_of(db, stamp.user_id), at: stamp.at }
}
