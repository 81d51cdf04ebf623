// The saved services and pieces, as the page is sent them.
import server/backend { User }
import ../share/desk { Desk }
import ../share/mark { Mark }
import ../share/piece { Piece, Status }
import ../share/service { Service }
import ./access
import ./account
import ./state { SavedPiece, SavedService, Stamp, State }

export query whole_desk(user: User, db: State) -> Desk {
  Desk {
    services: access.all_services(db, user).map(((id, saved)) => shown_service(db, id, saved)),
    pieces: access.all_pieces(db, user).map(((id, saved)) => shown_piece(db, id, saved)),
  }
}

pub fn shown_service(db: State, id: Str, saved: SavedService) -> Service {
  Service { id, details: saved.details, shut_down: saved.shut_down.map(it => shown_mark(db, it)) }
}

pub fn shown_piece(db: State, id: Str, saved: SavedPiece) -> Piece {
  status: Status = match saved.status {
    :freezable => :freezable
    :protected(stamp, reason) => :protected(shown_mark(db, stamp), reason)
    :frozen(stamp) => :frozen(shown_mark(db, stamp))
  }

  Piece { id, details: saved.details, status }
}

pub fn shown_mark(db: State, stamp: Stamp) -> Mark {
  Mark { person: account.name_of(db, stamp.user_id), at: stamp.at }
}
