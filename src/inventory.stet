// The saved services and pieces, as the page is sent them.
import server/backend { User }
import ../share/desk { Desk }
import ../share/piece { Piece }
import ../share/service { Service }
import ./access
import ./state { SavedPiece, SavedService, State }

export query whole_desk(user: User, db: State) -> Desk {
  Desk {
    services: access.all_services(db, user).map(((id, saved)) => shown_service(id, saved)),
    pieces: access.all_pieces(db, user).map(((id, saved)) => shown_piece(id, saved)),
  }
}

pub fn shown_service(id: Str, saved: SavedService) -> Service {
  Service { id, details: saved.details }
}

pub fn shown_piece(id: Str, saved: SavedPiece) -> Piece { Piece { id, details: saved.details } }
