// All of the desk's services and pieces. The page works out each of its figures from one of these,
// so they always agree with one another.
import ./piece { Piece }
import ./service { Service }

// The services are in order of their names, and the pieces of their titles.
pub data Desk { services: List<Service>, pieces: List<Piece> } where have_distinct_ids(pieces)

// A tick is an id, so it has to stand for just one piece.
fn have_distinct_ids(pieces: [Piece]) -> Bool {
  claim result == pieces.all_distinct(piece => piece.id)

  Set.of(pieces.map(piece => piece.id)).size == pieces.size
}

pub fn Desk.services_of(self, piece: Piece) -> List<Service> {
  @services.filter(service => piece.uses(service.id))
}

pub fn Desk.pieces_using(self, service_id: Str) -> List<Piece> {
  @pieces.filter(piece => piece.uses(service_id))
}

pub fn Desk.live_pieces_using(self, service_id: Str) -> List<Piece> {
  @pieces.filter(piece => piece.is_live() and piece.uses(service_id))
}
