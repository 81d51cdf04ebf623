// All of the desk's services and pieces. The page works out each of its figures from one of these,
// so they always agree with one another.
import ./piece { Piece }
import ./service { Service }

// The services are in order of their names, and the pieces of their titles. Neither list repeats an
// id, so no cost is counted twice, and a tick stands for just one piece.
pub data Desk { services: List<Service>, pieces: List<Piece> }
  where are_distinct(services.map(it => it.id)) and are_distinct(pieces.map(it => it.id))

fn are_distinct(ids: [Text]) -> Bool {
  claim result == ids.all_distinct(id => id)

  Set.of(ids).size == ids.size
}

pub fn Desk.services_of(self, piece: Piece) -> List<Service> {
  @services.filter(service => piece.uses(service.id))
}

pub fn Desk.pieces_using(self, service_id: Str) -> List<Piece> {
  @pieces.filter(piece => piece.uses(service_id))
}

pub fn Desk.live_pieces_using(self, service_id: Str) -> List<Piece> {
  @pieces.filter(piece => piece.is_live() and piece.uses(service_id))
}
