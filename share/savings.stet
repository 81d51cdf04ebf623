// What the desk would save by freezing a ticked set of pieces.
import ./desk { Desk }
import ./piece { Piece, total_hours }
import ./service { Service, total_cost }
import ./units { Hours, Usd }

pub data Preview {
  pieces: List<Piece>,  // The ticked pieces that can be frozen.
  hours: Hours,
  freed: List<Service>,
  monthly_saving: Usd,
}

// `ticked` has the ids of pieces. One that has since been protected, frozen or deleted is ignored.
pub fn preview(desk: Desk, ticked: Set<Text>) -> Preview {
  claim result.freed == desk.services.filter(service => counts_as_saved(desk, ticked, service))
  claim result.monthly_saving == result.freed.sum(service => service.details.monthly_cost)
  claim result.pieces == desk.pieces.filter(it => it.status is :freezable and ticked.has(it.id))
  claim result.hours == result.pieces.sum(piece => piece.details.hours)

  // Someone who acts on a preview breaks no piece that stays interactive.
  claim every service in result.freed {
    every piece in desk.pieces {
      if piece.status is :protected(_, _)
          or (piece.status is :freezable and not ticked.has(piece.id)) {
        not piece.details.service_ids.has(service.id)
      }
    }
  }

  chosen = desk.pieces.filter(piece => is_chosen(piece, ticked))
  staying = desk.pieces.filter(piece => piece.is_live() and not is_chosen(piece, ticked))
  freed = desk.services.filter(
    it => it.is_running() and is_used_by(it, chosen) and not is_used_by(it, staying)
  )
  Preview { hours: total_hours(chosen), monthly_saving: total_cost(freed), pieces: chosen, freed }
}

// The spec's rule. A service that no live piece uses is no thanks to the set, so it isn't counted.
spec fn counts_as_saved(desk: Desk, ticked: Set<Text>, service: Service) -> Bool {
  service.shut_down is none
    and (any piece in desk.pieces { depends_on(piece, service) })
    and (every piece in desk.pieces {
      if depends_on(piece, service) { ticked.has(piece.id) and piece.status is :freezable }
    })
}

spec fn depends_on(piece: Piece, service: Service) -> Bool {
  piece.status is not :frozen(_) and piece.details.service_ids.has(service.id)
}

fn is_chosen(piece: Piece, ticked: Set<Text>) -> Bool {
  piece.is_freezable() and ticked.has(piece.id)
}

fn is_used_by(service: Service, pieces: [Piece]) -> Bool {
  pieces.any(piece => piece.uses(service.id))
}

// A service that the ticked pieces use, but that others would keep running.
pub data NearMiss { service: Service, staying: List<Piece> }

pub fn NearMiss.is_held(self) -> Bool { @staying.any(piece => piece.is_protected()) }

// Those that are the least work away come first, and those that a protection holds come last.
pub fn near_misses(desk: Desk, ticked: Set<Text>) -> List<NearMiss> {
  chosen = desk.pieces.filter(piece => is_chosen(piece, ticked))
  var misses = List<NearMiss>()
  for service in desk.services {
    if not is_used_by(service, chosen) { continue }
    staying = desk.live_pieces_using(service.id).filter(piece => not is_chosen(piece, ticked))
    if not staying.is_empty() { misses.push(NearMiss { service, staying }) }
  }

  misses.sorted_by(miss => (miss.is_held(), total_hours(miss.staying)))
}
