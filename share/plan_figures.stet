// How far a plan has got, as its card and its page both show it.
import ./desk { Desk }
import ./piece { Piece }
import ./savings { Preview, preview, ready_to_shut_down }
import ./service { Service, total_cost }
import ./units { Usd }

pub data PlanFigures {
  pieces: List<Piece>,  // Those that haven't been deleted.
  frozen_count: Int,
  protected_count: Int,
  left: Preview,  // What freezing the rest would take, and save.
  ready: List<Service>,
  ready_cost: Usd,
}

pub fn PlanFigures.new(desk: Desk, piece_ids: [Text]) -> PlanFigures {
  planned = Set.of(piece_ids)
  pieces = desk.pieces.filter(piece => planned.has(piece.id))
  ready = ready_to_shut_down(desk, planned)
  PlanFigures {
    frozen_count: pieces.count(it => not it.is_live()),
    protected_count: pieces.count(it => it.is_protected()),
    pieces,
    left: preview(desk, planned),
    ready_cost: total_cost(ready),
    ready,
  }
}
