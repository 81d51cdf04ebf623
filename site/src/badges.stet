// The colored labels that say where a piece or a service stands.
import icons { Icon }
import ../../share/piece { Piece }

pub type PieceStage = live | protected | frozen

pub fn stage_of(piece: Piece) -> PieceStage {
  match piece.status {
    :freezable => :live
    :protected(_, _) => :protected
    :frozen(_) => :frozen
  }
}

pub view PieceBadge(stage: PieceStage) {
  match stage {
    :live => <span class="badge">"Live"</span>
    :protected => <span class="badge warning"><Icon name={icons.shield}/>"Protected"</span>
    :frozen => <span class="badge primary"><Icon name={icons.snowflake}/>"Frozen"</span>
  }
}
