// The colored labels that say where a piece or a service stands.
import icons { Icon }
import ../../share/desk { Desk }
import ../../share/piece { Piece }
import ../../share/ranking { prospect }
import ../../share/service { Service }

pub type PieceStage = live | protected | frozen

pub fn piece_stage(piece: Piece) -> PieceStage {
  match piece.status {
    :freezable => :live
    :protected(_, _) => :protected
    :frozen(_) => :frozen
  }
}

pub view PieceBadge(stage: PieceStage) {
  match stage {
    :live => <span class="badge">"Live"</span>
    :protected => <span class="badge warning"><Icon name={icons.shield}/>"Protected"</span>
    :frozen => <span class="badge primary"><Icon name={icons.snowflake}/>"Frozen"</span>
  }
}

pub type ServiceStage = unused | in_use | held | shut_down

pub fn service_stage(desk: Desk, service: Service) -> ServiceStage {
  if not service.is_running() { return :shut_down }
  match prospect(desk, service).outlook {
    :unused => :unused
    :freeable(_) => :in_use
    :held => :held
  }
}

pub view ServiceBadge(stage: ServiceStage) {
  match stage {
    :unused => <span class="badge success">"Unused"</span>
    :in_use => <span class="badge">"In use"</span>
    :held => <span class="badge warning" data-tip="A protected piece uses it">
      <Icon name={icons.shield}/>"Held"
    </span>
    :shut_down => <span class="badge primary"><Icon name={icons.power}/>"Shut down"</span>
  }
}
