// Saved rows for tests that need no server, and a way to put a change to the store's rules.
import server/saved_state
import ../../share/deed { Deed, Subject }
import ../../share/piece { PieceDetails, Title }
import ../../share/service { ServiceDetails, ServiceName }
import ../roles { Role }
import ../state { SavedEvent, SavedPiece, SavedPlan, SavedService, SavedStatus, Stamp, State }

pub const stamp = Stamp { user_id: "ann", at: Moment.epoch() }
pub const a_protection = SavedStatus.protected(stamp, "It won a prize.")

pub fn a_service(name: ServiceName) -> SavedService {
  SavedService { details: ServiceDetails { name, monthly_cost: 100 } }
}

pub fn with_needs(saved: SavedService, needed_ids: List<Text>) -> SavedService {
  SavedService { ..saved, details: ServiceDetails { ..saved.details, needed_ids } }
}

pub fn a_piece(title: Title, service_ids: List<Text>) -> SavedPiece {
  SavedPiece { details: PieceDetails { title, hours: 1, service_ids } }
}

pub fn a_plan(user_id: Str) -> SavedPlan {
  SavedPlan { name: "Spring", piece_ids: ["live"], stamp: Stamp { ..stamp, user_id } }
}

pub fn an_event(user_id: Str, deed: Deed) -> SavedEvent {
  SavedEvent {
    stamp: Stamp { ..stamp, user_id },
    subject: Subject { kind: :piece, id: "live", name: "Live" },
    deed,
  }
}

fn starting_state() -> State {
  var db = State {}
  db.services.insert("tiles", a_service("Tiles"))
  db.services.insert("unused", a_service("Unused"))
  db.services.insert("unlisted", a_service("Unlisted"))
  db.services.insert("stopped", SavedService { ..a_service("Stopped"), shut_down: stamp })
  db.services.insert("worker", with_needs(a_service("Worker"), ["queue"]))
  db.services.insert("queue", a_service("Queue"))
  db.services.insert("stopped worker", SavedService {
    ..with_needs(a_service("Stopped worker"), ["stopped queue", "spare"]),
    shut_down: stamp,
  })

  db.services.insert("stopped queue", SavedService {
    ..a_service("Stopped queue"),
    shut_down: stamp,
  })

  db.services.insert("spare", a_service("Spare"))
  db.services.insert("app", with_needs(a_service("App"), ["database"]))
  db.services.insert("database", with_needs(a_service("Database"), ["backups"]))
  db.services.insert("backups", a_service("Backups"))
  db.pieces.insert("on the app", SavedPiece {
    ..a_piece("On the app", ["app"]),
    status: a_protection,
  })

  db.pieces.insert("live", a_piece("Live", ["tiles"]))
  db.pieces.insert("protected", SavedPiece {
    ..a_piece("Protected", ["tiles"]),
    status: a_protection,
  })

  db.pieces.insert("frozen", SavedPiece { ..a_piece("Frozen", ["unused"]), status: :frozen(stamp) })
  db.pieces.insert("retired", SavedPiece {
    ..a_piece("Retired", ["stopped"]),
    status: :frozen(stamp),
  })

  db.plans.insert("ann's", a_plan("ann"))
  db.plans.insert("bo's", a_plan("bo"))
  db.events.insert("first", an_event("ann", :added))
  db
}

// Returns the rule that Ann would break by this edit, if any.
pub fn rule_broken_by(role: Role, make_edit: fn(edit State)) -> Text? {
  before = starting_state()
  var after = copy before, tx = saved_state.fake_tx("ann", Moment.epoch(), role.rank())
  make_edit(edit after)
  saved_state.run_rules(before, after, edit tx)
  tx.broken_rule.map(it => "{it}")
}
