// The words in which each mutation claims what it saves. `State.rules` only says what may never
// happen, so it would let a mutation save nothing, or change some other row too.
import server/backend { Tx }
import ./roles { Role }
import ./state { SavedPiece, SavedPlan, SavedService, SavedStatus, Stamp, State }

pub spec fn is_by_editor(tx: Tx) -> Bool { tx.role == Role.editor.rank() }

pub spec fn is_by_developer(tx: Tx) -> Bool {
  tx.role == Role.developer.rank() or tx.role == Role.admin.rank()
}

pub spec fn callers_stamp(tx: Tx) -> Stamp { Stamp { user_id: tx.user_id, at: tx.now } }

// The history has only been added to, by this caller.
pub spec fn adds_own_entries(was: State, now: State, stamp: Stamp) -> Bool {
  every id: Text {
    identical(now.events.row(id), was.events.row(id))
      or (not was.events.has(id) and now.events.row(id) is some(it) and it.stamp == stamp)
  }
}

// Each of these says that nothing else changes, apart from the history, which has its own rules.

pub spec fn changes_only_pieces(was: State, now: State) -> Bool {
  identical(now, State { ..was, pieces: now.pieces, events: now.events })
}

pub spec fn changes_only_services(was: State, now: State) -> Bool {
  identical(now, State { ..was, services: now.services, events: now.events })
}

pub spec fn sets_piece(was: State, now: State, id: Text, row: SavedPiece?) -> Bool {
  now.pieces.row(id) == row
    and now.pieces.differs_only_at(was.pieces, id)
    and changes_only_pieces(was, now)
}

pub spec fn sets_service(was: State, now: State, id: Text, row: SavedService?) -> Bool {
  now.services.row(id) == row
    and now.services.differs_only_at(was.services, id)
    and changes_only_services(was, now)
}

pub spec fn sets_plan(was: State, now: State, id: Text, row: SavedPlan?) -> Bool {
  now.plans.row(id) == row
    and now.plans.differs_only_at(was.plans, id)
    and identical(now, State { ..was, plans: now.plans })
}

pub spec fn sets_status(was: State, now: State, id: Text, status: SavedStatus) -> Bool {
  was.pieces.row(id) is some(saved) and sets_piece(was, now, id, SavedPiece { ..saved, status })
}

pub spec fn sets_shut_down(was: State, now: State, id: Text, shut_down: Stamp?) -> Bool {
  was.services.row(id) is some(saved)
    and sets_service(was, now, id, SavedService { ..saved, shut_down })
}
