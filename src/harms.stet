// What must never happen to the pieces, at any depth. The rules in state.stet each look at one
// change to one row, so these say what they add up to.
part proofs/harms

import ../share/reach
import ./depending { any_leads_to, is_held, leads_to, needs, needs_itself }
import ./state { SavedService, State }

pub spec fn is_sound(db: State) -> Bool {
  lists_running_services(db) and has_available_needs(db) and has_no_loop(db)
}

spec fn is_running(db: State, id: Text) -> Bool {
  db.services.row(id) is some(it) and it.shut_down is none
}

pub spec fn lists_running_services(db: State) -> Bool {
  every key: Text {
    if db.pieces.row(key) is some(piece) and piece.status is not :frozen(_) {
      every id in piece.details.service_ids { is_running(db, id) }
    }
  }
}

pub spec fn has_available_needs(db: State) -> Bool {
  every key: Text {
    if db.services.row(key) is some(service) {
      every id in service.details.needed_ids {
        db.services.has(id) and (is_running(db, id) or service.shut_down is not none)
      }
    }
  }
}

pub spec fn has_no_loop(db: State) -> Bool {
  opaque
  every id: Text { not needs_itself(db.services.contents(), id) }
}

pub proof fn new_state_is_sound() { claim is_sound(State {}) }

// So nothing that a live piece depends on has been shut down or deleted.
pub proof fn live_pieces_keep_working(db: State, key: Text, id: Text) {
  require is_sound(db)

  claim if db.pieces.row(key) is some(piece)
      and piece.status is not :frozen(_)
      and any_leads_to(db.services.contents(), piece.details.service_ids, id) {
    is_running(db, id)
  }

  needs_of_running_services_run(db.services.contents(), id)
}

// Each piece that was protected still depends on all that it did.
pub spec fn cuts_nothing_off(before: State, after: State) -> Bool {
  every key: Text {
    every id: Text {
      if before.pieces.row(key) is some(was)
          and was.status is :protected(_, _)
          and any_leads_to(before.services.contents(), was.details.service_ids, id) {
        after.pieces.row(key) is some(now)
          and any_leads_to(after.services.contents(), now.details.service_ids, id)
      }
    }
  }
}
