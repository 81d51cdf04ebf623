// What a service may need. Each refusal names what's in the way.
import calls
import ./history
import ./state { SavedService, State }

// They're all listed, and unless the service has been shut down, they're all running.
pub spec fn are_available(db: State, row: SavedService) -> Bool {
  every id in row.details.needed_ids {
    db.services.row(id) is some(needed) and (needed.shut_down is none or row.shut_down is not none)
  }
}

pub fn check_available(db: State, saved: SavedService) {
  claim succeeds == are_available(db, saved)

  name = saved.details.name
  for id in saved.details.needed_ids {
    needed = db.services.get(id) else {
      gone = history.last_name_of(db, id) else "A service"
      fail calls.invalid("{gone} has been deleted, so {name} can't need it.")
    }

    if needed.shut_down is not none and saved.shut_down is none {
      fail calls.invalid(
        "{needed.details.name} has been shut down, so {name} can't run while needing it."
      )
    }
  }
}
