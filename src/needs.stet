// What a service may need. Each refusal names what's in the way.
import calls
import ../share/service { ServiceDetails }
import ./depending { first_leading_to, holder_of, is_held, is_in_a_loop, needs_itself }
import ./history
import ./state { SavedService, State }

// They're all listed, and unless the service has been shut down, they're all running.
pub spec fn are_available(db: State, row: SavedService) -> Bool {
  every id in row.details.needed_ids {
    db.services.row(id) is some(needed) and (needed.shut_down is none or row.shut_down is not none)
  }
}

pub fn check_available(db: State, saved: SavedService) {
  claim succeeds == are_available(db, saved)

  name = saved.details.name
  for id in saved.details.needed_ids {
    needed = db.services.get(id) else {
      gone = history.last_subject(db, id)?.name else "A service"
      fail calls.invalid("{gone} has been deleted, so {name} can't need it.")
    }

    if needed.shut_down is not none and saved.shut_down is none {
      fail calls.invalid(
        "{needed.details.name} has been shut down, so {name} can't run while needing it."
      )
    }
  }
}

// Call this after putting the row in `db`. A refusal saves nothing.
pub fn check_no_loop(db: State, id: Str) {
  claim succeeds == not needs_itself(db.services.contents(), id)

  if not is_in_a_loop(db, id) { return }
  details = db.services.get(id)?.details else panic("only a listed service has needs")
  name = details.name
  if details.needed_ids.has(id) { fail calls.invalid("{name} can't need itself.") }
  way_back =
    first_leading_to(db, details.needed_ids, id) else panic("a loop starts with one of its needs")
  other = db.services.get(way_back) else panic("only a listed service has needs")
  fail calls.invalid(
    "{name} can't need {other.details.name}, which needs {name}, directly or through others."
  )
}

// Otherwise a developer could cut a service off from a protected piece, and then shut it down.
pub fn check_none_cut_off(db: State, id: Str, was: ServiceDetails, now: ServiceDetails) {
  claim succeeds == (was.needed_ids.all(it => now.needed_ids.has(it)) or not is_held(db, id))

  lost_id = was.needed_ids.first_where(it => not now.needed_ids.has(it)) else return
  holder = holder_of(db, id) else return
  lost = db.services.get(lost_id) else panic("a needed service isn't deleted")
  fail calls.invalid(
    "“{holder.details.title}” is protected and depends on {was.name}, so that has to keep needing {lost.details.name}."
  )
}
