// The paid services behind the pieces.
import calls { Edit, Seen }
import server/backend { Tx }
import ../share/service { Service, ServiceDetails }
import ./access
import ./history
import ./inventory { shown_service }
import ./state { SavedService, State, name_key }

export mutation add(edit db: State, edit tx: Tx, details: ServiceDetails) -> Text {
  add_one(edit db, edit tx, details)
}

// Returns its id.
pub fn add_one(edit db: State, edit tx: Tx, details: ServiceDetails) -> Text {
  access.permit(tx, :develop)
  id = tx.new_id()
  check_name_is_free(db, id, details.name)
  db.services.insert(id, SavedService { details })
  history.note_service(edit db, edit tx, id, details.name, :added)
  id
}

export mutation update(
  edit db: State,
  edit tx: Tx,
  id: Text,
  change: Edit<ServiceDetails>,
) -> ServiceDetails {
  saved = access.service(db, tx, id)
  details = change.over(saved.details)
  check_name_is_free(db, id, details.name)
  db.services.put(id, SavedService { ..saved, details })
  if details != saved.details {
    history.note_service(edit db, edit tx, id, details.name, :edited)
  }

  details
}

// This is for a service that was listed by mistake.
export mutation delete(edit db: State, edit tx: Tx, seen: Seen<Service>) {
  id = seen.value.id
  saved = access.service(db, tx, id)
  if db.pieces.all().values().first_where(piece => piece.details.service_ids.has(id))
      is some(lister) {
    fail calls.invalid(
      "“{lister.details.title}” lists {saved.details.name}, so it can't be deleted."
    )
  }

  seen.check_unchanged(shown_service(db, id, saved))
  db.services.remove(id)
  history.note_service(edit db, edit tx, id, saved.details.name, :deleted)
}

fn check_name_is_free(db: State, id: Str, name: Str) {
  (other_id, other) = db.services.find(it => it.name, name_key(name)) else return
  if other_id != id {
    fail calls.invalid("There's already a service called {other.details.name}.", field: "name")
  }
}
