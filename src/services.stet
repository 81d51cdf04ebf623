// The paid services behind the pieces.
import calls
import unicode
import server/backend { Tx, User }
import ../share/service { Service, ServiceDetails }
import ./access
import ./state { SavedService, State }

export query list(user: User, db: State) -> List<Service> {
  access.all_services(db, user).map(((id, saved)) => Service { id, details: saved.details })
}

export mutation add(edit db: State, edit tx: Tx, details: ServiceDetails) -> Text {
  access.permit(tx, :develop)
  id = tx.new_id()
  check_name_is_free(db, id, details.name)
  db.services.insert(id, SavedService { details })
  id
}

fn check_name_is_free(db: State, id: Str, name: Str) {
  (other_id, other) = db.services.find(it => it.name, unicode.name_key(name)) else return
  if other_id != id {
    fail calls.invalid("There's already a service called {other.details.name}.", field: "name")
  }
}
