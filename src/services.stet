// The paid services behind the pieces.
import calls { Edit, Seen }
import server/backend { Tx }
import ../share/names { name_key }
import ../share/service { Service, ServiceDetails }
import ./access
import ./depending { any_leads_to, is_held, only_what_is_needed_is_led_to, own_needs_dont_matter }
import ./effects { is_by_developer, sets_service }
import ./history
import ./inventory { is_service_as_saved, shown_service }
import ./needs { are_available }
import ./state { SavedService, State }

export mutation add(edit db: State, edit tx: Tx, details: ServiceDetails) -> Text {
  claim if is_by_developer(old tx) and may_add(old db, details) { succeeds }
  claim if succeeds { adds(old db, db, result, details) }

  add_one(edit db, edit tx, details)
}

// Returns its id.
pub fn add_one(edit db: State, edit tx: Tx, details: ServiceDetails) -> Text {
  claim if is_by_developer(old tx) and may_add(old db, details) { succeeds }
  claim if succeeds { adds(old db, db, result, details) }

  access.permit(tx, :develop)
  id = tx.new_id()
  check_name_is_free(db, id, details.name)
  added = SavedService { details }
  needs.check_available(db, added)
  db.services.insert(id, added)
  proof own_needs_dont_matter(
    (old db).services.contents(),
    db.services.contents(),
    details.needed_ids,
    id,
  )
  needs.check_no_loop(db, id)
  history.note_service(edit db, edit tx, id, details.name, :added)
  id
}

// `State.invariants` keeps the deeper needs listed, but a proof starts from any rows at all.
spec fn may_add(db: State, details: ServiceDetails) -> Bool {
  may_list(db, SavedService { details }, none) and every id: Text {
    if any_leads_to(db.services.contents(), details.needed_ids, id) { db.services.has(id) }
  }
}

// What it needs is available, and no service has its name, apart from the one that it would
// replace.
spec fn may_list(db: State, row: SavedService, replaced_id: Text?) -> Bool {
  are_available(db, row) and every id: Text {
    if db.services.row(id) is some(other) and some(id) != replaced_id {
      name_key(other.details.name) != name_key(row.details.name)
    }
  }
}

pub spec fn adds(was: State, now: State, id: Text, details: ServiceDetails) -> Bool {
  not was.services.has(id) and sets_service(was, now, id, SavedService { details, shut_down: none })
}

export mutation update(
  edit db: State,
  edit tx: Tx,
  id: Text,
  change: Edit<ServiceDetails>,
) -> ServiceDetails {
  claim if is_by_developer(old tx)
      and (old db).services.row(id) is some(was)
      and change.over(was.details) returns typed
      and may_list(old db, SavedService { ..was, details: typed }, id) {
    makes_a_loop = any_leads_to((old db).services.contents(), typed.needed_ids, id)
    keeps_its_needs = was.details.needed_ids.all(it => typed.needed_ids.has(it))
    succeeds == (not makes_a_loop and (keeps_its_needs or not is_held(old db, id)))
  }

  claim if succeeds {
    (old db).services.row(id) is some(was)
      and result == change.over(was.details)
      and sets_service(old db, db, id, SavedService { ..was, details: result })
  }

  saved = access.service(db, tx, id)
  details = change.over(saved.details)
  check_name_is_free(db, id, details.name)
  needs.check_none_cut_off(db, id, saved.details, details)
  edited = SavedService { ..saved, details }
  needs.check_available(db, edited)
  db.services.put(id, edited)
  proof own_needs_dont_matter(
    (old db).services.contents(),
    db.services.contents(),
    details.needed_ids,
    id,
  )
  needs.check_no_loop(db, id)
  if details != saved.details {
    history.note_service(edit db, edit tx, id, details.name, :edited)
  }

  details
}

// This is for a service that was listed by mistake.
export mutation delete(edit db: State, edit tx: Tx, seen: Seen<Service>) {
  spec is_unlisted = every key: Text {
    if (old db).pieces.row(key) is some(it) { not it.details.service_ids.has(seen.value.id) }
  }

  spec is_unneeded = every key: Text {
    if (old db).services.row(key) is some(it) { not it.details.needed_ids.has(seen.value.id) }
  }

  claim succeeds
    == (is_by_developer(old tx)
      and is_service_as_saved(seen.value, old db)
      and is_unlisted
      and is_unneeded)
  claim if succeeds { sets_service(old db, db, seen.value.id, none) }

  id = seen.value.id
  saved = access.service(db, tx, id)
  if db.pieces.all().values().first_where(piece => piece.details.service_ids.has(id))
      is some(lister) {
    fail calls.invalid(
      "“{lister.details.title}” lists {saved.details.name}, so it can't be deleted."
    )
  }

  if db.services.all().values().first_where(it => it.needs(id)) is some(needer) {
    fail calls.invalid(
      "{needer.details.name} needs {saved.details.name}, so that can't be deleted."
    )
  }

  seen.check_unchanged(shown_service(db, id, saved))
  proof only_what_is_needed_is_led_to(db.services.contents(), id)
  prove not is_held(db, id)
  db.services.remove(id)
  history.note_service(edit db, edit tx, id, saved.details.name, :deleted)
}

fn check_name_is_free(db: State, id: Str, name: Str) {
  (other_id, other) = db.services.find(it => it.name, name_key(name)) else return
  if other_id != id {
    fail calls.invalid("There's already a service called {other.details.name}.", field: "name")
  }
}
