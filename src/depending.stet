// Follows the saved services' needs to any depth. The rules and the mutations both call this, which
// is safe since each answer is proved.
import graph
import ../share/reach
import ./state { SavedPiece, SavedService, State }

pub spec fn needs(services: SpecMap<Text, SavedService>, id: Text, needed_id: Text) -> Bool {
  services.get(id) is some(it) and it.details.needed_ids.has(needed_id)
}

// Whether `to` is one of the `starts`, or is needed by one at any depth.
pub spec fn lead_to(services: SpecMap<Text, SavedService>, starts: [Text], to: Text) -> Bool {
  any start in starts { reach.leads_to(start, to, (a, b) => needs(services, a, b)) }
}

pub spec fn needs_itself(services: SpecMap<Text, SavedService>, id: Text) -> Bool {
  services.get(id) is some(it) and lead_to(services, it.details.needed_ids, id)
}

// Whether a protected piece depends on it.
pub spec fn is_held(db: State, id: Text) -> Bool {
  any key: Text {
    db.pieces.row(key) is some(piece)
      and piece.status is :protected(_, _)
      and lead_to(db.services.contents(), piece.details.service_ids, id)
  }
}

// Returns these services, and all that they need.
pub fn reached_from(db: State, starts: [Text]) -> Set<Text> {
  claim every id: Text {
    result.has(id) == lead_to(db.services.contents(), starts, id)
  }

  found = graph.reachable(starts, id => db.services.get(id)?.details.needed_ids else [])
  proof reach.search_is_exact(found, starts, (a, b) => needs(db.services.contents(), a, b))
  found
}

pub fn is_in_a_loop(db: State, id: Str) -> Bool {
  claim result == needs_itself(db.services.contents(), id)

  db.services.get(id) is some(saved) and reached_from(db, saved.details.needed_ids).has(id)
}

// Returns a protected piece that depends on this service.
pub fn holder_of(db: State, id: Str) -> SavedPiece? {
  claim (result is not none) == is_held(db, id)

  protected = db.pieces.all().values().filter(it => it.is_protected())
  listed = Set.of(protected.flat_map(it => it.details.service_ids)).keys()
  way_in = try listed.first_where(it => reached_from(db, [it]).has(id))
  protected.first_where(it => it.details.service_ids.has(way_in))
}
