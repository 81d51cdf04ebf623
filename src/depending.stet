// Follows the saved services' needs to any depth. The rules and the mutations both call this, which
// is safe since each answer is proved.
part proofs/depending

import graph
import ../share/reach
import ./state { SavedPiece, SavedService, State }

pub spec fn needs(services: SpecMap<Text, SavedService>, id: Text, needed_id: Text) -> Bool {
  services.get(id) is some(it) and it.details.needed_ids.has(needed_id)
}

// Whether they're the same service, or the first needs the second at any depth.
pub spec fn leads_to(services: SpecMap<Text, SavedService>, from: Text, to: Text) -> Bool {
  reach.leads_to(from, to, (a, b) => needs(services, a, b))
}

// Whether a piece that lists `starts` would use `to`.
pub spec fn any_leads_to(services: SpecMap<Text, SavedService>, starts: [Text], to: Text) -> Bool {
  any start in starts { leads_to(services, start, to) }
}

pub spec fn needs_itself(services: SpecMap<Text, SavedService>, id: Text) -> Bool {
  services.get(id) is some(it) and any_leads_to(services, it.details.needed_ids, id)
}

// Whether a protected piece depends on it.
pub spec fn is_held(db: State, id: Text) -> Bool {
  any key: Text {
    db.pieces.row(key) is some(piece)
      and piece.status is :protected(_, _)
      and any_leads_to(db.services.contents(), piece.details.service_ids, id)
  }
}

// Returns these services, and all that they need.
fn reached_from(db: State, starts: [Text]) -> Set<Text> {
  claim every id: Text {
    result.has(id) == any_leads_to(db.services.contents(), starts, id)
  }

  found = graph.reachable(starts, id => db.services.get(id)?.details.needed_ids else [])
  proof search_is_exact(found, db.services.contents(), starts)
  found
}

pub fn is_in_a_loop(db: State, id: Str) -> Bool {
  claim result == needs_itself(db.services.contents(), id)

  db.services.get(id) is some(saved) and reached_from(db, saved.details.needed_ids).has(id)
}

// Returns a protected piece that depends on this service.
pub fn holder_of(db: State, id: Str) -> SavedPiece? {
  claim (result is not none) == is_held(db, id)

  protected = db.pieces.all().values().filter(it => it.is_protected())
  proof holders_are_listed(db, protected, id)
  listed = services_listed_by(protected)
  prove is_held(db, id) == any it in listed { leads_to(db.services.contents(), it, id) }
  way_in = try first_leading_to(db, listed, id)
  protected.first_where(it => it.details.service_ids.has(way_in))
}

// Gives each one once, since there may be far fewer services than pieces.
fn services_listed_by(pieces: [SavedPiece]) -> List<Text> {
  claim every id in result {
    any piece in pieces { piece.details.service_ids.has(id) }
  }

  claim every piece in pieces {
    every id in piece.details.service_ids { result.has(id) }
  }

  Set.of(pieces.flat_map(it => it.details.service_ids)).keys()
}

pub fn first_leading_to(db: State, starts: [Text], id: Str) -> Text? {
  claim if result is some(start) {
    starts.has(start) and leads_to(db.services.contents(), start, id)
  } else {
    every start in starts { not leads_to(db.services.contents(), start, id) }
  }

  for at, start in starts {
    invariant every earlier in starts[..at] { not leads_to(db.services.contents(), earlier, id) }

    if reached_from(db, [start]).has(id) { return start }
  }

  none
}
