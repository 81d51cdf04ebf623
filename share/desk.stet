// All of the desk's services and pieces. The page works out each of its figures from one of these,
// so they always agree with one another.
import graph
import ./piece { Piece, listing_any }
import ./proofs/lists { filter_twice }
import ./reach
import ./service { Service }

// The services are in order of their names, and the pieces of their titles. Neither list repeats an
// id, so no cost is counted twice, and a tick stands for just one piece.
pub data Desk { services: List<Service>, pieces: List<Piece> }
  where are_distinct(services.map(it => it.id)) and are_distinct(pieces.map(it => it.id))

fn are_distinct(ids: [Text]) -> Bool {
  claim result == ids.all_distinct(id => id)

  Set.of(ids).size == ids.size
}

// ## What depends on what

pub spec fn needs_among(services: [Service], id: Text, needed_id: Text) -> Bool {
  any it in services { it.id == id and it.details.needed_ids.has(needed_id) }
}

// Whether they're the same service, or the first needs the second at any depth.
pub spec fn Desk.leads_to(self, from: Text, to: Text) -> Bool {
  reach.leads_to(from, to, (a, b) => needs_among(@services, a, b))
}

// A piece uses, or depends on, the services that it lists and all that those need, even if it's
// frozen.
pub spec fn Desk.uses(self, piece: Piece, service_id: Text) -> Bool {
  opaque
  any listed in piece.details.service_ids { @leads_to(listed, service_id) }
}

// Returns the ids of the services that any of these pieces uses.
pub fn Desk.used_by(self, pieces: [Piece]) -> Set<Text> {
  claim every id: Text {
    result.has(id) == any piece in pieces { @uses(piece, id) }
  }

  listed = pieces.flat_map(it => it.details.service_ids)
  needs = Map.of(@services, it => (it.id, it.details.needed_ids))
  found = graph.reachable(listed, id => needs.get(id) else [])
  proof reach.search_is_exact(found, listed, (a, b) => needs_among(@services, a, b))
  found
}

// Returns these services and all that need them, at any depth. A piece uses one of these services
// exactly when it lists one of those.
pub fn Desk.ways_to(self, service_ids: [Text]) -> Set<Text> {
  claim every id: Text {
    result.has(id) == any it in service_ids { @leads_to(id, it) }
  }

  needers = needers_by_id(@services)
  found = graph.reachable(service_ids, id => needers.get(id) else [])
  proof reach.backward_search_is_exact(found, service_ids, (a, b) => needs_among(@services, a, b))
  found
}

fn needers_by_id(services: [Service]) -> Map<Text, List<Text>> {
  claim every id: Text {
    every needed_id: Text {
      is_under(result, needed_id, id) == needs_among(services, id, needed_id)
    }
  }

  var needers = Map<Text, List<Text>>()
  for at, service in services {
    invariant every id: Text {
      every needed_id: Text {
        is_under(needers, needed_id, id) == needs_among(services[..at], id, needed_id)
      }
    }

    spec earlier = needers
    for done, needed in service.details.needed_ids {
      invariant every id: Text {
        every needed_id: Text {
          is_under(needers, needed_id, id)
            == (is_under(earlier, needed_id, id)
              or (id == service.id and service.details.needed_ids[..done].has(needed_id)))
        }
      }

      needers.get_or_insert(needed, []).push(service.id)
    }
  }

  needers
}

spec fn is_under(lists: Map<Text, List<Text>>, key: Text, id: Text) -> Bool {
  lists.get(key) is some(ids) and ids.has(id)
}

// Whether listing one of `ways` is just what it takes for a piece to use this service.
pub spec fn Desk.are_ways_to(self, ways: Set<Text>, service_id: Text) -> Bool {
  every piece: Piece { piece.lists_any(ways) == @uses(piece, service_id) }
}

pub fn Desk.ways_to_one(self, service_id: Str) -> Set<Text> {
  claim @are_ways_to(result, service_id)

  ways = @ways_to([service_id])
  prove every id: Text { ways.has(id) == @leads_to(id, service_id) }
  ways
}

pub fn Desk.live_pieces_using_any(self, services: [Service]) -> List<Piece> {
  claim every piece: Piece {
    result.has(piece)
      == (@pieces.has(piece) and piece.is_live() and any it in services { @uses(piece, it.id) })
  }

  ways = @ways_to(services.map(it => it.id))
  prove every id: Text {
    ways.has(id) == any it in services { @leads_to(id, it.id) }
  }

  prove every piece in @pieces {
    piece.lists_any(ways) == any it in services { @uses(piece, it.id) }
  }

  listing_any(@pieces, ways).filter(piece => piece.is_live())
}

pub fn Desk.pieces_using(self, service_id: Str) -> List<Piece> {
  claim result == @pieces.filter(piece => @uses(piece, service_id))

  listing_any(@pieces, @ways_to_one(service_id))
}

pub fn Desk.live_pieces_using(self, service_id: Str) -> List<Piece> {
  claim result == @pieces.filter(piece => piece.is_live() and @uses(piece, service_id))

  proof filter_twice(
    @pieces,
    it => @uses(it, service_id),
    it => it.is_live(),
    it => it.is_live() and @uses(it, service_id),
  )
  @pieces_using(service_id).filter(piece => piece.is_live())
}

// These leave out any that only reach it through another service.
pub fn Desk.live_pieces_listing(self, service_id: Str) -> List<Piece> {
  @pieces.filter(piece => piece.is_live() and piece.lists(service_id))
}

pub fn Desk.listed_by(self, piece: Piece) -> List<Service> {
  @services.filter(service => piece.lists(service.id))
}

pub fn Desk.used_only_indirectly_by(self, piece: Piece) -> List<Service> {
  used = @used_by([piece])
  @services.filter(service => used.has(service.id) and not piece.lists(service.id))
}

pub fn Desk.directly_needing(self, service_id: Str) -> List<Service> {
  @services.filter(service => service.needs(service_id))
}

// This leaves out any that only need it through another service.
pub fn Desk.running_services_needing(self, service_id: Str) -> List<Service> {
  claim result
    == @services.filter(it => it.shut_down is none and it.details.needed_ids.has(service_id))

  @services.filter(service => service.is_running() and service.needs(service_id))
}
