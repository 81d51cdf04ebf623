// What the desk would save by freezing a ticked set of pieces.
import ./desk { Desk, needs_among }
import ./piece { Piece, total_hours }
import ./proofs/lists { count_is_higher, filter_twice }
import ./reach
import ./service { Service, total_cost }
import ./units { Hours, Usd }

pub data Preview {
  pieces: List<Piece>,  // The ticked pieces that can be frozen.
  hours: Hours,
  freed: List<Service>,
  monthly_saving: Usd,
}

// `ticked` has the ids of pieces. One that has since been protected, frozen or deleted is ignored.
pub fn preview(desk: Desk, ticked: Set<Text>) -> Preview {
  claim result.freed == desk.services.filter(service => counts_as_saved(desk, ticked, service))
  claim result.monthly_saving == result.freed.sum(service => service.details.monthly_cost)
  claim result.pieces == desk.pieces.filter(it => it.status is :freezable and ticked.has(it.id))
  claim result.hours == result.pieces.sum(piece => piece.details.hours)

  // Someone who acts on a preview breaks no piece that stays interactive.
  claim every service in result.freed {
    every piece in desk.pieces {
      if piece.status is :protected(_, _)
          or (piece.status is :freezable and not ticked.has(piece.id)) {
        not desk.uses(piece, service.id)
      }
    }
  }

  chosen = desk.pieces.filter(piece => is_chosen(piece, ticked))
  staying = desk.pieces.filter(piece => piece.is_live() and not is_chosen(piece, ticked))
  (touched, kept) = (desk.used_by(chosen), desk.used_by(staying))

  // Without this step, the first claim takes a long search, which a small edit can lose.
  prove every it in desk.services {
    counts_as_saved(desk, ticked, it)
      == (it.is_running() and touched.has(it.id) and not kept.has(it.id))
  }

  freed = desk.services.filter(it => it.is_running() and touched.has(it.id) and not kept.has(it.id))
  Preview { hours: total_hours(chosen), monthly_saving: total_cost(freed), pieces: chosen, freed }
}

// The spec's rule. A service that no live piece uses is no thanks to the set, so it isn't counted.
pub spec fn counts_as_saved(desk: Desk, ticked: Set<Text>, service: Service) -> Bool {
  service.shut_down is none
    and (any piece in desk.pieces { is_live_and_uses(desk, piece, service) })
    and (every piece in desk.pieces {
      if is_live_and_uses(desk, piece, service) {
        ticked.has(piece.id) and piece.status is :freezable
      }
    })
}

pub spec fn is_live_and_uses(desk: Desk, piece: Piece, service: Service) -> Bool {
  piece.status is not :frozen(_) and desk.uses(piece, service.id)
}

fn is_chosen(piece: Piece, ticked: Set<Text>) -> Bool {
  piece.is_freezable() and ticked.has(piece.id)
}

// The services that a plan's frozen pieces have left unused, and that the desk still pays for.
pub fn ready_to_shut_down(desk: Desk, planned: Set<Text>) -> List<Service> {
  claim result == desk.services.filter(service => is_ready(desk, planned, service))

  // Someone who acts on this breaks no live piece, whether or not it's in the plan.
  claim every service in result {
    every piece in desk.pieces {
      if desk.uses(piece, service.id) { piece.status is :frozen(_) }
    }
  }

  // Nothing is counted both here and as still to save.
  claim every service in result { not counts_as_saved(desk, planned, service) }

  touched = desk.used_by(desk.pieces.filter(piece => planned.has(piece.id)))
  kept = desk.used_by(desk.pieces.filter(piece => piece.is_live()))
  prove every it in desk.services {
    is_ready(desk, planned, it) == (it.is_running() and touched.has(it.id) and not kept.has(it.id))
  }

  desk.services.filter(it => it.is_running() and touched.has(it.id) and not kept.has(it.id))
}

spec fn is_ready(desk: Desk, planned: Set<Text>, service: Service) -> Bool {
  service.shut_down is none
    and (any piece in desk.pieces { planned.has(piece.id) and desk.uses(piece, service.id) })
    and (every piece in desk.pieces { not is_live_and_uses(desk, piece, service) })
}

// Puts each service before any that it needs, at any depth.
pub fn in_shutdown_order(desk: Desk, services: [Service]) -> List<Service> {
  claim is_permutation(result, services)

  // No order would do for a loop, but the server never saves one.
  claim every later in 0..result.size {
    every earlier in 0..later {
      if desk.leads_to(result[later].id, result[earlier].id) {
        desk.leads_to(result[earlier].id, result[later].id)
      }
    }
  }

  // Whatever leads to a service leads to its needs too, so each of those has a higher count.
  counted = services.map(it => (count_leading_to(desk, services, it), it))
  prove every first in services {
    every second in services {
      if desk.leads_to(first.id, second.id) and not desk.leads_to(second.id, first.id) {
        services.count(it => desk.leads_to(it.id, first.id))
          < services.count(it => desk.leads_to(it.id, second.id))
      }
    }
  } by {
    more_lead_to_a_need(desk, services, first, second)
  }

  counted.sorted_by(it => it.0).map(it => it.1)
}

fn count_leading_to(desk: Desk, services: [Service], service: Service) -> Int {
  claim result == services.count(it => desk.leads_to(it.id, service.id))

  ways = desk.ways_to([service.id])
  services.count(it => ways.has(it.id))
}

proof fn more_lead_to_a_need(desk: Desk, services: [Service], first: Service, second: Service) {
  require services.has(second) and desk.leads_to(first.id, second.id)
  require not desk.leads_to(second.id, first.id)

  claim services.count(it => desk.leads_to(it.id, first.id))
    < services.count(it => desk.leads_to(it.id, second.id))

  reach.leads_to_itself(second.id, (a, b) => needs_among(desk.services, a, b))
  prove every it in services {
    if desk.leads_to(it.id, first.id) { desk.leads_to(it.id, second.id) }
  } by {
    reach.routes_join(it.id, first.id, second.id, (a, b) => needs_among(desk.services, a, b))
  }

  count_is_higher(
    services,
    it => desk.leads_to(it.id, first.id),
    it => desk.leads_to(it.id, second.id),
  )
}

// A service that the ticked pieces use, but that others would keep running.
pub data NearMiss { service: Service, staying: List<Piece> }

pub fn NearMiss.is_held(self) -> Bool {
  claim result == any piece in @staying { piece.status is :protected(_, _) }

  @staying.any(piece => piece.is_protected())
}

// Those that are the least work away come first, and those that a protection holds come last.
pub fn near_misses(desk: Desk, ticked: Set<Text>) -> List<NearMiss> {
  claim is_permutation(
    result.map(miss => miss.service),
    desk.services.filter(service => is_still_paid_for(desk, ticked, service)),
  )
  claim every miss in result {
    miss.staying == desk.pieces.filter(piece => keeps_running(desk, piece, ticked, miss.service))
  }

  claim every i in 1..result.size { may_precede(result[i - 1], result[i]) }

  touched = desk.used_by(desk.pieces.filter(piece => is_chosen(piece, ticked)))
  var misses = List<NearMiss>()
  for at, service in desk.services {
    invariant misses.map(miss => miss.service)
      == desk.services[..at].filter(it => is_still_paid_for(desk, ticked, it))
    invariant every miss in misses {
      miss.staying == desk.pieces.filter(piece => keeps_running(desk, piece, ticked, miss.service))
    }

    prove touched.has(service.id) == any piece in desk.pieces {
      is_live_and_uses(desk, piece, service) and not keeps_running(desk, piece, ticked, service)
    }

    if not touched.has(service.id) { continue }
    staying = staying_on(desk, ticked, service)
    prove is_still_paid_for(desk, ticked, service) == not staying.is_empty()
    if not staying.is_empty() { misses.push(NearMiss { service, staying }) }
  }

  misses.sorted_by(miss => (miss.is_held(), total_hours(miss.staying)))
}

fn staying_on(desk: Desk, ticked: Set<Text>, service: Service) -> List<Piece> {
  claim result == desk.pieces.filter(piece => keeps_running(desk, piece, ticked, service))

  proof filter_twice(
    desk.pieces,
    it => it.is_live() and desk.uses(it, service.id),
    it => not is_chosen(it, ticked),
    it => keeps_running(desk, it, ticked, service),
  )
  desk.live_pieces_using(service.id).filter(it => not is_chosen(it, ticked))
}

// A piece that would be frozen uses it, and yet its cost isn't saved.
spec fn is_still_paid_for(desk: Desk, ticked: Set<Text>, service: Service) -> Bool {
  (any piece in desk.pieces {
    is_live_and_uses(desk, piece, service) and not keeps_running(desk, piece, ticked, service)
  }) and (any piece in desk.pieces { keeps_running(desk, piece, ticked, service) })
}

spec fn keeps_running(desk: Desk, piece: Piece, ticked: Set<Text>, service: Service) -> Bool {
  is_live_and_uses(desk, piece, service)
    and (piece.status is :protected(_, _) or not ticked.has(piece.id))
}

spec fn may_precede(first: NearMiss, second: NearMiss) -> Bool {
  if first.is_held() == second.is_held() {
    first.staying.sum(it => it.details.hours) <= second.staying.sum(it => it.details.hours)
  } else {
    second.is_held()
  }
}

// "Tick the rest" keeps its promise, and no ticks at all would save a service that's shown as held.
pub proof fn ticking_the_rest(desk: Desk, ticked: Set<Text>, more: Set<Text>, miss: NearMiss) {
  require near_misses(desk, ticked).has(miss) and miss.service.shut_down is none
  require every id in ticked { more.has(id) }

  claim not preview(desk, ticked).freed.has(miss.service)
  claim preview(desk, more).freed.has(miss.service)
    == (not miss.is_held() and every piece in miss.staying { more.has(piece.id) })

  prove desk.services.has(miss.service) and is_still_paid_for(desk, ticked, miss.service)
  prove miss.staying
    == desk.pieces.filter(piece => keeps_running(desk, piece, ticked, miss.service))
  prove preview(desk, more).freed.has(miss.service) == counts_as_saved(desk, more, miss.service)
}
