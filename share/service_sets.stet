// Finds the best set of a few services to free, by trying every one.
//
// Each set has a number, with a bit for each service. The last service has the lowest bit.
part proofs/service_sets

import ./desk { Desk }
import ./piece { Piece, total_hours }
import ./service { Service, total_cost }
import ./units { Hours, Usd }

// Each further service would double the time that the page is kept waiting.
pub const max_services = 16

// Returns the costliest set whose pieces fit the hours, and of those that tie, the quickest.
pub fn best_set(
  desk: Desk,
  services: [Service],
  live_pieces: [Piece],
  budget: Hours,
) -> List<Service> {
  proved require services.size <= max_services
  claim is_chosen_from(result, services)
  claim result.is_empty() or hours_to_free(desk, result, live_pieces) <= budget
  claim is_best_of(desk, result, services, live_pieces, budget)

  hours =
    hours_of_each_set(desk, services, services.map(it => desk.ways_to_one(it.id)), live_pieces)
  var best = 0, best_cost: Usd = 0
  proof first_set_is_empty(services)
  for number in 0..hours.size {
    invariant 0 <= best < hours.size and (best == 0 or hours[best] <= budget)
    invariant best_cost == cost_of(members(services, best))
    invariant every tried in 0..number {
      is_no_better(desk, members(services, tried), members(services, best), live_pieces, budget)
    }

    if hours[number] > budget { continue }
    cost = total_cost(set_numbered(services, number))
    if cost > best_cost or (cost == best_cost and hours[number] < hours[best]) {
      best = number
      best_cost = cost
    }
  }

  prove every other: List<Service> {
    members(services, number_of(services, other)) == services.filter(it => other.has(it))
  }

  proof members_are_chosen(services, best)
  set_numbered(services, best)
}

pub spec fn cost_of(set: [Service]) -> Usd { set.sum(it => it.details.monthly_cost) }

pub spec fn hours_to_free(desk: Desk, set: [Service], live_pieces: [Piece]) -> Hours {
  live_pieces
    .filter(piece => set.any(it => desk.uses(piece, it.id)))
    .sum(piece => piece.details.hours)
}

pub spec fn is_best_of(
  desk: Desk,
  set: [Service],
  services: [Service],
  live_pieces: [Piece],
  budget: Hours,
) -> Bool {
  every other: List<Service> {
    is_no_better(desk, services.filter(it => other.has(it)), set, live_pieces, budget)
  }
}

spec fn is_no_better(
  desk: Desk,
  other: [Service],
  best: [Service],
  live_pieces: [Piece],
  budget: Hours,
) -> Bool {
  hours_to_free(desk, other, live_pieces) > budget
    or cost_of(other) < cost_of(best)
    or (cost_of(other) == cost_of(best)
      and hours_to_free(desk, other, live_pieces) >= hours_to_free(desk, best, live_pieces))
}

// The set has no service but these, and its cost counts none of them twice.
pub spec fn is_chosen_from(set: [Service], services: [Service]) -> Bool {
  (every it in set { services.has(it) })
    and cost_of(set) <= cost_of(services.filter(it => set.has(it)))
}

fn set_numbered(services: [Service], number: Int) -> List<Service> {
  claim result == members(services, number)

  last = services.last() else return []
  var set = set_numbered(services[..services.size - 1], number / 2)
  if number % 2 == 1 { set.push(last) }
  set
}

// Adding up the pieces afresh for each set would take too long on a large desk. Splitting them in
// two, by one service after another, looks at each piece just once for each service.
fn hours_of_each_set(
  desk: Desk,
  services: [Service],
  ways: [Set<Text>],
  live_pieces: [Piece],
) -> List<Hours> {
  proved require ways.size == services.size
  proved require every at, it in services { desk.are_ways_to(ways[at], it.id) }

  claim result.size == set_count(services)
  claim every number, hours in result {
    hours == hours_to_free(desk, members(services, number), live_pieces)
  }

  last = services.last() else return [0]
  count = services.size - 1
  (earlier, earlier_ways, ways_to_last) = (services[..count], ways[..count], ways[count])
  on_last = live_pieces.filter(piece => piece.lists_any(ways_to_last))
  all_on_last = total_hours(on_last)
  some_on_last = hours_of_each_set(desk, earlier, earlier_ways, on_last)
  off_last = live_pieces.filter(piece => not piece.lists_any(ways_to_last))
  elsewhere = hours_of_each_set(desk, earlier, earlier_ways, off_last)
  var hours = List<Hours>()
  for number in 0..elsewhere.size {
    invariant hours.size == 2 * number
    invariant every at, it in hours {
      it == hours_to_free(desk, members(services, at), live_pieces)
    }

    proof hours_split(desk, members(earlier, number), last, live_pieces)
    hours.push(elsewhere[number] + some_on_last[number])
    hours.push(elsewhere[number] + all_on_last)
  }

  hours
}
