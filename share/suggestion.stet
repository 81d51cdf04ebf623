// Chooses pieces to freeze in a given number of hours.
//
// Services share pieces, which makes finding the very best set a hard problem. If few services fit,
// this tries every set of them, and otherwise it makes a few good guesses.
part proofs/suggestion

import ./desk { Desk }
import ./piece { Piece, listing_any, total_hours }
import ./proofs/lists { filter_twice }
import ./ranking { Prospect, prospect, ranking, row_is_on_the_desk, saving_per_hour }
import ./savings { Preview, counts_as_saved, is_live_and_uses, preview }
import ./service { Service, total_cost }
import ./service_sets { best_set, cost_of, hours_to_free, is_best_of, is_chosen_from }
import ./units { Hours, Usd }

pub fn suggest(desk: Desk, budget: Hours) -> Preview {
  claim result.hours <= budget or result.pieces.is_empty()
  claim every piece in result.pieces { piece.status is :freezable }
  claim adds_up(result, desk)

  // So the page never says that nothing fits when a paid service would.
  claim result.pieces.is_empty() == (paid_services_that_fit(desk, budget) == 0)

  // Nobody does better by ticking one row of the ranking, even a free service's.
  claim every service in desk.services {
    if fits(service, desk, budget) { result.monthly_saving >= saving_of_row(service, desk) }
  }

  // With few enough services, nobody does better with any ticks at all.
  claim if paid_services_that_fit(desk, budget) <= 16 { is_unbeaten(result, desk, budget) }

  paid = paid_within(desk, budget)
  best = if paid.size <= service_sets.max_services {
    best_of_all(paid, desk, budget)
  } else {
    best_guess(desk, budget)
  }

  proof no_service_is_missed(best, desk, budget)
  best
}

// Whether too many services fit for `suggest` to be sure of the best set.
pub fn is_a_guess(desk: Desk, budget: Hours) -> Bool {
  claim result == (paid_services_that_fit(desk, budget) > 16)

  paid_within(desk, budget).size > service_sets.max_services
}

// Whether these are the hours, the services and the saving that come of freezing just its pieces.
spec fn adds_up(shown: Preview, desk: Desk) -> Bool {
  shown.pieces == desk.pieces.filter(piece => shown.pieces.has(piece))
    and shown.hours == shown.pieces.sum(piece => piece.details.hours)
    and shown.freed == desk.services.filter(service => is_freed_by(shown.pieces, desk, service))
    and shown.monthly_saving == shown.freed.sum(service => service.details.monthly_cost)
}

spec fn is_freed_by(chosen: [Piece], desk: Desk, service: Service) -> Bool {
  service.shut_down is none
    and (any piece in desk.pieces { is_live_and_uses(desk, piece, service) })
    and (every piece in desk.pieces {
      if is_live_and_uses(desk, piece, service) { chosen.has(piece) }
    })
}

spec fn fits(service: Service, desk: Desk, budget: Hours) -> Bool {
  live_pieces = desk.pieces.filter(piece => is_live_and_uses(desk, piece, service))
  service.shut_down is none
    and not live_pieces.is_empty()
    and (every piece in live_pieces { piece.status is :freezable })
    and live_pieces.sum(piece => piece.details.hours) <= budget
}

spec fn paid_services_that_fit(desk: Desk, budget: Hours) -> Int {
  desk.services.count(it => it.details.monthly_cost > 0 and fits(it, desk, budget))
}

// This counts what the row also frees.
spec fn saving_of_row(service: Service, desk: Desk) -> Usd {
  live_pieces = desk.pieces.filter(piece => is_live_and_uses(desk, piece, service))
  desk.services.filter(it => is_freed_by(live_pieces, desk, it)).sum(it => it.details.monthly_cost)
}

// No set that fits saves more, or saves as much in fewer hours.
spec fn is_unbeaten(shown: Preview, desk: Desk, budget: Hours) -> Bool {
  every ticked: Set<Text> {
    ticked_hours(desk.pieces, ticked) > budget
      or ticked_saving(desk, ticked) < shown.monthly_saving
      or (ticked_saving(desk, ticked) == shown.monthly_saving
        and ticked_hours(desk.pieces, ticked) >= shown.hours)
  }
}

spec fn ticked_hours(pieces: [Piece], ticked: Set<Text>) -> Hours {
  pieces.filter(it => it.status is :freezable and ticked.has(it.id)).sum(it => it.details.hours)
}

spec fn ticked_saving(desk: Desk, ticked: Set<Text>) -> Usd {
  desk.services.filter(it => counts_as_saved(desk, ticked, it)).sum(it => it.details.monthly_cost)
}

fn is_paid(service: Service) -> Bool { service.details.monthly_cost > 0 }

fn paid_within(desk: Desk, budget: Hours) -> List<Service> {
  claim result == paid_and_fitting(desk, budget)
  claim result.size == paid_services_that_fit(desk, budget)

  desk.services.filter(it => is_paid(it) and can_be_freed(it, desk, budget))
}

fn can_be_freed(service: Service, desk: Desk, budget: Hours) -> Bool {
  claim result == fits(service, desk, budget)

  service.is_running() and is_within(prospect(desk, service), budget)
}

fn is_within(row: Prospect, budget: Hours) -> Bool {
  row.outlook is :freeable(_) and total_hours(row.live_pieces) <= budget
}

fn ticks_to_free(services: [Service], desk: Desk) -> Set<Text> {
  claim ticks_exactly_pieces_of(services, desk, result)

  needed = desk.live_pieces_using_any(services)
  var ticked = Set<Text>()
  tick(edit ticked, needed)
  ticked
}

// ## Trying every set

fn best_of_all(paid: [Service], desk: Desk, budget: Hours) -> Preview {
  proved require paid == paid_and_fitting(desk, budget) and paid.size <= service_sets.max_services
  claim is_valid_suggestion(result, desk, budget) and is_unbeaten(result, desk, budget)
  claim matches_each_row(result, desk, budget)
  claim if paid.is_empty() { result.pieces.is_empty() }

  set = best_set(desk, paid, desk.pieces.filter(piece => piece.is_live()), budget)
  ticked = ticks_to_free(set, desk)
  best = preview(desk, ticked)
  proof preview_adds_up(best, desk, ticked)
  proof hours_of_a_set(set, desk, budget, ticked)
  proof set_is_saved(set, paid, desk, budget, ticked)
  proof best_set_is_unbeaten(set, best, desk, budget)
  best
}

// ## Guessing

// A guess starts from each of this many of the costliest services, and from two more places.
// Starting from every service would keep the page waiting on a large desk.
const max_costly_starts = 12

// A paid service that a guess may add. A piece uses it exactly when it lists one of `ways`.
data Candidate { row: Prospect, ways: Set<Text> }

// `hours` is how much more it would take to free the candidate, given what's ticked so far.
data Remainder { candidate: read Candidate, hours: Hours }

fn best_guess(desk: Desk, budget: Hours) -> Preview {
  claim is_valid_suggestion(result, desk, budget) and matches_each_row(result, desk, budget)

  all = ranking(desk)
  rows = all.filter(it => is_within(it, budget))
  prove every row in rows { is_candidate(row, desk, budget) } by {
    row_is_a_candidate(row, desk, budget)
  }

  prove every row in all {
    if fits(row.service, desk, budget) { rows.has(row) }
  } by {
    fitting_row_is_within(row, desk, budget)
  }

  prove every it in desk.services {
    if fits(it, desk, budget) {
      any row in rows { row.service == it }
    }
  }

  starts = starts_among(rows, desk, budget)
  candidates = rows
    .filter(it => is_paid(it.service))
    .map(row => Candidate { row, ways: desk.ways_to_one(row.service.id) })
  nothing = Set<Text>()
  var best = preview(desk, nothing)
  proof preview_adds_up(best, desk, nothing)
  for at, start in starts {
    invariant is_valid_suggestion(best, desk, budget)
    invariant at == 0 or best.monthly_saving >= cost_of(starts[at - 1])

    tried = try_from(start, desk, candidates, budget)
    if is_better(tried, best) { best = tried }
  }

  best
}

// Gives each of the costliest services, the top of the ranking, and last, all that's freed by the
// row that saves the most.
fn starts_among(rows: [Prospect], desk: Desk, budget: Hours) -> List<List<Service>> {
  proved require every row in rows { is_candidate(row, desk, budget) }
  claim every start in result { fit_together(start, desk, budget) }
  claim every row in rows {
    result.size > 0 and cost_of(result[result.size - 1]) >= saving_of_row(row.service, desk)
  }

  paid = rows.map(it => it.service).filter(is_paid)
  var leading = paid.sorted_by(it => -it.details.monthly_cost.units)
  leading.truncate(max_costly_starts)
  if paid.first() is some(top_ranked) { leading.push(top_ranked) }
  prove every it in leading { paid.has(it) }
  prove every it in leading { fit_together([it], desk, budget) } by {
    one_service_is_a_set(it, desk, budget)
  }

  var starts: List<List<Service>> = leading.map(it => [it])
  freed_by_each = rows.map(row => freed_by_row(row, desk, budget))
  if freed_by_each.max_by(freed => total_cost(freed)) is some(most) { starts.push(most) }
  starts
}

// Gives only paid services, since a free one may have pieces whose hours would be wasted.
fn freed_by_row(row: Prospect, desk: Desk, budget: Hours) -> List<Service> {
  proved require is_candidate(row, desk, budget)
  claim fit_together(result, desk, budget) and cost_of(result) == saving_of_row(row.service, desk)

  ticked = ticks_to_free([row.service], desk)
  alone = preview(desk, ticked)
  proof preview_adds_up(alone, desk, ticked)
  proof ticks_of_a_row(row.service, desk, budget, ticked)
  proof paid_part_is_as_good(alone.pieces, desk, budget)
  alone.freed.filter(is_paid)
}

fn is_better(one: Preview, other: Preview) -> Bool {
  one.monthly_saving > other.monthly_saving
    or (one.monthly_saving == other.monthly_saving and one.hours < other.hours)
}

// Ticks the pieces on `start`, and keeps adding whichever service pays best for its extra hours.
fn try_from(start: [Service], desk: Desk, candidates: [Candidate], budget: Hours) -> Preview {
  proved require fit_together(start, desk, budget)
    and every it in candidates { may_be_added(it, desk, budget) }
  claim is_valid_suggestion(result, desk, budget) and result.monthly_saving >= cost_of(start)

  var ticked = ticks_to_free(start, desk)
  var left = budget - preview(desk, ticked).hours
  var remainders =
    candidates.map(it => Remainder { candidate: it, hours: extra_hours(it.row, ticked) })
  proof hours_of_a_set(start, desk, budget, ticked)
  loop {
    invariant left >= 0 and ticked_hours(desk.pieces, ticked) + left == budget
    invariant ticks_all_pieces_of(start, desk, ticked)
    invariant every it in remainders {
      may_be_added(it.candidate, desk, budget)
        and it.hours == unticked_hours(it.candidate.row.live_pieces, ticked)
    }

    affordable = remainders.filter(it => 0 < it.hours <= left)
    next = affordable.max_by(
      it => saving_per_hour(it.candidate.row.service.details.monthly_cost, it.hours)
    ) else break
    row = next.candidate.row
    left -= next.hours
    spec earlier = ticked
    added = row.live_pieces.filter(it => not ticked.has(it.id))
    tick(edit ticked, added)
    proof added_pieces_are_new(row, added, desk, budget, earlier, ticked)
    proof hours_of_ticking(row, desk, budget, earlier, ticked)

    prove every it in remainders {
      is_hours_after(
        unticked_hours(it.candidate.row.live_pieces, ticked),
        it.hours,
        added,
        it.candidate.ways,
      )
    } by {
      hours_left_after_ticking(it.candidate, added, desk, budget, earlier, ticked)
    }

    // Deep needs put nearly every piece on many services, so adding them up afresh is too slow.
    remainders = remainders.map(it => Remainder {
      ..it,
      hours: hours_after(it.hours, added, it.candidate.ways),
    })
  }

  tried = preview(desk, ticked)
  proof preview_adds_up(tried, desk, ticked)
  proof set_is_saved(start, desk.services, desk, budget, ticked)
  tried
}

fn tick(edit ticked: Set<Text>, pieces: [Piece]) {
  claim every id: Text {
    ticked.has(id) == ((old ticked).has(id) or any it in pieces { it.id == id })
  }

  for piece in pieces { ticked.add(piece.id) }
}

fn extra_hours(ranked: Prospect, ticked: Set<Text>) -> Hours {
  claim result == unticked_hours(ranked.live_pieces, ticked)

  ranked.live_pieces.sum(piece => if ticked.has(piece.id) {
    Hours.units(0)
  } else {
    piece.details.hours
  })
}

// What's left of a service's hours once these pieces are ticked too. If none were left, it has none
// of the pieces, so they needn't be searched.
fn hours_after(left: Hours, added: [Piece], ways: Set<Text>) -> Hours {
  claim is_hours_after(result, left, added, ways)

  if left == 0 { return 0 }
  left - total_hours(listing_any(added, ways))
}
