// Chooses pieces to freeze in a given number of hours.
//
// Services share pieces, which makes finding the very best set a hard problem. This starts from
// each of the costliest services in turn, keeps adding whichever service pays best for its extra
// hours, and takes the best result.
part proofs/suggestion

import ./desk { Desk }
import ./piece { Piece, total_hours }
import ./ranking { Prospect, ranking, row_is_on_the_desk, saving_per_hour }
import ./savings { Preview, counts_as_saved, depends_on, preview }
import ./service { Service }
import ./units { Hours, Usd }

// Trying every start would keep the page waiting on a large desk.
const max_starts = 12

pub fn suggest(desk: Desk, budget: Hours) -> Preview {
  claim result.hours <= budget or result.pieces.is_empty()
  claim every piece in result.pieces { piece.status is :freezable }
  claim adds_up(result, desk)

  // So the page never says that nothing fits when a paid service would.
  claim every row in ranking(desk) {
    if row.outlook is :freeable(_) and row.live_pieces.sum(it => it.details.hours) <= budget {
      result.monthly_saving >= row.service.details.monthly_cost
    }
  }

  claim result.pieces.is_empty() == (paid_services_that_fit(desk, budget) == 0)

  // Nobody does better by ticking one row of the ranking, even a free service's.
  claim every service in desk.services {
    if fits(service, desk, budget) { result.monthly_saving >= saving_of_row(service, desk) }
  }

  // With few enough services, nobody does better with any ticks at all.
  claim if paid_services_that_fit(desk, budget) <= 16 { is_unbeaten(result, desk, budget) }

  candidates = ranking(desk).filter(it => is_worth_trying(it, budget))
  var starts = candidates.sorted_by(it => -it.service.details.monthly_cost.units)
  starts.truncate(max_starts)
  if candidates.first() is some(top_ranked) { starts.push(top_ranked) }

  prove every row in candidates { is_candidate(row, desk, budget) } by {
    row_is_a_candidate(row, desk, budget)
  }

  prove every start in starts { candidates.has(start) }
  prove every row in candidates {
    starts.size > 0 and starts[0].service.details.monthly_cost >= row.service.details.monthly_cost
  }

  nothing = Set<Text>()
  var best = preview(desk, nothing)
  proof preview_adds_up(best, desk, nothing)
  for at, start in starts {
    invariant adds_up(best, desk) and best.monthly_saving >= 0
    invariant best.hours <= budget or best.pieces.is_empty()
    invariant every piece in best.pieces { piece.status is :freezable }
    invariant at == 0 or best.monthly_saving >= starts[0].service.details.monthly_cost

    tried = try_from(start, desk, candidates, budget)
    if is_better(tried, best) { best = tried }
  }

  best
}

// Whether these are the hours, the services and the saving that come of freezing just its pieces.
spec fn adds_up(shown: Preview, desk: Desk) -> Bool {
  shown.pieces == desk.pieces.filter(piece => shown.pieces.has(piece))
    and shown.hours == shown.pieces.sum(piece => piece.details.hours)
    and shown.freed == desk.services.filter(service => is_freed_by(shown.pieces, desk, service))
    and shown.monthly_saving == shown.freed.sum(service => service.details.monthly_cost)
}

spec fn is_freed_by(chosen: [Piece], desk: Desk, service: Service) -> Bool {
  service.shut_down is none
    and (any piece in desk.pieces { depends_on(piece, service) })
    and (every piece in desk.pieces {
      if depends_on(piece, service) { chosen.has(piece) }
    })
}

spec fn fits(service: Service, desk: Desk, budget: Hours) -> Bool {
  live_pieces = desk.pieces.filter(piece => depends_on(piece, service))
  service.shut_down is none
    and not live_pieces.is_empty()
    and (every piece in live_pieces { piece.status is :freezable })
    and live_pieces.sum(piece => piece.details.hours) <= budget
}

spec fn paid_services_that_fit(desk: Desk, budget: Hours) -> Int {
  desk.services.count(it => it.details.monthly_cost > 0 and fits(it, desk, budget))
}

// This counts what the row also frees.
spec fn saving_of_row(service: Service, desk: Desk) -> Usd {
  live_pieces = desk.pieces.filter(piece => depends_on(piece, service))
  desk.services.filter(it => is_freed_by(live_pieces, desk, it)).sum(it => it.details.monthly_cost)
}

// No set that fits saves more, or saves as much in fewer hours.
spec fn is_unbeaten(shown: Preview, desk: Desk, budget: Hours) -> Bool {
  every ticked: Set<Text> {
    ticked_hours(desk.pieces, ticked) > budget
      or ticked_saving(desk, ticked) < shown.monthly_saving
      or (ticked_saving(desk, ticked) == shown.monthly_saving
        and ticked_hours(desk.pieces, ticked) >= shown.hours)
  }
}

spec fn ticked_hours(pieces: [Piece], ticked: Set<Text>) -> Hours {
  pieces.filter(it => it.status is :freezable and ticked.has(it.id)).sum(it => it.details.hours)
}

spec fn ticked_saving(desk: Desk, ticked: Set<Text>) -> Usd {
  desk.services.filter(it => counts_as_saved(desk, ticked, it)).sum(it => it.details.monthly_cost)
}

fn is_worth_trying(ranked: Prospect, budget: Hours) -> Bool {
  ranked.outlook is :freeable(_)
    and ranked.service.details.monthly_cost > 0
    and total_hours(ranked.live_pieces) <= budget
}

fn is_better(one: Preview, other: Preview) -> Bool {
  one.monthly_saving > other.monthly_saving
    or (one.monthly_saving == other.monthly_saving and one.hours < other.hours)
}

// Ticks the pieces on `start`, and on as many more services as fit.
fn try_from(start: Prospect, desk: Desk, candidates: [Prospect], budget: Hours) -> Preview {
  proved require candidates.has(start)
    and every row in candidates { is_candidate(row, desk, budget) }
  claim result.hours <= budget and adds_up(result, desk)
  claim every piece in result.pieces { piece.status is :freezable }
  claim result.monthly_saving >= start.service.details.monthly_cost

  var ticked = Set<Text>()
  var left = budget - extra_hours(start, ticked)
  spec unticked = ticked
  tick(edit ticked, start.live_pieces)
  proof hours_of_ticking(start, desk, budget, unticked, ticked)
  loop {
    invariant left >= 0 and ticked_hours(desk.pieces, ticked) + left == budget

    extra = candidates.map(it => extra_hours(it, ticked))
    affordable = List.filled_by(extra.size, at => at).filter(at => 0 < extra[at] <= left)
    next = affordable.max_by(
      at => saving_per_hour(candidates[at].service.details.monthly_cost, extra[at])
    ) else break
    prove extra[next] == unticked_hours(candidates[next].live_pieces, ticked)
    left -= extra[next]
    spec earlier = ticked
    tick(edit ticked, candidates[next].live_pieces)
    proof hours_of_ticking(candidates[next], desk, budget, earlier, ticked)
  }

  tried = preview(desk, ticked)
  proof preview_adds_up(tried, desk, ticked)
  proof start_is_saved(tried, desk, ticked, start, budget)
  tried
}

fn tick(edit ticked: Set<Text>, pieces: [Piece]) {
  claim every id: Text {
    ticked.has(id) == ((old ticked).has(id) or any it in pieces { it.id == id })
  }

  for piece in pieces { ticked.add(piece.id) }
}

fn extra_hours(ranked: Prospect, ticked: Set<Text>) -> Hours {
  claim result == unticked_hours(ranked.live_pieces, ticked)

  ranked.live_pieces.sum(piece => if ticked.has(piece.id) {
    Hours.units(0)
  } else {
    piece.details.hours
  })
}
