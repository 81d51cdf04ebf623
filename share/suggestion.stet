// Chooses pieces to freeze in a given number of hours.
//
// Services share pieces, which makes finding the very best set a hard problem. This starts from
// each of the costliest services in turn, keeps adding whichever service pays best for its extra
// hours, and takes the best result.
import ./desk { Desk }
import ./piece { total_hours }
import ./ranking { Prospect, ranking, saving_per_hour }
import ./savings { Preview, preview }
import ./units { Hours }

// Trying every start would keep the page waiting on a large desk.
const max_starts = 12

pub fn suggest(desk: Desk, budget: Hours) -> Preview {
  claim result.hours <= budget or result.pieces.is_empty()
  claim every piece in result.pieces { piece.status is :freezable }

  candidates = ranking(desk).filter(it => is_worth_trying(it, budget))
  var starts = candidates.sorted_by(it => -it.service.details.monthly_cost.units)
  starts.truncate(max_starts)
  if candidates.first() is some(top_ranked) { starts.push(top_ranked) }

  var best = preview(desk, Set())
  for start in starts {
    tried = preview(desk, fill(start, candidates, budget))
    if tried.hours <= budget and is_better(tried, best) { best = tried }
  }

  best
}

fn is_worth_trying(ranked: Prospect, budget: Hours) -> Bool {
  ranked.outlook is :freeable(_)
    and ranked.service.details.monthly_cost > 0
    and total_hours(ranked.live_pieces) <= budget
}

fn is_better(one: Preview, other: Preview) -> Bool {
  one.monthly_saving > other.monthly_saving
    or (one.monthly_saving == other.monthly_saving and one.hours < other.hours)
}

// Returns the ids of the pieces on `start`, and on as many more services as fit.
fn fill(start: Prospect, candidates: [Prospect], budget: Hours) -> Set<Text> {
  var ticked = Set.of(start.live_pieces.map(piece => piece.id))
  var left = budget - total_hours(start.live_pieces)
  loop {
    extra = candidates.map(it => extra_hours(it, ticked))
    affordable = List.filled_by(extra.size, at => at).filter(at => 0 < extra[at] <= left)
    next = affordable.max_by(
      at => saving_per_hour(candidates[at].service.details.monthly_cost, extra[at])
    ) else return ticked
    left -= extra[next]
    for piece in candidates[next].live_pieces { ticked.add(piece.id) }
  }
}

fn extra_hours(ranked: Prospect, ticked: Set<Text>) -> Hours {
  ranked.live_pieces.sum(piece => if ticked.has(piece.id) {
    Hours.units(0)
  } else {
    piece.details.hours
  })
}
