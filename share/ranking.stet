// The running services, in the order in which they're worth retiring.
part proofs/ranking

import ./desk { Desk }
import ./piece { Piece, total_hours }
import ./savings { preview }
import ./service { Service }
import ./units { Hours, Usd }

pub type Outlook =
  | unused                   // No live piece uses it.
  | freeable(per_hour: Usd)  // Each hour of freezing takes this much off the monthly bill.
  | held                     // A protected piece uses it.

pub data Prospect { service: Service, live_pieces: List<Piece>, outlook: Outlook }

// Services that tie go by their cost, and then stay in order of their names.
pub fn ranking(desk: Desk) -> List<Prospect> {
  claim is_permutation(
    result,
    desk.services.filter(it => it.shut_down is none).map(it => prospect(desk, it)),
  )
  claim every it in desk.services {
    if it.shut_down is none {
      any row in result { row.service == it }
    }
  }

  claim every i in 1..result.size { may_precede(result[i - 1].outlook, result[i].outlook) }
  claim every i in 1..result.size {
    if result[i - 1].outlook == result[i].outlook {
      result[i - 1].service.details.monthly_cost >= result[i].service.details.monthly_cost
    }
  }

  desk.services.filter(it => it.is_running()).map(it => prospect(desk, it)).sorted_by(sort_key)
}

spec fn may_precede(first: Outlook, second: Outlook) -> Bool {
  first is :unused
    or second is :held
    or (first is :freeable(higher) and second is :freeable(lower) and higher >= lower)
}

fn sort_key(ranked: Prospect) -> (Int, Int, Int) {
  cents = ranked.service.details.monthly_cost.units
  match ranked.outlook {
    :unused => (0, 0, -cents)
    :freeable(per_hour) => (1, -per_hour.units, -cents)
    :held => (2, 0, -cents)
  }
}

pub fn prospect(desk: Desk, service: Service) -> Prospect {
  claim result.service == service
  claim result.live_pieces
    == desk.pieces.filter(it => it.status is not :frozen(_) and desk.uses(it, service.id))
  claim (result.outlook is :unused) == result.live_pieces.is_empty()
  claim if result.outlook is :freeable(per_hour) {
    is_rate(
      per_hour.units,
      service.details.monthly_cost.units,
      result.live_pieces.sum(it => it.details.hours).units,
    )
  }

  // Nobody is sent to work on a service that a protection would keep running anyway.
  claim (result.outlook is :held) == (any piece in desk.pieces {
    piece.status is :protected(_, _) and desk.uses(piece, service.id)
  })

  live_pieces = desk.live_pieces_using(service.id)
  outlook: Outlook = if live_pieces.is_empty() {
    :unused
  } else if live_pieces.any(piece => piece.is_protected()) {
    :held
  } else {
    :freeable(saving_per_hour(service.details.monthly_cost, total_hours(live_pieces)))
  }

  Prospect { service, live_pieces, outlook }
}

// Whether `rate` is `cents` over that many hundredths of an hour, to the nearest cent.
spec fn is_rate(rate: Int, cents: Int, hundredths: Int) -> Bool {
  -hundredths <= 2 * (rate * hundredths - cents * 100) <= hundredths
}

pub fn saving_per_hour(saving: Usd, hours: Hours) -> Usd {
  require hours > 0
  claim is_rate(result.units, saving.units, hours.units)

  Usd.from_ratio(saving.units, hours.units, :half_up)
    else panic("costs are far too small to overflow")
}

// Returns the other services that freezing this one's pieces would leave unused as well.
pub fn Prospect.also_frees(self, desk: Desk, all: [Prospect]) -> List<Service> {
  claim result == all.filter(other => is_freed_with(desk, self, other)).map(other => other.service)

  if @outlook is not :freeable(_) { return [] }
  ways = desk.ways_to_one(@service.id)
  others = all.filter(other => {
    other.outlook is :freeable(_)
      and other.service.id != @service.id
      and other.live_pieces.all(it => it.lists_any(ways))
  })

  prove identical(others, all.filter(other => is_freed_with(desk, self, other)))
  others.map(it => it.service)
}

spec fn is_freed_with(desk: Desk, ranked: Prospect, other: Prospect) -> Bool {
  ranked.outlook is :freeable(_)
    and other.outlook is :freeable(_)
    and other.service.id != ranked.service.id
    and every piece in other.live_pieces { desk.uses(piece, ranked.service.id) }
}

// A row promises just what the preview shows once its box is ticked: those pieces, its own service,
// and the ones that it "also frees".
pub proof fn ticking_a_row(desk: Desk, ranked: Prospect, ticked: Set<Text>) {
  require ranking(desk).has(ranked) and ranked.outlook is :freeable(_)
  require every piece in desk.pieces { ticked.has(piece.id) == ranked.live_pieces.has(piece) }

  claim preview(desk, ticked).pieces == ranked.live_pieces
  claim preview(desk, ticked).freed.has(ranked.service)
  claim if preview(desk, ticked) returns shown {
    every other in desk.services {
      ranked.also_frees(desk, ranking(desk)).has(other)
        == (other.id != ranked.service.id and shown.freed.has(other))
    }
  }

  freed_is_saved(desk, ticked)
  row_is_on_the_desk(desk, ranked)
  row_is_saved(desk, ticked, ranked.service.id, ranked)
  prove every other in desk.services {
    ranked.also_frees(desk, ranking(desk)).has(other)
      == (other.id != ranked.service.id and savings.counts_as_saved(desk, ticked, other))
  } by {
    other_is_saved(desk, ticked, ranked, other)
  }
}
