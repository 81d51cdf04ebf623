import ./piece { FreezingHours, Status }
import ./service { MonthlyCost, ServiceName }
import ./testing/desks {
  Link, Sketch, a_mark, a_piece, a_service, frozen, protected, sketched_desk, spelled_out,
  with_needs,
}

// Adds services that each have one piece of their own.
fn crowded(desk: Desk, count: Int, cost: MonthlyCost = 1_000, hours: FreezingHours = 10) -> Desk {
  var services = copy desk.services, pieces = copy desk.pieces
  for number in 0..count {
    services.push(a_service("crowd {number}", cost))
    pieces.push(a_piece("own {number}", hours, ["crowd {number}"]))
  }

  Desk { services, pieces }
}

// With a crowd of services that save a cent each, too many fit for every set to be tried.
fn suggested(budget: Hours, crowd: Int = 0) -> List<Text> {
  tricky = Desk {
    services: [
      a_service("quick", 200),
      a_service("large", 1_000),
      a_service("overlapping", 500),
      a_service("held", 9_000),
      a_service("free", 0),
    ],
    pieces: [
      a_piece("quiz", 1, ["quick"]),
      a_piece("atlas", 10, ["large", "overlapping"]),
      a_piece("inset", 1, ["overlapping"]),
      a_piece("election", 1, ["held"], protected),
      a_piece("game", 1, ["free", "held"]),
    ],
  }

  suggest(crowded(tricky, crowd, cost: 0.01, hours: 9), budget).pieces.map(piece => piece.id)
}

test "nothing is suggested if no service fits" { expect suggested(each(-1, 0, 0.99)).is_empty() }

test "the top of the ranking is passed over if it would crowd out a larger saving" {
  crowd = each(0, 20)
  expect suggested(9, crowd: crowd) == ["quiz"]
  expect suggested(10, crowd: crowd) == ["atlas"]
}

test "a service is judged by the hours that it adds" {
  crowd = each(0, 20)
  expect suggested(11, crowd: crowd) == ["atlas", "inset"]
  expect suggested(12, crowd: crowd) == ["quiz", "atlas", "inset"]
}

test "spare hours aren't spent on pieces that save nothing" {
  expect suggested(100) == ["quiz", "atlas", "inset"]
}

test "a suggestion saves at least as much as any one service that fits" (
  sketches: List<Sketch>,
  whole_hours: u8,
) {
  (sketched, budget) = (sketched_desk(sketches), Hours.units(Int(whole_hours) * 100))
  saving = suggest(sketched, budget).monthly_saving
  for service in sketched.services {
    alone = preview(sketched, Set.of(sketched.pieces_using(service.id).map(it => it.id)))
    if alone.hours <= budget { expect saving >= alone.monthly_saving }
  }
}

test "of two sets that save the same, the quicker is suggested" {
  tied = Desk {
    services: [a_service("A", 100), a_service("B", 100)],
    pieces: [a_piece("a", 3, ["A"]), a_piece("b", 2, ["B"])],
  }

  expect suggest(tied, 4).pieces.map(it => it.id) == ["b"]
}

test "one piece that frees five cheaper services beats any number of costlier ones" {
  names: List<ServiceName> = ["a", "b", "c", "d", "e"]
  sharing = Desk {
    services: names.map(name => a_service(name, 900)),
    pieces: [a_piece("Shared", 10, names.map(name => Text(name)))],
  }

  shown = suggest(crowded(sharing, each(11, 12, 13, 95)), 10)
  expect shown.pieces.map(it => it.id) == ["Shared"] and shown.monthly_saving == 4_500
}

test "a free service's row is matched too, without its pieces that save nothing" {
  on_a_free_host = Desk {
    services: [a_service("free", 0), a_service("a", 900), a_service("b", 900), a_service("c", 700)],
    pieces: [
      a_piece("first", 4, ["free", "a"]),
      a_piece("second", 4, ["free", "b"]),
      a_piece("idle", 1, ["free"]),
      a_piece("top of the ranking", 3, ["c"]),
    ],
  }

  shown = suggest(crowded(on_a_free_host, each(0, 13, 14)), 10)
  expect shown.pieces.map(it => it.id) == ["first", "second"] and shown.monthly_saving == 1_800
}

test "on a desk of 3,000 pieces, half the hours free the costlier half of the services" {
  set_time_limit(60s)
  (count, saving) = each((16, 892), (100, 8_725))
  large = Desk {
    services: List.filled_by(count, at => a_service("s{at}", Usd.units(100 * (100 + at)))),
    pieces: List.filled_by(3_000, at => a_piece("p{at}", 0.25, ["s{at % count}"])),
  }

  expect suggest(large, 375).monthly_saving == Usd.units(100 * saving)
  expect is_a_guess(large, 375) == (count == 100)
}

// Each service needs all ten of the next layer, and has 7.5 hours of pieces that list it.
test "with needs ten deep, half the hours free the upper five layers" {
  set_time_limit(120s)
  layered = Desk {
    services: List.filled_by(100, at => {
      below = List.filled_by(if at < 90 { 10 } else { 0 }, it => Text("s{at / 10 * 10 + 10 + it}"))
      a_service("s{at}", Usd.units(100 * (100 + at)), needed_ids: below)
    }),
    pieces: List.filled_by(3_000, at => a_piece("p{at}", 0.25, ["s{at % 100}"])),
  }

  shown = suggest(layered, 375)
  expect shown.freed == layered.services[..50] and shown.monthly_saving == 6_225
}

// ## Tangled desks
// These have many services for their pieces, so that a piece often frees several at once.

type HostNumber = Int where 0 <= it < 16
type Small = Int where 0 <= it < 8
data Tangle { hours: Small, hosts: (HostNumber, HostNumber, HostNumber), fate: Small }
type Tangles = List<Tangle> where it.size <= 8

fn tangled_desk(tangles: [Tangle]) -> Desk {
  costs: List<MonthlyCost> = [900, 0, 600, 300, 49.99, 900, 750, 600]
  var services = List.filled_by(16, number => a_service("s{number}", costs[number % 8]))
  services[15].shut_down = a_mark
  var pieces = List<Piece>()
  for number, tangle in tangles {
    status: Status = match tangle.fate {
      7 => protected
      6 => frozen
      else => :freezable
    }

    (a, b, c) = tangle.hosts
    hours = Hours.units(150 * (tangle.hours + 1))
    pieces.push(a_piece("p{number}", hours, ["s{a}", "s{b}", "s{c}"], status))
  }

  Desk { services, pieces }
}

test "a suggestion has the figures of the best of all the sets of pieces" (
  tangles: Tangles,
  whole_hours: Small,
) {
  tangled = tangled_desk(tangles)
  var sets: List<List<Text>> = [[]]
  for piece in tangled.pieces { sets = sets + sets.map(ids => ids + [piece.id]) }
  previews = sets.map(ids => preview(tangled, Set.of(ids)))
  for quarter in 0..4 {
    budget = Hours.units(100 * (8 * quarter + whole_hours))
    best = previews.filter(it => it.hours <= budget).map(it => (it.monthly_saving, -it.hours)).max()
    shown = suggest(tangled, budget)
    expect best == (shown.monthly_saving, -shown.hours)
  }
}

test "on a crowded desk, no row that fits saves more, and each suggested piece frees something" (
  tangles: Tangles,
  more_services: Small,
  more_hours: Small,
) {
  busy = crowded(tangled_desk(tangles), 13 + more_services)
  budget = Hours.units(100 * (10 + 2 * more_hours))
  shown = suggest(busy, budget)
  for row in ranking(busy) {
    alone = preview(busy, Set.of(row.live_pieces.map(it => it.id)))
    if row.outlook is :freeable(_) and alone.hours <= budget {
      expect shown.monthly_saving >= alone.monthly_saving
    }
  }

  paid = shown.freed.filter(it => it.details.monthly_cost > 0)
  expect shown.pieces.all(piece => paid.any(it => busy.pieces_using(it.id).has(piece)))
}

test "a guess follows needs just as if every piece listed them" (
  tangles: Tangles,
  links: List<Link>,
  more_hours: Small,
) {
  busy = crowded(with_needs(tangled_desk(tangles), links), 17)
  budget = Hours.units(100 * (10 + 4 * more_hours))
  expect suggest(busy, budget).pieces.map(it => it.id)
    == suggest(spelled_out(busy), budget).pieces.map(it => it.id)
}
