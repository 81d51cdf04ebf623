// Desks for the tests of the planner's arithmetic. Each id is also the name.
import ./bill { Bill }
import ./mark { Mark }
import ./piece { FreezingHours, PieceDetails, Status, Title }
import ./ranking { ranking }
import ./savings { near_misses, preview, ready_to_shut_down }
import ./service { MonthlyCost, ServiceDetails, ServiceName }
import ./suggestion { suggest }
import ./units { Hours, Usd }

pub const a_mark = Mark { person: "Ann", at: Moment.epoch() }
pub const protected = Status.protected(a_mark, "It won a prize.")
pub const frozen = Status.frozen(a_mark)

pub fn a_service(
  name: ServiceName,
  monthly_cost: MonthlyCost,
  needed_ids: List<Text> = [],
) -> Service {
  Service { id: name, details: ServiceDetails { name, monthly_cost, needed_ids } }
}

pub fn a_piece(
  title: Title,
  hours: FreezingHours,
  service_ids: List<Text>,
  status: Status = :freezable,
) -> Piece {
  Piece { id: title, details: PieceDetails { title, hours, service_ids }, status }
}

pub fn ticks(ids: List<Text>) -> Set<Text> { Set.of(ids) }

pub type ServiceNumber = Int where 0 <= it < 6

// What a generated test draws for one piece. Its services are few, so that pieces share them.
pub data Sketch {
  quarter_hours: u8,
  services: (ServiceNumber, ServiceNumber),
  fate: u8,
  is_ticked: Bool,
}

pub fn sketched_desk(sketches: [Sketch]) -> Desk {
  costs: List<MonthlyCost> = [900, 600, 600, 49.99, 0, 2_000]
  var desk = Desk { services: [], pieces: [] }
  for number, cost in costs { desk.services.push(a_service("s{number}", cost)) }
  for number, sketch in sketches {
    status: Status = match sketch.fate % 8 {
      7 => protected
      5 | 6 => frozen
      else => :freezable
    }

    hours = Hours.units(25 * (Int(sketch.quarter_hours) + 1))
    desk.pieces.push(
      a_piece("p{number}", hours, ["s{sketch.services.0}", "s{sketch.services.1}"], status)
    )
  }

  desk
}

// ## Needs

test "a piece depends on what it lists and all that that needs, but not on what needs that" {
  chain = Desk {
    services: [
      a_service("app", 1, needed_ids: ["database", "cache"]),
      a_service("backups", 1),
      a_service("cache", 1, needed_ids: ["database"]),
      a_service("database", 1, needed_ids: ["backups"]),
    ],
    pieces: [a_piece("lookup", 1, ["app"]), a_piece("quiz", 1, ["database"], frozen)],
  }

  expect chain.used_by(chain.pieces[1..]) == Set.of(["database", "backups"])
  expect chain.used_by(chain.pieces).size == 4 and chain.used_by([]).size == 0
  expect chain.pieces_using("backups") == chain.pieces
  expect chain.live_pieces_using("backups") == chain.pieces[..1]
  expect chain.pieces_using("cache") == chain.pieces[..1]
}

// Two services, of which the higher will need the lower, so that there's no loop.
pub type Link = (ServiceNumber, ServiceNumber)

// The heights are jumbled, so that needs don't follow the order of the names.
pub fn with_needs(take desk: Desk, links: [Link]) -> Desk {
  by_height = [3, 0, 5, 1, 4, 2]
  for (a, b) in links {
    if a == b { continue }
    desk.services[by_height[max(a, b)]].details.needed_ids.push("s{by_height[min(a, b)]}")
  }

  desk
}

// The same desk as it had to be kept before there were needs, with each one added to every piece.
pub fn spelled_out(take desk: Desk) -> Desk {
  for _ in 0..desk.services.size {
    for edit piece in desk.pieces {
      for service in desk.services {
        if not piece.lists(service.id) { continue }
        for id in service.details.needed_ids {
          if not piece.lists(id) { piece.details.service_ids.push(id) }
        }
      }
    }
  }

  for edit service in desk.services { service.details.needed_ids = [] }
  desk
}

fn figures(desk: Desk, ticked: Set<Text>, budget: Hours) -> List<Text> {
  var lines: List<Text> = ["{Bill(desk).unused} {Bill(desk).freeable} {Bill(desk).held}"]
  for shown in [preview(desk, ticked), suggest(desk, budget)] {
    lines.push("{shown.monthly_saving} {shown.hours} {shown.freed.map(it => it.id).join(" ")}")
  }

  rows = ranking(desk)
  for row in rows {
    also = row.also_frees(desk, rows).map(it => it.id)
    lines.push("{row.service.id} {(row.live_pieces.map(it => it.id) + also).join(" ")}")
  }

  for miss in near_misses(desk, ticked) {
    lines.push("{miss.service.id} {miss.staying.map(it => it.id).join(" ")}")
  }

  lines + ready_to_shut_down(desk, ticked).map(it => it.id).sorted()
}

type FewSketches = List<Sketch> where it.size <= 6

test "needs give the figures that adding them to every piece by hand would" (
  sketches: FewSketches,
  links: List<Link>,
  whole_hours: u8,
) {
  linked = with_needs(sketched_desk(sketches), links)
  var ticked = Set<Text>()
  for at, sketch in sketches {
    if sketch.is_ticked { ticked.add(linked.pieces[at].id) }
  }

  budget = Hours.units(Int(whole_hours) * 100)
  expect figures(linked, ticked, budget) == figures(spelled_out(linked), ticked, budget)
}
