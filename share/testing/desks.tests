// Desks for the tests of the planner's arithmetic. Each id is also the name.
import ../desk { Desk }
import ../mark { Mark }
import ../piece { FreezingHours, Piece, PieceDetails, Status, Title }
import ../service { MonthlyCost, Service, ServiceDetails, ServiceName }
import ../units { Hours }

pub const a_mark = Mark { person: "Ann", at: Moment.epoch() }
pub const protected = Status.protected(a_mark, "It won a prize.")
pub const frozen = Status.frozen(a_mark)

pub fn a_service(
  name: ServiceName,
  monthly_cost: MonthlyCost,
  needed_ids: List<Text> = [],
) -> Service {
  Service { id: name, details: ServiceDetails { name, monthly_cost, needed_ids } }
}

pub fn a_piece(
  title: Title,
  hours: FreezingHours,
  service_ids: List<Text>,
  status: Status = :freezable,
) -> Piece {
  Piece { id: title, details: PieceDetails { title, hours, service_ids }, status }
}

pub fn ticks(ids: List<Text>) -> Set<Text> { Set.of(ids) }

pub fn mixed_desk() -> Desk {
  Desk {
    services: [
      a_service("database", 500),
      a_service("held", 9_000),
      a_service("search", 150),
      Service { ..a_service("stopped", 70), shut_down: a_mark },
      a_service("tiles", 900),
      a_service("unused", 5),
    ],
    pieces: [
      a_piece("flood", 4, ["tiles", "held"]),
      a_piece("rent", 2, ["tiles", "database"]),
      a_piece("schools", 1, ["database", "search"]),
      a_piece("quiz", 30, ["tiles", "unused", "stopped"], frozen),
      a_piece("election", 1, ["held"], protected),
    ],
  }
}

// ## Generated desks

pub type ServiceNumber = Int where 0 <= it < 6

// What a generated test draws for one piece. Its services are few, so that pieces share them.
pub data Sketch {
  quarter_hours: u8,
  services: (ServiceNumber, ServiceNumber),
  fate: u8,
  is_ticked: Bool,
}

pub fn sketched_desk(sketches: [Sketch]) -> Desk {
  costs: List<MonthlyCost> = [900, 600, 600, 49.99, 0, 2_000]
  var desk = Desk { services: [], pieces: [] }
  for number, cost in costs { desk.services.push(a_service("s{number}", cost)) }
  for number, sketch in sketches {
    status: Status = match sketch.fate % 8 {
      7 => protected
      5 | 6 => frozen
      else => :freezable
    }

    hours = Hours.units(25 * (Int(sketch.quarter_hours) + 1))
    desk.pieces.push(
      a_piece("p{number}", hours, ["s{sketch.services.0}", "s{sketch.services.1}"], status)
    )
  }

  desk
}

// Two services, of which the higher will need the lower, so that there's no loop.
pub type Link = (ServiceNumber, ServiceNumber)

// The heights are jumbled, so that needs don't follow the order of the names.
pub fn with_needs(take desk: Desk, links: [Link]) -> Desk {
  by_height = [3, 0, 5, 1, 4, 2]
  for (a, b) in links {
    if a == b { continue }
    desk.services[by_height[max(a, b)]].details.needed_ids.push("s{by_height[min(a, b)]}")
  }

  desk
}

// The same desk as it had to be kept before there were needs, with each one added to every piece.
pub fn spelled_out(take desk: Desk) -> Desk {
  for _ in 0..desk.services.size {
    for edit piece in desk.pieces {
      for service in desk.services {
        if not piece.lists(service.id) { continue }
        for id in service.details.needed_ids {
          if not piece.lists(id) { piece.details.service_ids.push(id) }
        }
      }
    }
  }

  for edit service in desk.services { service.details.needed_ids = [] }
  desk
}
