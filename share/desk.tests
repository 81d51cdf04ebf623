// Desks for the tests of the planner's arithmetic. Each id is also the name.
import ./mark { Mark }
import ./piece { FreezingHours, PieceDetails, Status, Title }
import ./service { MonthlyCost, ServiceDetails, ServiceName }
import ./units { Hours, Usd }

pub const a_mark = Mark { person: "Ann", at: Moment.epoch() }
pub const protected = Status.protected(a_mark, "It won a prize.")
pub const frozen = Status.frozen(a_mark)

pub fn a_service(name: ServiceName, monthly_cost: MonthlyCost) -> Service {
  Service { id: name, details: ServiceDetails { name, monthly_cost } }
}

pub fn a_piece(
  title: Title,
  hours: FreezingHours,
  service_ids: List<Text>,
  status: Status = :freezable,
) -> Piece {
  Piece { id: title, details: PieceDetails { title, hours, service_ids }, status }
}

pub fn ticks(ids: List<Text>) -> Set<Text> { Set.of(ids) }

pub type ServiceNumber = Int where 0 <= it < 6

// What a generated test draws for one piece. Its services are few, so that pieces share them.
pub data Sketch {
  quarter_hours: u8,
  services: (ServiceNumber, ServiceNumber),
  fate: u8,
  is_ticked: Bool,
}

pub fn sketched_desk(sketches: [Sketch]) -> Desk {
  costs: List<MonthlyCost> = [900, 600, 600, 49.99, 0, 2_000]
  var desk = Desk { services: [], pieces: [] }
  for number, cost in costs { desk.services.push(a_service("s{number}", cost)) }
  for number, sketch in sketches {
    status: Status = match sketch.fate % 8 {
      7 => protected
      5 | 6 => frozen
      else => :freezable
    }

    hours = Hours.units(25 * (Int(sketch.quarter_hours) + 1))
    desk.pieces.push(
      a_piece("p{number}", hours, ["s{sketch.services.0}", "s{sketch.services.1}"], status)
    )
  }

  desk
}
