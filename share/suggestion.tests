import ./desk { Sketch, a_piece, a_service, protected, sketched_desk }

fn suggested(budget: Hours) -> List<Text> {
  tricky = Desk {
    services: [
      a_service("quick", 200),
      a_service("large", 1_000),
      a_service("overlapping", 500),
      a_service("held", 9_000),
      a_service("free", 0),
    ],
    pieces: [
      a_piece("quiz", 1, ["quick"]),
      a_piece("atlas", 10, ["large", "overlapping"]),
      a_piece("inset", 1, ["overlapping"]),
      a_piece("election", 1, ["held"], protected),
      a_piece("game", 1, ["free", "held"]),
    ],
  }

  suggest(tricky, budget).pieces.map(piece => piece.id)
}

test "nothing is suggested if no service fits" { expect suggested(each(-1, 0, 0.99)).is_empty() }

test "the top of the ranking is passed over if it would crowd out a larger saving" {
  expect suggested(9) == ["quiz"]
  expect suggested(10) == ["atlas"]
}

test "a service is judged by the hours that it adds" { expect suggested(11) == ["atlas", "inset"] }

test "spare hours aren't spent on pieces that save nothing" {
  expect suggested(100) == ["quiz", "atlas", "inset"]
}

test "a suggestion saves at least as much as any one service that fits" (
  sketches: List<Sketch>,
  whole_hours: u8,
) {
  (sketched, budget) = (sketched_desk(sketches), Hours.units(Int(whole_hours) * 100))
  saving = suggest(sketched, budget).monthly_saving
  for service in sketched.services {
    alone = preview(sketched, Set.of(sketched.pieces_using(service.id).map(it => it.id)))
    if alone.hours <= budget { expect saving >= alone.monthly_saving }
  }
}
