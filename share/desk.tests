import ./bill { Bill }
import ./ranking { ranking }
import ./savings { near_misses, preview, ready_to_shut_down }
import ./suggestion { suggest }
import ./units { Hours, Usd }
import ./testing/desks {
  Link, Sketch, a_piece, a_service, frozen, sketched_desk, spelled_out, with_needs,
}

test "a piece depends on what it lists and all that that needs, but not on what needs that" {
  chain = Desk {
    services: [
      a_service("app", 1, needed_ids: ["database", "cache"]),
      a_service("backups", 1),
      a_service("cache", 1, needed_ids: ["database"]),
      a_service("database", 1, needed_ids: ["backups"]),
    ],
    pieces: [a_piece("lookup", 1, ["app"]), a_piece("quiz", 1, ["database"], frozen)],
  }

  expect chain.used_by(chain.pieces[1..]) == Set.of(["database", "backups"])
  expect chain.used_by(chain.pieces).size == 4 and chain.used_by([]).size == 0
  expect chain.pieces_using("backups") == chain.pieces
  expect chain.live_pieces_using("backups") == chain.pieces[..1]
  expect chain.pieces_using("cache") == chain.pieces[..1]
}

fn figures(desk: Desk, ticked: Set<Text>, budget: Hours) -> List<Text> {
  var lines: List<Text> = ["{Bill(desk).unused} {Bill(desk).freeable} {Bill(desk).held}"]
  for shown in [preview(desk, ticked), suggest(desk, budget)] {
    lines.push("{shown.monthly_saving} {shown.hours} {shown.freed.map(it => it.id).join(" ")}")
  }

  rows = ranking(desk)
  for row in rows {
    also = row.also_frees(desk, rows).map(it => it.id)
    lines.push("{row.service.id} {(row.live_pieces.map(it => it.id) + also).join(" ")}")
  }

  for miss in near_misses(desk, ticked) {
    lines.push("{miss.service.id} {miss.staying.map(it => it.id).join(" ")}")
  }

  lines + ready_to_shut_down(desk, ticked).map(it => it.id).sorted()
}

type FewSketches = List<Sketch> where it.size <= 6

test "needs give the figures that adding them to every piece by hand would" (
  sketches: FewSketches,
  links: List<Link>,
  whole_hours: u8,
) {
  linked = with_needs(sketched_desk(sketches), links)
  var ticked = Set<Text>()
  for at, sketch in sketches {
    if sketch.is_ticked { ticked.add(linked.pieces[at].id) }
  }

  budget = Hours.units(Int(whole_hours) * 100)
  expect figures(linked, ticked, budget) == figures(spelled_out(linked), ticked, budget)
}
