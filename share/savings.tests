import ./piece { Status }
import ./testing/desks {
  Link, Sketch, a_mark, a_piece, a_service, frozen, protected, sketched_desk, ticks, with_needs,
}

fn two_maps(rent_status: Status) -> Desk {
  Desk {
    services: [
      a_service("tiles", 900),
      a_service("database", 600.25),
      a_service("unused", 50),
      Service { ..a_service("stopped", 70), shut_down: a_mark },
    ],
    pieces: [
      a_piece("flood", 4, ["tiles"]),
      a_piece("rent", 2.5, ["tiles", "database"], rent_status),
    ],
  }
}

fn figures(rent_status: Status, ids: List<Text>) -> (Usd, Hours) {
  shown = preview(two_maps(rent_status), ticks(ids))
  (shown.monthly_saving, shown.hours)
}

test "a service counts only once every live piece on it is ticked, and hours count once" {
  expect figures(:freezable, []) == (0, 0)
  expect figures(:freezable, ["flood", "deleted"]) == (0, 4)
  expect figures(:freezable, ["rent"]) == (600.25, 2.5)
  expect figures(:freezable, ["flood", "rent"]) == (1_500.25, 6.5)
}

test "a frozen piece holds nothing up, and a protected one does even if it's ticked" {
  expect figures(frozen, each(["flood"], ["flood", "rent"])) == (900, 4)
  expect figures(protected, ["flood", "rent"]) == (0, 4)
}

test "a near miss names the pieces that keep its service running" {
  status: Status = each(:freezable, protected)
  [miss] = near_misses(two_maps(status), ticks(["flood"])) else panic("only tiles is near")
  expect miss.service.id == "tiles" and miss.staying.map(it => it.id) == ["rent"]
  expect miss.is_held() == (status == protected)
}

fn cost_in_use(desk: Desk) -> Usd {
  var in_use = Set<Text>()
  for piece in desk.pieces {
    if piece.status is :frozen(_) { continue }
    for id in piece.details.service_ids { in_use.add(id) }
  }

  desk.services.filter(it => in_use.has(it.id)).sum(it => it.details.monthly_cost)
}

test "the saving is how far the bill really falls once the set is frozen" (sketches: List<Sketch>) {
  before = sketched_desk(sketches)
  var after = copy before, ticked = Set<Text>()
  for i, sketch in sketches {
    if not sketch.is_ticked { continue }
    ticked.add(before.pieces[i].id)
    if before.pieces[i].status is :freezable { after.pieces[i].status = frozen }
  }

  expect preview(before, ticked).monthly_saving == cost_in_use(before) - cost_in_use(after)
}

test "ticking the rest of a near miss frees its service, for just the hours that it names" (
  sketches: List<Sketch>,
) {
  sketched = sketched_desk(sketches)
  var ids = List<Text>()
  for i, sketch in sketches {
    if sketch.is_ticked { ids.push(sketched.pieces[i].id) }
  }

  before = preview(sketched, ticks(ids))
  for miss in near_misses(sketched, ticks(ids)) {
    after = preview(sketched, ticks(ids + miss.staying.map(it => it.id)))
    expect not before.freed.has(miss.service)
    expect after.freed.has(miss.service) != miss.is_held()
    if not miss.is_held() {
      expect after.hours == before.hours + total_hours(miss.staying)
    }
  }
}

test "each service is shut down before any that it needs, even through one that's left out" (
  links: List<Link>,
  is_included: [Bool; 6],
) {
  linked = with_needs(sketched_desk([]), links)
  included = linked.services.filter(it => is_included[linked.services.find(it) else 0])
  ordered = in_shutdown_order(linked, included)
  expect ordered.sorted_by(it => it.id) == included
  for at, service in ordered {
    needed = linked.used_by([a_piece("on it", 1, [service.id])])
    expect not ordered[..at].any(it => needed.has(it.id))
  }

  if links.is_empty() { expect ordered == included }
}
