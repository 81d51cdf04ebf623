// Why a suggestion fits its hours, and has the figures of its pieces.
part of suggestion

// A running service whose live pieces can all be frozen within the budget.
spec fn is_candidate(row: Prospect, desk: Desk, budget: Hours) -> Bool {
  desk.services.has(row.service)
    and row.service.shut_down is none
    and row.live_pieces == desk.pieces.filter(it => depends_on(it, row.service))
    and not row.live_pieces.is_empty()
    and (every piece in row.live_pieces { piece.status is :freezable })
    and row.live_pieces.sum(it => it.details.hours) <= budget
}

proof fn row_is_a_candidate(row: Prospect, desk: Desk, budget: Hours) {
  require ranking(desk).has(row) and row.outlook is :freeable(_)
  require row.live_pieces.sum(it => it.details.hours) <= budget

  claim is_candidate(row, desk, budget)

  row_is_on_the_desk(desk, row)
}

// ## The hours

spec fn unticked_hours(pieces: [Piece], ticked: Set<Text>) -> Hours {
  pieces.sum(it => if ticked.has(it.id) { Hours.units(0) } else { it.details.hours })
}

proof fn hours_of_ticking(
  row: Prospect,
  desk: Desk,
  budget: Hours,
  was: Set<Text>,
  now: Set<Text>,
) {
  require is_candidate(row, desk, budget)
  require every id: Text {
    now.has(id) == (was.has(id) or any it in row.live_pieces { it.id == id })
  }

  claim ticked_hours(desk.pieces, now)
    == ticked_hours(desk.pieces, was) + unticked_hours(row.live_pieces, was)

  hours_add_up(desk.pieces, row.service, was, now)
}

proof fn hours_add_up(pieces: [Piece], service: Service, was: Set<Text>, now: Set<Text>) {
  require every it in pieces {
    now.has(it.id) == (was.has(it.id) or depends_on(it, service))
  }

  require every it in pieces { it.status is :freezable or not depends_on(it, service) }

  claim ticked_hours(pieces, now)
    == ticked_hours(pieces, was) + unticked_hours(pieces.filter(it => depends_on(it, service)), was)

  if pieces.size > 0 { hours_add_up(pieces[..pieces.size - 1], service, was, now) }
}

// ## The saving

spec fn is_preview(shown: Preview, desk: Desk, ticked: Set<Text>) -> Bool {
  shown.pieces == desk.pieces.filter(it => it.status is :freezable and ticked.has(it.id))
    and shown.hours == shown.pieces.sum(it => it.details.hours)
    and shown.freed == desk.services.filter(it => counts_as_saved(desk, ticked, it))
    and shown.monthly_saving == shown.freed.sum(it => it.details.monthly_cost)
}

proof fn preview_adds_up(shown: Preview, desk: Desk, ticked: Set<Text>) {
  require is_preview(shown, desk, ticked)

  claim adds_up(shown, desk)

  prove every it in desk.pieces {
    shown.pieces.has(it) == (it.status is :freezable and ticked.has(it.id))
  }

  prove every it in desk.services {
    counts_as_saved(desk, ticked, it) == is_freed_by(shown.pieces, desk, it)
  }
}

proof fn start_is_saved(
  shown: Preview,
  desk: Desk,
  ticked: Set<Text>,
  start: Prospect,
  budget: Hours,
) {
  require is_preview(shown, desk, ticked) and is_candidate(start, desk, budget)
  require every piece in start.live_pieces { ticked.has(piece.id) }

  claim shown.monthly_saving >= start.service.details.monthly_cost

  prove counts_as_saved(desk, ticked, start.service)
  prove shown.freed.has(start.service)
}
