// Why a suggestion fits its hours, has the figures of its pieces, and isn't beaten.
part of suggestion

// It fits the hours, has no protected piece, and has the figures of its pieces.
spec fn is_valid_suggestion(shown: Preview, desk: Desk, budget: Hours) -> Bool {
  (shown.hours <= budget or shown.pieces.is_empty())
    and (every piece in shown.pieces { piece.status is :freezable })
    and adds_up(shown, desk)
}

// The row is for one of the desk's services that fits, and has just that service's live pieces.
spec fn is_candidate(row: Prospect, desk: Desk, budget: Hours) -> Bool {
  desk.services.has(row.service)
    and fits(row.service, desk, budget)
    and row.live_pieces == desk.pieces.filter(it => is_live_and_uses(desk, it, row.service))
}

spec fn may_be_added(candidate: Candidate, desk: Desk, budget: Hours) -> Bool {
  is_candidate(candidate.row, desk, budget)
    and desk.are_ways_to(candidate.ways, candidate.row.service.id)
}

proof fn row_is_a_candidate(row: Prospect, desk: Desk, budget: Hours) {
  require ranking(desk).has(row) and row.outlook is :freeable(_)
  require row.live_pieces.sum(it => it.details.hours) <= budget

  claim is_candidate(row, desk, budget)

  row_is_on_the_desk(desk, row)
  prove row.live_pieces == desk.pieces.filter(it => is_live_and_uses(desk, it, row.service))
  prove not row.live_pieces.is_empty()
  prove every piece in row.live_pieces { piece.status is :freezable }
}

// ## The hours

spec fn unticked_hours(pieces: [Piece], ticked: Set<Text>) -> Hours {
  pieces.sum(it => if ticked.has(it.id) { Hours.units(0) } else { it.details.hours })
}

proof fn hours_of_ticking(
  row: Prospect,
  desk: Desk,
  budget: Hours,
  was: Set<Text>,
  now: Set<Text>,
) {
  require is_candidate(row, desk, budget)
  require every id: Text {
    now.has(id) == (was.has(id) or any it in row.live_pieces { it.id == id })
  }

  claim ticked_hours(desk.pieces, now)
    == ticked_hours(desk.pieces, was) + unticked_hours(row.live_pieces, was)

  hours_add_up(desk, desk.pieces, row.service, was, now)
}

proof fn hours_add_up(
  desk: Desk,
  pieces: [Piece],
  service: Service,
  was: Set<Text>,
  now: Set<Text>,
) {
  require every it in pieces {
    now.has(it.id) == (was.has(it.id) or is_live_and_uses(desk, it, service))
  }

  require every it in pieces {
    it.status is :freezable or not is_live_and_uses(desk, it, service)
  }

  claim ticked_hours(pieces, now)
    == ticked_hours(pieces, was)
      + unticked_hours(pieces.filter(it => is_live_and_uses(desk, it, service)), was)

  if pieces.size > 0 {
    hours_add_up(desk, pieces[..pieces.size - 1], service, was, now)
  }
}

// `added` is just the pieces that are ticked now and weren't before.
spec fn are_newly_ticked(added: [Piece], desk: Desk, was: Set<Text>, now: Set<Text>) -> Bool {
  added == desk.pieces.filter(it => it.is_live() and now.has(it.id) and not was.has(it.id))
    and every id in was { now.has(id) }
}

proof fn added_pieces_are_new(
  row: Prospect,
  added: [Piece],
  desk: Desk,
  budget: Hours,
  was: Set<Text>,
  now: Set<Text>,
) {
  require is_candidate(row, desk, budget)
    and added == row.live_pieces.filter(it => not was.has(it.id))
  require every id: Text {
    now.has(id) == (was.has(id) or any it in added { it.id == id })
  }

  claim are_newly_ticked(added, desk, was, now)
  claim every id: Text {
    now.has(id) == (was.has(id) or any it in row.live_pieces { it.id == id })
  }

  prove every it in desk.pieces {
    now.has(it.id) == (was.has(it.id) or is_live_and_uses(desk, it, row.service))
  }

  filter_twice(
    desk.pieces,
    it => is_live_and_uses(desk, it, row.service),
    it => not was.has(it.id),
    it => it.is_live() and now.has(it.id) and not was.has(it.id),
  )
}

spec fn is_hours_after(hours: Hours, left: Hours, added: [Piece], ways: Set<Text>) -> Bool {
  if left == 0 {
    hours == 0
  } else {
    hours == left - added.filter(it => it.lists_any(ways)).sum(it => it.details.hours)
  }
}

proof fn hours_left_after_ticking(
  candidate: Candidate,
  added: [Piece],
  desk: Desk,
  budget: Hours,
  was: Set<Text>,
  now: Set<Text>,
) {
  require may_be_added(candidate, desk, budget) and are_newly_ticked(added, desk, was, now)

  claim is_hours_after(
    unticked_hours(candidate.row.live_pieces, now),
    unticked_hours(candidate.row.live_pieces, was),
    added,
    candidate.ways,
  )

  hours_come_off(desk, desk.pieces, candidate.row.service, candidate.ways, was, now)
}

proof fn hours_come_off(
  desk: Desk,
  pieces: [Piece],
  service: Service,
  ways: Set<Text>,
  was: Set<Text>,
  now: Set<Text>,
) {
  require desk.are_ways_to(ways, service.id) and every id in was { now.has(id) }

  spec on_it = pieces.filter(it => is_live_and_uses(desk, it, service))
  spec added = pieces.filter(it => it.is_live() and now.has(it.id) and not was.has(it.id))
  claim 0 <= unticked_hours(on_it, now) <= unticked_hours(on_it, was)
  claim unticked_hours(on_it, now)
    == unticked_hours(on_it, was)
      - added.filter(it => it.lists_any(ways)).sum(it => it.details.hours)

  if pieces.size > 0 {
    hours_come_off(desk, pieces[..pieces.size - 1], service, ways, was, now)
  }
}

// ## The saving

spec fn is_preview(shown: Preview, desk: Desk, ticked: Set<Text>) -> Bool {
  shown.pieces == desk.pieces.filter(it => it.status is :freezable and ticked.has(it.id))
    and shown.hours == shown.pieces.sum(it => it.details.hours)
    and shown.freed == desk.services.filter(it => counts_as_saved(desk, ticked, it))
    and shown.monthly_saving == shown.freed.sum(it => it.details.monthly_cost)
}

proof fn preview_adds_up(shown: Preview, desk: Desk, ticked: Set<Text>) {
  require is_preview(shown, desk, ticked)

  claim adds_up(shown, desk)

  prove every it in desk.pieces {
    shown.pieces.has(it) == (it.status is :freezable and ticked.has(it.id))
  }

  prove every it in desk.services {
    counts_as_saved(desk, ticked, it) == is_freed_by(shown.pieces, desk, it)
  }
}

// ## Sets of services

spec fn live_pieces_of(desk: Desk) -> [Piece] { desk.pieces.filter(piece => piece.is_live()) }

spec fn ticks_exactly_pieces_of(set: [Service], desk: Desk, ticked: Set<Text>) -> Bool {
  every piece in desk.pieces {
    ticked.has(piece.id) == any it in set { is_live_and_uses(desk, piece, it) }
  }
}

spec fn ticks_all_pieces_of(set: [Service], desk: Desk, ticked: Set<Text>) -> Bool {
  every piece in desk.pieces {
    every it in set {
      if is_live_and_uses(desk, piece, it) { ticked.has(piece.id) }
    }
  }
}

// These services can all be freed together within the budget.
spec fn fit_together(set: [Service], desk: Desk, budget: Hours) -> Bool {
  is_chosen_from(set, desk.services)
    and (every it in set { fits(it, desk, budget) })
    and hours_to_free(desk, set, live_pieces_of(desk)) <= budget
}

proof fn hours_of_a_set(set: [Service], desk: Desk, budget: Hours, ticked: Set<Text>) {
  require ticks_exactly_pieces_of(set, desk, ticked) and every it in set { fits(it, desk, budget) }

  claim ticked_hours(desk.pieces, ticked) == hours_to_free(desk, set, live_pieces_of(desk))

  prove every piece in desk.pieces {
    (piece.status is :freezable and ticked.has(piece.id))
      == (piece.is_live() and set.any(it => desk.uses(piece, it.id)))
  }
}

proof fn set_is_saved(
  set: [Service],
  among: [Service],
  desk: Desk,
  budget: Hours,
  ticked: Set<Text>,
) {
  require among == desk.services or among == paid_and_fitting(desk, budget)
  require is_chosen_from(set, among) and ticks_all_pieces_of(set, desk, ticked)
  require every it in set { fits(it, desk, budget) }

  claim ticked_saving(desk, ticked) >= cost_of(set)

  prove every it in set { counts_as_saved(desk, ticked, it) }
  prove cost_of(set) <= cost_of(desk.services.filter(it => set.has(it)))
}

spec fn paid_and_fitting(desk: Desk, budget: Hours) -> [Service] {
  desk.services.filter(it => it.details.monthly_cost > 0 and fits(it, desk, budget))
}

// These are some of the desk's pieces, which can all be frozen within the budget.
spec fn is_a_choice(chosen: [Piece], desk: Desk, budget: Hours) -> Bool {
  chosen == desk.pieces.filter(piece => chosen.has(piece))
    and (every piece in chosen { piece.status is :freezable })
    and chosen.sum(piece => piece.details.hours) <= budget
}

spec fn freed_by(chosen: [Piece], desk: Desk) -> [Service] {
  desk.services.filter(it => is_freed_by(chosen, desk, it))
}

proof fn freed_service_fits(service: Service, chosen: [Piece], desk: Desk, budget: Hours) {
  require is_a_choice(chosen, desk, budget) and is_freed_by(chosen, desk, service)

  claim fits(service, desk, budget)

  prove desk.pieces.filter(it => is_live_and_uses(desk, it, service)).sum(it => it.details.hours)
    <= desk.pieces.filter(it => chosen.has(it)).sum(it => it.details.hours)
}

// Any choice can be cut down to the pieces on the paid services that it frees. That's why it's
// enough to try sets of services, and not of pieces.
proof fn paid_part_is_as_good(chosen: [Piece], desk: Desk, budget: Hours) {
  require is_a_choice(chosen, desk, budget)

  spec set = freed_by(chosen, desk).filter(is_paid)
  claim fit_together(set, desk, budget) and cost_of(set) == cost_of(freed_by(chosen, desk))
  claim hours_to_free(desk, set, live_pieces_of(desk)) <= chosen.sum(piece => piece.details.hours)

  prove every it in set { fits(it, desk, budget) } by {
    freed_service_fits(it, chosen, desk, budget)
  }

  prove every piece in desk.pieces {
    if piece.is_live() and set.any(it => desk.uses(piece, it.id)) { chosen.has(piece) }
  }

  prove hours_to_free(desk, set, live_pieces_of(desk))
    <= desk.pieces.filter(it => chosen.has(it)).sum(it => it.details.hours)
  prove every it in desk.services {
    set.has(it) == (is_freed_by(chosen, desk, it) and is_paid(it))
  }

  proof filter_twice(desk.services, it => is_freed_by(chosen, desk, it), is_paid, it => set.has(it))
}

proof fn best_set_beats(chosen: [Piece], set: [Service], desk: Desk, budget: Hours) {
  require is_a_choice(chosen, desk, budget)
  require is_best_of(desk, set, paid_and_fitting(desk, budget), live_pieces_of(desk), budget)

  claim cost_of(freed_by(chosen, desk)) <= cost_of(set)
  claim if cost_of(freed_by(chosen, desk)) == cost_of(set) {
    chosen.sum(piece => piece.details.hours) >= hours_to_free(desk, set, live_pieces_of(desk))
  }

  paid_part_is_as_good(chosen, desk, budget)
  other = freed_by(chosen, desk).filter(is_paid)
  prove every it in desk.services {
    other.has(it) == (is_freed_by(chosen, desk, it) and is_paid(it))
  }

  filter_twice(desk.services, it => is_freed_by(chosen, desk, it), is_paid, it => other.has(it))
  filter_twice(
    desk.services,
    it => it.details.monthly_cost > 0 and fits(it, desk, budget),
    it => other.has(it),
    it => other.has(it),
  )
  prove paid_and_fitting(desk, budget).filter(it => other.has(it)) == other
}

proof fn ticks_are_a_choice(ticked: Set<Text>, desk: Desk, budget: Hours) {
  require ticked_hours(desk.pieces, ticked) <= budget

  spec chosen = desk.pieces.filter(it => it.status is :freezable and ticked.has(it.id))
  claim is_a_choice(chosen, desk, budget)
  claim ticked_saving(desk, ticked) == cost_of(freed_by(chosen, desk))

  prove every it in desk.pieces {
    chosen.has(it) == (it.status is :freezable and ticked.has(it.id))
  }

  prove every it in desk.services {
    counts_as_saved(desk, ticked, it) == is_freed_by(chosen, desk, it)
  }
}

proof fn best_set_is_unbeaten(set: [Service], shown: Preview, desk: Desk, budget: Hours) {
  require shown.monthly_saving >= cost_of(set)
  require shown.hours == hours_to_free(desk, set, live_pieces_of(desk))
  require is_best_of(desk, set, paid_and_fitting(desk, budget), live_pieces_of(desk), budget)

  claim is_unbeaten(shown, desk, budget) and matches_each_row(shown, desk, budget)

  prove every ticked: Set<Text> {
    if ticked_hours(desk.pieces, ticked) <= budget {
      ticked_saving(desk, ticked) < cost_of(set)
        or (ticked_saving(desk, ticked) == cost_of(set)
          and ticked_hours(desk.pieces, ticked) >= shown.hours)
    }
  } by {
    ticks_are_a_choice(ticked, desk, budget)
    best_set_beats(
      desk.pieces.filter(it => it.status is :freezable and ticked.has(it.id)),
      set,
      desk,
      budget,
    )
  }

  prove every service in desk.services {
    if fits(service, desk, budget) { cost_of(set) >= saving_of_row(service, desk) }
  } by {
    row_is_a_choice(service, desk, budget)
    best_set_beats(
      desk.pieces.filter(piece => is_live_and_uses(desk, piece, service)),
      set,
      desk,
      budget,
    )
  }
}

// ## The rows of the ranking

spec fn matches_each_row(shown: Preview, desk: Desk, budget: Hours) -> Bool {
  every service in desk.services {
    if fits(service, desk, budget) { shown.monthly_saving >= saving_of_row(service, desk) }
  }
}

proof fn fitting_row_is_within(row: Prospect, desk: Desk, budget: Hours) {
  require ranking(desk).has(row) and fits(row.service, desk, budget)

  claim is_within(row, budget)

  row_is_on_the_desk(desk, row)
}

proof fn one_service_is_a_set(service: Service, desk: Desk, budget: Hours) {
  require desk.services.has(service) and fits(service, desk, budget)

  claim fit_together([service], desk, budget)

  prove desk.services.filter(it => [service].has(it)).has(service)
}

proof fn row_is_a_choice(service: Service, desk: Desk, budget: Hours) {
  require fits(service, desk, budget)

  spec live_pieces = desk.pieces.filter(piece => is_live_and_uses(desk, piece, service))
  claim is_a_choice(live_pieces, desk, budget)

  prove every it in desk.pieces { live_pieces.has(it) == is_live_and_uses(desk, it, service) }
}

proof fn ticks_of_a_row(service: Service, desk: Desk, budget: Hours, ticked: Set<Text>) {
  require fits(service, desk, budget) and ticks_exactly_pieces_of([service], desk, ticked)

  claim desk.pieces.filter(it => it.status is :freezable and ticked.has(it.id))
    == desk.pieces.filter(it => is_live_and_uses(desk, it, service))

  prove every it in desk.pieces {
    (it.status is :freezable and ticked.has(it.id)) == is_live_and_uses(desk, it, service)
  }
}

proof fn no_service_is_missed(shown: Preview, desk: Desk, budget: Hours) {
  require adds_up(shown, desk) and matches_each_row(shown, desk, budget)

  claim if shown.pieces.is_empty() { paid_and_fitting(desk, budget).is_empty() }

  prove every it in paid_and_fitting(desk, budget) { shown.monthly_saving > 0 } by {
    row_saves_its_own_cost(it, desk, budget)
  }

  prove if shown.pieces.is_empty() { shown.freed.is_empty() }
}

proof fn row_saves_its_own_cost(service: Service, desk: Desk, budget: Hours) {
  require desk.services.has(service) and fits(service, desk, budget)

  claim saving_of_row(service, desk) >= service.details.monthly_cost

  live_pieces = desk.pieces.filter(piece => is_live_and_uses(desk, piece, service))
  prove desk.services.filter(it => is_freed_by(live_pieces, desk, it)).has(service)
}
