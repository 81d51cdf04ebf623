// Why it's enough for the rules to look at the rows that have changed.
part of harms

type Services = SpecMap<Text, SavedService>

proof fn needs_of_running_services_run(services: Services, id: Text) {
  require every from: Text {
    every to: Text {
      if runs(services, from) and needs(services, from, to) { runs(services, to) }
    }
  }

  claim every start: Text {
    if runs(services, start) and leads_to(services, start, id) { runs(services, id) }
  } by {
    reach.carries_over(start, id, (a, b) => needs(services, a, b), it => runs(services, it))
  }
}

spec fn runs(services: Services, id: Text) -> Bool {
  services.get(id) is some(it) and it.shut_down is none
}

pub proof fn no_loop_is_made(before: State, after: State) {
  spec was = before.services.contents()
  spec now = after.services.contents()
  claim if has_no_loop(before) and changes_make_no_loop(was, now) { has_no_loop(after) }

  if has_no_loop(before) and changes_make_no_loop(was, now) {
    prove every id: Text {
      every start: Text {
        if needs(now, id, start) and leads_to(now, start, id) { needs_itself(was, id) }
      }
    } by {
      loop_is_not_new(was, now, id, start)
    }
  }
}

spec fn changes_make_no_loop(was: Services, now: Services) -> Bool {
  every id: Text {
    was.get(id)?.details.needed_ids == now.get(id)?.details.needed_ids or not needs_itself(now, id)
  }
}

// Each service on a loop needs itself, so none of them has had its needs changed.
proof fn loop_is_not_new(was: Services, now: Services, id: Text, start: Text) {
  require changes_make_no_loop(was, now) and needs(now, id, start) and leads_to(now, start, id)

  claim needs_itself(was, id)

  prove every from: Text {
    every to: Text {
      if leads_to(now, start, from) and needs(now, from, to) and leads_to(now, to, id) {
        needs_itself(now, from)
      }
    }
  } by {
    reach.link_in_front(id, start, from, (a, b) => needs(now, a, b))
    reach.routes_join(to, id, from, (a, b) => needs(now, a, b))
  }

  reach.route_lasts(start, id, (a, b) => needs(now, a, b), (a, b) => needs(was, a, b))
  prove needs_itself(now, id)
}

pub proof fn held_routes_last(before: State, after: State) {
  claim if keeps_held_needs(before, after) and keeps_protected_lists(before, after) {
    cuts_nothing_off(before, after)
  }

  if keeps_held_needs(before, after) {
    prove every key: Text {
      every id: Text {
        if before.pieces.row(key) is some(piece) and piece.status is :protected(_, _) {
          every start in piece.details.service_ids {
            if leads_to(before.services.contents(), start, id) {
              leads_to(after.services.contents(), start, id)
            }
          }
        }
      }
    } by {
      routes_of_a_piece_last(before, after, key, id)
    }
  }
}

spec fn keeps_held_needs(before: State, after: State) -> Bool {
  every id: Text {
    every needed_id: Text {
      if needs(before.services.contents(), id, needed_id) and is_held(before, id) {
        needs(after.services.contents(), id, needed_id)
      }
    }
  }
}

spec fn keeps_protected_lists(before: State, after: State) -> Bool {
  every key: Text {
    if before.pieces.row(key) is some(was) and was.status is :protected(_, _) {
      after.pieces.row(key) is some(now)
        and was.details.service_ids.all(id => now.details.service_ids.has(id))
    }
  }
}

proof fn routes_of_a_piece_last(before: State, after: State, key: Text, id: Text) {
  spec was = before.services.contents()
  spec now = after.services.contents()

  require keeps_held_needs(before, after)

  claim if before.pieces.row(key) is some(piece) and piece.status is :protected(_, _) {
    every start in piece.details.service_ids {
      if leads_to(was, start, id) { leads_to(now, start, id) }
    }
  }

  if before.pieces.row(key) is some(piece) and piece.status is :protected(_, _) {
    prove every start in piece.details.service_ids {
      if leads_to(was, start, id) { leads_to(now, start, id) }
    } by {
      prove every it: Text {
        if leads_to(was, start, it) { is_held(before, it) }
      }

      route_lasts(was, now, start, id)
    }
  }
}

proof fn route_lasts(was: Services, now: Services, start: Text, id: Text) {
  require every from: Text {
    every to: Text {
      if leads_to(was, start, from) and needs(was, from, to) { needs(now, from, to) }
    }
  }

  claim if leads_to(was, start, id) { leads_to(now, start, id) }

  reach.route_lasts(start, id, (a, b) => needs(was, a, b), (a, b) => needs(now, a, b))
}
