// Why a replacement's checks on the two services are enough for everything that moves.
part of replacing

type Services = SpecMap<Text, SavedService>

proof fn only_one_set_moves(db: State, old_id: Text, shown: Moving, now: Moving) {
  require is_what_moves(now, db, old_id)

  claim (shown == now) == is_what_moves(shown, db, old_id)

  if is_what_moves(shown, db, old_id) {
    same_ids(shown.piece_ids, now.piece_ids)
    same_ids(shown.service_ids, now.service_ids)
  }
}

proof fn same_ids(a: Set<Text>, b: Set<Text>) {
  require every id: Text { a.has(id) == b.has(id) }

  claim a == b

  prove a.has_all(b) and b.has_all(a)
  prove a.same_as(b)
}

// A protected piece that depends on something that would move depends on the old service too.
proof fn nothing_held_moves(db: State, old_id: Text) {
  require not is_held(db, old_id)

  claim moves_nothing_held(db, old_id)

  routes_grow(db.services.contents(), old_id)
}

proof fn routes_grow(services: Services, id: Text) {
  claim leads_to(services, id, id)
  claim every first: Text {
    every from: Text {
      every to: Text {
        if leads_to(services, first, from) and depending.needs(services, from, to) {
          leads_to(services, first, to)
        }
      }
    }
  } by {
    reach.link_behind(first, from, to, (a, b) => depending.needs(services, a, b))
  }

  reach.leads_to_itself(id, (a, b) => depending.needs(services, a, b))
}

// `replaces`, partway through: just these have moved so far.
spec fn moves(
  was: State,
  now: State,
  piece_ids: [Text],
  service_ids: [Text],
  old_id: Text,
  new_id: Text,
) -> Bool {
  identical(now, State { ..was, pieces: now.pieces, services: now.services, events: now.events })
    and (every id: Text {
      if piece_ids.has(id) {
        was.pieces.row(id) is some(saved)
          and now.pieces.row(id) is some(moved)
          and is_moved_piece(saved, moved, old_id, new_id)
      } else {
        identical(now.pieces.row(id), was.pieces.row(id))
      }
    })
    and (every id: Text {
      if service_ids.has(id) {
        was.services.row(id) is some(saved)
          and now.services.row(id) is some(moved)
          and is_moved_service(saved, moved, old_id, new_id)
      } else {
        identical(now.services.row(id), was.services.row(id))
      }
    })
}

proof fn moving_keeps_rows_sound(before: State, after: State, old_id: Text, new_id: Text) {
  require is_replaceable(before, old_id, new_id) and replaces(before, after, old_id, new_id)

  claim if is_sound(before) { leaves_sound_rows(before, after, old_id) }

  moving_makes_no_loop(before, after, old_id, new_id)
}

proof fn moving_makes_no_loop(before: State, after: State, old_id: Text, new_id: Text) {
  spec was = before.services.contents()
  spec now = after.services.contents()

  require not leads_to(was, new_id, old_id) and only_adds_links_to(was, now, new_id)

  claim if harms.has_no_loop(before) {
    every id: Text {
      if depending.needs(was, id, old_id) { not needs_itself(now, id) }
    }
  }

  prove every id: Text {
    every start: Text {
      if depending.needs(was, id, old_id)
          and depending.needs(now, id, start)
          and leads_to(now, start, id) {
        needs_itself(was, id)
      }
    }
  } by {
    way_back_is_not_new(was, now, old_id, new_id, start, id)
  }
}

spec fn only_adds_links_to(was: Services, now: Services, new_id: Text) -> Bool {
  every from: Text {
    every to: Text {
      if depending.needs(now, from, to) { depending.needs(was, from, to) or to == new_id }
    }
  }
}

// A route that takes a new link ends somewhere that the new service already led to, and none of
// those needs the old one.
proof fn way_back_is_not_new(
  was: Services,
  now: Services,
  old_id: Text,
  new_id: Text,
  start: Text,
  id: Text,
) {
  require not leads_to(was, new_id, old_id) and only_adds_links_to(was, now, new_id)
  require depending.needs(was, id, old_id) and leads_to(now, start, id)

  claim start != new_id and leads_to(was, start, id)

  routes_grow(was, start)
  routes_grow(was, new_id)
  reach.carries_over(
    start,
    id,
    (a, b) => depending.needs(now, a, b),
    it => leads_to(was, start, it) or leads_to(was, new_id, it),
  )
}
