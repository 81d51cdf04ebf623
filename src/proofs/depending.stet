// Facts about the saved services' needs that the mutations' proofs use.
part of depending

proof fn search_is_exact(found: Set<Text>, services: SpecMap<Text, SavedService>, starts: [Text]) {
  require every start in starts { found.has(start) }
  require reach.is_closed(id => found.has(id), (a, b) => needs(services, a, b))
  require reach.is_search_order(found.keys(), starts, (a, b) => needs(services, a, b))

  claim every id: Text { found.has(id) == any_leads_to(services, starts, id) }

  reach.search_is_exact(found, starts, (a, b) => needs(services, a, b))
}

proof fn holders_are_listed(db: State, protected: [SavedPiece], id: Text) {
  require every it in protected {
    it.status is :protected(_, _) and any key: Text { db.pieces.row(key) == it }
  }

  require every key: Text {
    if db.pieces.row(key) is some(it) and it.status is :protected(_, _) { protected.has(it) }
  }

  claim is_held(db, id) == any piece in protected {
    any listed in piece.details.service_ids { leads_to(db.services.contents(), listed, id) }
  }
}

// What leads to a service doesn't depend on its own needs, or even on whether it's listed.
pub proof fn own_needs_dont_matter(
  was: SpecMap<Text, SavedService>,
  now: SpecMap<Text, SavedService>,
  starts: [Text],
  id: Text,
) {
  require every other: Text { other == id or identical(now.get(other), was.get(other)) }

  claim any_leads_to(now, starts, id) == any_leads_to(was, starts, id)

  prove every start in starts {
    reach.leads_to(start, id, (a, b) => needs(now, a, b))
      == reach.leads_to(start, id, (a, b) => needs(was, a, b))
  } by {
    reach.route_lasts(start, id, (a, b) => needs(now, a, b), (a, b) => needs(was, a, b))
    reach.route_lasts(start, id, (a, b) => needs(was, a, b), (a, b) => needs(now, a, b))
  }
}

pub proof fn only_what_is_needed_is_led_to(services: SpecMap<Text, SavedService>, id: Text) {
  require every other: Text { not needs(services, other, id) }

  claim every start: Text {
    if leads_to(services, start, id) { start == id }
  }

  prove every start: Text {
    if leads_to(services, start, id) and start != id { false }
  } by {
    reach.carries_over(start, id, (a, b) => needs(services, a, b), it => it != id)
  }
}
