// What "at any depth" means, for the page's services and the server's alike.
part proofs/reach

// Whether some number of links, which may be none, lead from one id to the other.
pub spec fn leads_to(from: Text, to: Text, is_link: fn(Text, Text) -> Bool) -> Bool {
  opaque
  any steps: Steps { leads_within(steps.count, from, to, is_link) }
}

// This Int has no limit.
spec data Steps { count: Int }

spec fn leads_within(steps: Int, from: Text, to: Text, is_link: fn(Text, Text) -> Bool) -> Bool {
  from == to
    or (steps > 0 and any next: Text {
      is_link(from, next) and leads_within(steps - 1, next, to, is_link)
    })
}

// What `graph.reachable` claims of its answer is enough to show that it has just what the starts
// lead to.
pub proof fn search_is_exact(found: Set<Text>, starts: [Text], is_link: fn(Text, Text) -> Bool) {
  require every start in starts { found.has(start) }
  require is_closed(id => found.has(id), is_link)
  require is_search_order(found.keys(), starts, is_link)

  claim every id: Text {
    found.has(id) == any start in starts { leads_to(start, id, is_link) }
  }

  prove every id: Text {
    every start in starts {
      if leads_to(start, id, is_link) { found.has(id) }
    }
  } by {
    carries_over(start, id, is_link, it => found.has(it))
  }

  found_ids_are_led_to(found.keys(), found.keys().size, starts, is_link)
}

// The same for a search that follows each link backward.
pub proof fn backward_search_is_exact(
  found: Set<Text>,
  goals: [Text],
  is_link: fn(Text, Text) -> Bool,
) {
  require every goal in goals { found.has(goal) }
  require is_closed(id => found.has(id), (a, b) => is_link(b, a))
  require is_search_order(found.keys(), goals, (a, b) => is_link(b, a))

  claim every id: Text {
    found.has(id) == any goal in goals { leads_to(id, goal, is_link) }
  }

  search_is_exact(found, goals, (a, b) => is_link(b, a))
  prove every id: Text {
    every goal in goals {
      leads_to(id, goal, is_link) == leads_to(goal, id, (a, b) => is_link(b, a))
    }
  } by {
    routes_reverse(id, goal, is_link, (a, b) => is_link(b, a))
    routes_reverse(goal, id, (a, b) => is_link(b, a), is_link)
  }
}

// No link goes from an id that passes this test to one that doesn't.
pub spec fn is_closed(holds: fn(Text) -> Bool, is_link: fn(Text, Text) -> Bool) -> Bool {
  opaque
  every from: Text {
    every to: Text {
      if holds(from) and is_link(from, to) { holds(to) }
    }
  }
}

pub spec fn is_search_order(ids: [Text], starts: [Text], is_link: fn(Text, Text) -> Bool) -> Bool {
  every at, id in ids {
    starts.has(id) or any earlier in 0..at { is_link(ids[earlier], id) }
  }
}
