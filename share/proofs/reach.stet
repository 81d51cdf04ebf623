// The facts about `leads_to` that other proofs use, so that they needn't count steps.
part of reach

pub proof fn leads_to_itself(id: Text, is_link: fn(Text, Text) -> Bool) {
  claim leads_to(id, id, is_link)

  in_some_steps(Steps { count: 0 }, id, id, is_link)
}

proof fn in_some_steps(steps: Steps, from: Text, to: Text, is_link: fn(Text, Text) -> Bool) {
  require leads_within(steps.count, from, to, is_link)

  claim leads_to(from, to, is_link)
}

// What's passed along each link is passed along any number of them.
pub proof fn carries_over(
  from: Text,
  to: Text,
  is_link: fn(Text, Text) -> Bool,
  holds: fn(Text) -> Bool,
) {
  require leads_to(from, to, is_link) and holds(from) and is_closed(holds, is_link)

  claim holds(to)

  prove every steps: Steps {
    if leads_within(steps.count, from, to, is_link) { holds(to) }
  } by {
    carries_within(steps, from, to, is_link, holds)
  }
}

proof fn carries_within(
  steps: Steps,
  from: Text,
  to: Text,
  is_link: fn(Text, Text) -> Bool,
  holds: fn(Text) -> Bool,
) {
  require leads_within(steps.count, from, to, is_link) and holds(from) and is_closed(holds, is_link)
  decreases max(steps.count, 0)

  claim holds(to)

  if steps.count > 0 {
    prove every next: Text {
      if is_link(from, next) and leads_within(steps.count - 1, next, to, is_link) { holds(to) }
    } by {
      carries_within(Steps { count: steps.count - 1 }, next, to, is_link, holds)
    }
  }
}

pub proof fn link_in_front(from: Text, next: Text, to: Text, is_link: fn(Text, Text) -> Bool) {
  require is_link(from, next) and leads_to(next, to, is_link)

  claim leads_to(from, to, is_link)

  prove every steps: Steps {
    if leads_within(steps.count, next, to, is_link) { leads_to(from, to, is_link) }
  } by {
    in_some_steps(Steps { count: max(steps.count, 0) + 1 }, from, to, is_link)
  }
}

pub proof fn routes_join(from: Text, middle: Text, to: Text, is_link: fn(Text, Text) -> Bool) {
  require leads_to(from, middle, is_link) and leads_to(middle, to, is_link)

  claim leads_to(from, to, is_link)

  prove every a: Text {
    every b: Text {
      if is_link(a, b) and leads_to(b, to, is_link) { leads_to(a, to, is_link) }
    }
  } by {
    link_in_front(a, b, to, is_link)
  }

  if not leads_to(from, to, is_link) {
    carries_over(from, middle, is_link, id => not leads_to(id, to, is_link))
  }
}

pub proof fn link_behind(from: Text, last: Text, to: Text, is_link: fn(Text, Text) -> Bool) {
  require leads_to(from, last, is_link) and is_link(last, to)

  claim leads_to(from, to, is_link)

  leads_to_itself(to, is_link)
  link_in_front(last, to, to, is_link)
  routes_join(from, last, to, is_link)
}

proof fn found_ids_are_led_to(
  ids: [Text],
  count: Int,
  starts: [Text],
  is_link: fn(Text, Text) -> Bool,
) {
  require 0 <= count <= ids.size and is_search_order(ids, starts, is_link)

  claim every at in 0..count {
    any start in starts { leads_to(start, ids[at], is_link) }
  }

  if count > 0 {
    found_ids_are_led_to(ids, count - 1, starts, is_link)
    last = ids[count - 1]
    leads_to_itself(last, is_link)
    prove every start in starts {
      every id in ids {
        if leads_to(start, id, is_link) and is_link(id, last) { leads_to(start, last, is_link) }
      }
    } by {
      link_behind(start, id, last, is_link)
    }
  }
}

proof fn routes_reverse(
  from: Text,
  to: Text,
  is_link: fn(Text, Text) -> Bool,
  is_reversed: fn(Text, Text) -> Bool,
) {
  require every a: Text {
    every b: Text { is_link(a, b) == is_reversed(b, a) }
  }

  claim if leads_to(from, to, is_link) { leads_to(to, from, is_reversed) }

  leads_to_itself(from, is_reversed)
  prove every a: Text {
    every b: Text {
      if leads_to(a, from, is_reversed) and is_link(a, b) { leads_to(b, from, is_reversed) }
    }
  } by {
    link_in_front(b, a, from, is_reversed)
  }

  if leads_to(from, to, is_link) {
    carries_over(from, to, is_link, id => leads_to(id, from, is_reversed))
  }
}

// A route lasts as long as the links on the way do. Those that leave its end don't matter.
pub proof fn route_lasts(
  from: Text,
  to: Text,
  was_link: fn(Text, Text) -> Bool,
  is_link: fn(Text, Text) -> Bool,
) {
  require keeps_links_between(from, to, was_link, is_link)

  claim if leads_to(from, to, was_link) { leads_to(from, to, is_link) }

  leads_to_itself(from, was_link)
  prove every steps: Steps {
    if leads_within(steps.count, from, to, was_link) { leads_to(from, to, is_link) }
  } by {
    rest_of_route_lasts(steps, from, from, to, was_link, is_link)
  }
}

pub spec fn keeps_links_between(
  from: Text,
  to: Text,
  was_link: fn(Text, Text) -> Bool,
  is_link: fn(Text, Text) -> Bool,
) -> Bool {
  every a: Text {
    every b: Text {
      if a != to and leads_to(from, a, was_link) and was_link(a, b) and leads_to(b, to, was_link) {
        is_link(a, b)
      }
    }
  }
}

proof fn rest_of_route_lasts(
  steps: Steps,
  from: Text,
  at: Text,
  to: Text,
  was_link: fn(Text, Text) -> Bool,
  is_link: fn(Text, Text) -> Bool,
) {
  require keeps_links_between(from, to, was_link, is_link)
  require leads_to(from, at, was_link) and leads_within(steps.count, at, to, was_link)
  decreases max(steps.count, 0)

  claim leads_to(at, to, is_link)

  leads_to_itself(at, is_link)
  if at != to {
    prove every next: Text {
      if was_link(at, next) and leads_within(steps.count - 1, next, to, was_link) {
        leads_to(at, to, is_link)
      }
    } by {
      link_behind(from, at, next, was_link)
      in_some_steps(Steps { count: steps.count - 1 }, next, to, was_link)
      rest_of_route_lasts(Steps { count: steps.count - 1 }, from, next, to, was_link, is_link)
      link_in_front(at, next, to, is_link)
    }
  }
}
