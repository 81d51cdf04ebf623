// Facts about lists that several proofs use.

pub proof fn filter_twice<T: Exact>(
  items: [T],
  first: fn(T) -> Bool,
  second: fn(T) -> Bool,
  both: fn(T) -> Bool,
) {
  require every it in items { both(it) == (first(it) and second(it)) }

  claim items.filter(first).filter(second) == items.filter(both)

  if items.size > 0 { filter_twice(items[..items.size - 1], first, second, both) }
}

pub proof fn count_is_higher<T: Exact>(items: [T], fewer: fn(T) -> Bool, more: fn(T) -> Bool) {
  require every it in items {
    if fewer(it) { more(it) }
  }

  claim items.count(fewer) + Int(items.any(it => more(it) and not fewer(it))) <= items.count(more)

  if items.size > 0 { count_is_higher(items[..items.size - 1], fewer, more) }
}
