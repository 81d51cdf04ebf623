// Why the sets' numbers cover every choice of services, and their hours add up.
part of service_sets

spec fn set_count(services: [Service]) -> Int {
  claim result >= 1

  if services.is_empty() { 1 } else { 2 * set_count(services[..services.size - 1]) }
}

spec fn members(services: [Service], number: Int) -> [Service] {
  last = services.last() else return []
  earlier = members(services[..services.size - 1], number / 2)
  if number % 2 == 1 { earlier + [last] } else { earlier }
}

proof fn first_set_is_empty(services: [Service]) {
  claim members(services, 0).is_empty()

  if services.size > 0 { first_set_is_empty(services[..services.size - 1]) }
}

proof fn members_are_chosen(services: [Service], number: Int) {
  claim is_chosen_from(members(services, number), services)

  members_are_among(services, number, members(services, number))
}

proof fn members_are_among(services: [Service], number: Int, all: [Service]) {
  require every it in members(services, number) { all.has(it) }

  claim every it in members(services, number) { services.has(it) }
  claim cost_of(members(services, number)) <= cost_of(services.filter(it => all.has(it)))

  if services.size > 0 {
    members_are_among(services[..services.size - 1], number / 2, all)
  }
}

spec fn number_of(services: [Service], chosen: [Service]) -> Int {
  claim 0 <= result < set_count(services)
  claim members(services, result) == services.filter(it => chosen.has(it))

  last = services.last() else return 0
  2 * number_of(services[..services.size - 1], chosen) + if chosen.has(last) { 1 } else { 0 }
}

proof fn hours_split(desk: Desk, set: [Service], last: Service, pieces: [Piece]) {
  spec on_last = pieces.filter(piece => desk.uses(piece, last.id))
  spec elsewhere = pieces.filter(piece => not desk.uses(piece, last.id))
  claim hours_to_free(desk, set, pieces)
    == hours_to_free(desk, set, elsewhere) + hours_to_free(desk, set, on_last)
  claim hours_to_free(desk, set + [last], pieces)
    == hours_to_free(desk, set, elsewhere) + on_last.sum(piece => piece.details.hours)

  if pieces.size > 0 { hours_split(desk, set, last, pieces[..pieces.size - 1]) }
}
