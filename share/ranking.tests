import ./testing/desks { a_piece, a_service, frozen, mixed_desk, protected }

test "unused services come first, then the best return with ties by cost, and held ones last" {
  expected: List<(Text, Outlook)> = [
    ("unused", :unused),
    ("database", :freeable(166.67)),
    ("tiles", :freeable(150)),
    ("search", :freeable(150)),
    ("held", :held),
  ]

  expect ranking(mixed_desk()).map(it => (it.service.id, it.outlook)) == expected
}

test "services that tie on their cost too stay in order of their names" {
  names: List<service.ServiceName> = ["a", "b", "c"]
  tied = Desk {
    services: names.map(name => a_service(name, 100)),
    pieces: [a_piece("quiz", 1, ["c", "b", "a"], each(:freezable, frozen, protected))],
  }

  expect ranking(tied).map(it => it.service.id) == ["a", "b", "c"]
}

test "a service also frees those whose live pieces are all among its own" {
  ranked = ranking(mixed_desk())
  expect ranked.map(it => it.also_frees(mixed_desk(), ranked).map(other => other.id).join(","))
    == ["", "search", "", "", ""]
}

expect ranking(Desk { services: [], pieces: [] }).is_empty()
expect saving_per_hour(0, 3) == 0
expect saving_per_hour(10_000_000, 0.01) == 1_000_000_000
