import ./ranking { prospect }
import ./testing/desks { a_mark, a_piece, a_service, frozen }

test "an unused service waits for just the running services that directly need it" {
  (app, queue) =
    (a_service("app", 1, needed_ids: ["queue"]), a_service("queue", 1, needed_ids: ["store"]))
  layered = Desk {
    services: [
      app,
      Service { ..a_service("old app", 1, needed_ids: ["app", "store"]), shut_down: a_mark },
      queue,
      a_service("search", 1),
      a_service("site", 1, needed_ids: ["search"]),
      a_service("store", 1),
    ],
    pieces: [a_piece("lookup", 1, ["site"]), a_piece("quiz", 1, ["app"], frozen)],
  }

  expected: List<Readiness> = [
    :ready,
    :shut_down,
    :waiting([app]),
    :in_use,
    :in_use,
    :waiting([queue]),
  ]
  expect layered.services.map(it => Readiness(layered, prospect(layered, it))) == expected
}
