// These tests break each rule on purpose. The mutations never do, so nothing else would notice if a
// rule were weakened or removed.

const stamp = Stamp { user_id: "ann", at: Moment.epoch() }
const protection = SavedStatus.protected(stamp, "It won a prize.")

fn a_service(name: service.ServiceName) -> SavedService {
  SavedService { details: ServiceDetails { name, monthly_cost: 100 } }
}

fn a_piece(title: piece.Title, service_ids: List<Text>) -> SavedPiece {
  SavedPiece { details: PieceDetails { title, hours: 1, service_ids } }
}

fn a_plan(user_id: Str) -> SavedPlan {
  SavedPlan { name: "Spring", piece_ids: ["live"], stamp: Stamp { ..stamp, user_id } }
}

fn an_event(user_id: Str, deed: Deed) -> SavedEvent {
  SavedEvent {
    stamp: Stamp { ..stamp, user_id },
    subject: Subject { kind: :piece, id: "live", name: "Live" },
    deed,
  }
}

fn starting_state() -> State {
  var db = State {}
  db.services.insert("tiles", a_service("Tiles"))
  db.services.insert("unused", a_service("Unused"))
  db.services.insert("stopped", SavedService { ..a_service("Stopped"), shut_down: stamp })
  db.pieces.insert("live", a_piece("Live", ["tiles"]))
  db.pieces.insert("protected", SavedPiece {
    ..a_piece("Protected", ["tiles"]),
    status: protection,
  })

  db.pieces.insert("frozen", SavedPiece { ..a_piece("Frozen", ["unused"]), status: :frozen(stamp) })
  db.plans.insert("ann's", a_plan("ann"))
  db.plans.insert("bo's", a_plan("bo"))
  db.events.insert("first", an_event("ann", :added))
  db
}

// Returns the roles in which the rules would let Ann make this edit.
fn who_may(make_edit: fn(edit State)) -> List<Role> {
  before = starting_state()
  var after = copy before
  make_edit(edit after)
  Role.all.filter(role => {
    var tx = saved_state.fake_tx("ann", Moment.epoch(), role.rank())
    saved_state.run_rules(before, after, edit tx)
    tx.broken_rule is none
  })
}

fn who_may_edit(piece_id: Str, make_edit: fn(edit SavedPiece)) -> List<Role> {
  who_may(db => {
    _ = db.pieces.update(piece_id, saved => make_edit(edit saved))
  })
}

const nobody: List<Role> = []
const developers: List<Role> = [:developer, :admin]

test "only an admin can set someone else's name" {
  expect who_may(db => db.names.put("ann", "Ann")) == Role.all
  expect who_may(db => db.names.put("bo", "Bo")) == [:admin]
}

test "only a developer lists services and pieces" {
  expect who_may(db => db.services.put(each("tiles", "new"), a_service("Maps"))) == developers
  expect who_may(db => db.services.remove("unused")) == developers
  expect who_may(db => db.pieces.put(each("live", "new"), a_piece("Other", ["tiles"])))
    == developers
  expect who_may(db => db.pieces.remove("live")) == developers
}

test "only a developer freezes or thaws a piece" {
  expect who_may_edit("live", it => { it.status = :frozen(stamp) }) == developers
  expect who_may_edit("frozen", it => { it.status = :freezable }) == developers
}

test "only an editor adds or lifts a protection" {
  expect who_may_edit("live", it => { it.status = protection }) == [:editor]
  expect who_may_edit("protected", it => { it.status = :freezable }) == [:editor]
  expect who_may_edit("protected", it => { it.status = :protected(stamp, "Other") }) == [:editor]
}

test "a protected piece isn't frozen, deleted or hollowed out" {
  expect who_may_edit("protected", it => { it.status = :frozen(stamp) }) == nobody
  expect who_may(db => db.pieces.remove("protected")) == nobody
  expect who_may_edit("protected", it => { it.details.title = "Other" }) == nobody
  expect who_may_edit("protected", it => { it.details.link = "https://example.com" }) == nobody
  expect who_may_edit("protected", it => { it.details.service_ids = ["unused"] }) == nobody
  expect who_may_edit("protected", it => it.details.service_ids.push("unused")) == developers
}

test "a live piece's services are running" {
  expect who_may_edit("live", it => it.details.service_ids.push(each("stopped", "gone"))) == nobody
  expect who_may_edit("frozen", it => it.details.service_ids.push("stopped")) == developers
  expect who_may(db => db.pieces.put(each("frozen", "new"), a_piece("New", ["stopped"]))) == nobody
}

test "a service that a live piece uses keeps running" {
  stopped = SavedService { ..a_service("Other"), shut_down: stamp }
  expect who_may(db => db.services.put("unused", stopped)) == developers
  expect who_may(db => db.services.remove("tiles")) == nobody

  // This leaves only the protected piece on it.
  expect who_may(db => {
    db.pieces.remove("live")
    db.services.put("tiles", stopped)
  }) == nobody
}

test "developers and editors change only their own plans" {
  planners: List<Role> = [:developer, :editor, :admin]
  expect who_may(db => db.plans.put("new", a_plan("ann"))) == planners
  expect who_may(db => db.plans.remove("ann's")) == planners
  expect who_may(db => db.plans.remove("bo's")) == [:admin]
  expect who_may(db => db.plans.put("new", a_plan("bo"))) == nobody
}

test "the history is only added to, and in one's own name" {
  expect who_may(db => db.events.put("new", an_event("ann", :edited))).has(:developer)
  expect who_may(db => db.events.put("new", an_event("bo", :edited))) == nobody
  expect who_may(db => db.events.put("first", an_event("ann", :edited))) == nobody
  expect who_may(db => db.events.remove("first")) == nobody
}

test "a new stamp has the caller and the time of the call" {
  forged = each(Stamp { ..stamp, user_id: "bo" }, Stamp { ..stamp, at: stamp.at + 1h })
  expect who_may_edit("live", it => { it.status = :frozen(forged) }) == nobody
  expect who_may_edit("frozen", it => { it.status = :frozen(forged) }) == nobody
  for id in ["live", "protected"] {
    expect who_may_edit(id, it => { it.status = :protected(forged, "It won a prize.") }) == nobody
  }

  for id in ["unused", "stopped"] {
    expect who_may(db => {
      _ = db.services.update(id, it => { it.shut_down = forged })
    }) == nobody
  }

  expect who_may(db => db.plans.put("new", SavedPlan { ..a_plan("ann"), stamp: forged })) == nobody
  expect who_may(db => db.events.put("new", SavedEvent {
    ..an_event("ann", :edited),
    stamp: forged,
  })) == nobody
}
