// These tests break each rule on purpose. The mutations never do, so nothing else would notice if a
// rule were weakened or removed.

fn a_service(name: service.ServiceName) -> SavedService {
  SavedService { details: ServiceDetails { name, monthly_cost: 100 } }
}

fn a_piece(title: piece.Title, service_ids: List<Text>) -> SavedPiece {
  SavedPiece { details: PieceDetails { title, hours: 1, service_ids } }
}

fn starting_state() -> State {
  var db = State {}
  db.services.insert("tiles", a_service("Tiles"))
  db.services.insert("unused", a_service("Unused"))
  db.pieces.insert("live", a_piece("Live", ["tiles"]))
  db
}

// Returns the roles in which the rules would let Ann make this edit.
fn who_may(make_edit: fn(edit State)) -> List<Role> {
  before = starting_state()
  var after = copy before
  make_edit(edit after)
  Role.all.filter(role => {
    var tx = saved_state.fake_tx("ann", Moment.epoch(), role.rank())
    saved_state.run_rules(before, after, edit tx)
    tx.broken_rule is none
  })
}

const developers: List<Role> = [:developer, :admin]

test "only an admin can set someone else's name" {
  expect who_may(db => db.names.put("ann", "Ann")) == Role.all
  expect who_may(db => db.names.put("bo", "Bo")) == [:admin]
}

test "only a developer lists services and pieces" {
  expect who_may(db => db.services.put(each("tiles", "new"), a_service("Maps"))) == developers
  expect who_may(db => db.services.remove("unused")) == developers
  expect who_may(db => db.pieces.put(each("live", "new"), a_piece("Other", ["tiles"])))
    == developers
  expect who_may(db => db.pieces.remove("live")) == developers
}
