// These tests break each rule on purpose. The mutations never do, so nothing else would notice if a
// rule were weakened or removed.

fn a_service(name: service.ServiceName) -> SavedService {
  SavedService { details: ServiceDetails { name, monthly_cost: 100 } }
}

fn starting_state() -> State {
  var db = State {}
  db.services.insert("tiles", a_service("Tiles"))
  db
}

// Returns the roles in which the rules would let Ann make this edit.
fn who_may(make_edit: fn(edit State)) -> List<Role> {
  before = starting_state()
  var after = copy before
  make_edit(edit after)
  Role.all.filter(role => {
    var tx = saved_state.fake_tx("ann", Moment.epoch(), role.rank())
    saved_state.run_rules(before, after, edit tx)
    tx.broken_rule is none
  })
}

const developers: List<Role> = [:developer, :admin]

test "only an admin can set someone else's name" {
  expect who_may(db => db.names.put("ann", "Ann")) == Role.all
  expect who_may(db => db.names.put("bo", "Bo")) == [:admin]
}

test "only a developer changes a service" {
  expect who_may(db => db.services.put(each("tiles", "new"), a_service("Maps"))) == developers
  expect who_may(db => db.services.remove("tiles")) == developers
}
