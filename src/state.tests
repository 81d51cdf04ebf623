// These tests break each rule on purpose. The mutations never do, so nothing else would notice if a
// rule were weakened or removed.
import ./testing/saved_rows {
  a_piece, a_plan, a_protection, a_service, an_event, rule_broken_by, stamp, with_needs,
}

// Returns the roles in which the rules would let Ann make this edit, if she put it in the history.
fn who_may(make_edit: fn(edit State)) -> List<Role> {
  Role.all.filter(role => {
    broken = rule_broken_by(role, db => {
      before = copy db
      make_edit(edit db)
      write_history(before, edit db)
    })

    broken is none
  })
}

fn write_history(before: State, edit db: State) {
  for id in ["live", "protected", "frozen", "retired", "new"] {
    (was, now) = (before.pieces.get(id), db.pieces.get(id))
    if was == now { continue }
    deed: Deed = match (was?.status, now?.status) {
      (none, _) => :added
      (_, none) => :deleted
      (earlier, later) if earlier == later => :edited
      (_, some(:protected(_, reason))) => :protected(reason)
      (_, some(:frozen(_))) => :frozen
      (some(:frozen(_)), _) => :thawed
      else => :lifted
    }

    subject = Subject {
      kind: :piece,
      id,
      name: now?.details.title else was?.details.title else "?",
    }

    db.events.insert("piece {id}", SavedEvent { stamp, subject, deed })
  }

  for id in before.services.all().keys() + ["new"] {
    (was, now) = (before.services.get(id), db.services.get(id))
    if was == now { continue }
    deed: Deed = match (was, now) {
      (none, _) => :added
      (_, none) => :deleted
      (some(earlier), some(later)) if earlier.shut_down == later.shut_down => :edited
      (_, some(later)) => if later.shut_down is none { :restored } else { :shut_down(100) }
    }

    subject = Subject {
      kind: :service,
      id,
      name: now?.details.name else was?.details.name else "?",
    }

    db.events.insert("service {id}", SavedEvent { stamp, subject, deed })
  }
}

fn who_may_edit(piece_id: Str, make_edit: fn(edit SavedPiece)) -> List<Role> {
  who_may(db => {
    _ = db.pieces.update(piece_id, saved => make_edit(edit saved))
  })
}

fn who_may_set_needs(id: Str, needed_ids: List<Text>) -> List<Role> {
  who_may(
    db => db.services.put(id, with_needs(db.services.get(id) else a_service("New"), needed_ids))
  )
}

fn shut_down(edit db: State, id: Str, signed: Stamp) {
  _ = db.services.update(id, it => { it.shut_down = signed })
}

const nobody: List<Role> = []
const developers: List<Role> = [:developer, :admin]

test "only an admin can set someone else's name" {
  expect who_may(db => db.names.put("ann", "Ann")) == Role.all
  expect who_may(db => db.names.put("bo", "Bo")) == [:admin]
}

// Ann, who has this role, has invited Xia. Returns the rule that an edit would then break, if any.
fn invitation_rule_broken_by(
  role: Role,
  make_edit: fn(edit State, edit saved_state.Tx, Text),
) -> Text? {
  var before = State {}, tx = saved_state.fake_tx("boss", Moment.epoch(), Role.admin.rank())
  ann = members.add_account(edit tx, "ann@example.com", members.no_password(), database)
  xia = members.add_account(edit tx, "xia@example.com", members.no_password(), database)
  members.set_role(edit tx, ann.id, role.rank(), members.allowed_by_app(), database)
  before.inviters.put(xia.id, ann.id)
  var after = copy before
  make_edit(edit after, edit tx, ann.id)
  saved_state.run_rules(before, after, edit tx)
  tx.broken_rule.map(it => "{it}")
}

test "an invitation stays open only while whoever really sent it is an admin" {
  expect Role.all.filter(role => invitation_rule_broken_by(role, (_, _, _) => {}) is none)
    == [:admin]
  disabled = invitation_rule_broken_by(:admin, (_, tx, ann_id) => {
    members.disable(edit tx, ann_id, members.allowed_by_app(), database)
  })

  expect (disabled else "").contains("an open invitation's sender is still an admin")
  forgotten = invitation_rule_broken_by(:admin, (db, _, _) => db.inviters.clear())
  expect (forgotten else "").contains("an open invitation keeps its sender")
  forged = invitation_rule_broken_by(:admin, (db, _, ann_id) => db.inviters.put("yan", ann_id))
  expect (forged else "").contains("an invitation belongs to whoever sent it")
}

test "only a developer lists services and pieces" {
  expect who_may(db => db.services.put(each("tiles", "new"), a_service("Maps"))) == developers
  expect who_may(db => db.services.remove("unlisted")) == developers
  expect who_may(db => db.pieces.put(each("live", "new"), a_piece("Other", ["tiles"])))
    == developers
  expect who_may(db => db.pieces.remove("live")) == developers
}

test "only a developer freezes or thaws a piece" {
  expect who_may_edit("live", it => { it.status = :frozen(stamp) }) == developers
  expect who_may_edit("frozen", it => { it.status = :freezable }) == developers
}

test "only an editor adds or lifts a protection" {
  expect who_may_edit("live", it => { it.status = a_protection }) == [:editor]
  expect who_may_edit("protected", it => { it.status = :freezable }) == [:editor]
  expect who_may_edit("protected", it => { it.status = :protected(stamp, "Other") }) == [:editor]
}

test "a protected piece isn't frozen, deleted or hollowed out" {
  expect who_may_edit("protected", it => { it.status = :frozen(stamp) }) == nobody
  expect who_may(db => db.pieces.remove("protected")) == nobody
  expect who_may_edit("protected", it => { it.details.title = "Other" }) == nobody
  expect who_may_edit("protected", it => { it.details.link = "https://example.com" }) == nobody
  expect who_may_edit("protected", it => { it.details.service_ids = ["unused"] }) == nobody
  expect who_may_edit("protected", it => it.details.service_ids.push("unused")) == developers
}

test "nothing is cut off from a protected piece" {
  expect who_may_set_needs("app", []) == nobody
  expect who_may_set_needs("database", ["spare"]) == nobody
  expect who_may_set_needs("database", ["spare", "backups"]) == developers
  expect who_may_set_needs("worker", []) == developers
  for id in ["database", "backups"] {
    expect who_may(db => shut_down(edit db, id, stamp)) == nobody
    expect who_may(db => db.services.remove(id)) == nobody
  }
}

test "a live piece's services are running" {
  expect who_may_edit("live", it => it.details.service_ids.push(each("stopped", "gone"))) == nobody
  expect who_may_edit("frozen", it => it.details.service_ids.push("stopped")) == developers
  expect who_may(db => db.pieces.put(each("frozen", "new"), a_piece("New", ["stopped"]))) == nobody
  expect who_may_edit("retired", it => { it.status = :freezable }) == nobody
}

test "a service that a live piece uses keeps running" {
  expect who_may(db => shut_down(edit db, "unused", stamp)) == developers
  expect who_may(db => db.services.remove("tiles")) == nobody

  // This leaves only the protected piece on it.
  expect who_may(db => {
    db.pieces.remove("live")
    shut_down(edit db, "tiles", stamp)
  }) == nobody
}

test "no piece lists a deleted service, not even a frozen one" {
  expect who_may(db => db.services.remove(each("unused", "stopped"))) == nobody
  expect who_may_edit("frozen", it => it.details.service_ids.push("gone")) == nobody
}

test "a service's needs are listed, and run while it does" {
  for id in ["unused", "new"] {
    expect who_may_set_needs(id, ["queue"]) == developers
    expect who_may_set_needs(id, ["queue", each("stopped", "gone")]) == nobody
  }

  expect who_may_set_needs("stopped", ["queue", "stopped queue"]) == developers
  expect who_may_set_needs("stopped", ["gone"]) == nobody
  expect who_may(db => {
    _ = db.services.update("stopped worker", it => { it.shut_down = none })
  }) == nobody
}

test "a service outlasts those that need it" {
  expect who_may(db => shut_down(edit db, "queue", stamp)) == nobody
  for id in ["worker", "spare"] {
    expect who_may(db => shut_down(edit db, id, stamp)) == developers
  }

  for id in ["queue", "stopped queue", "spare"] {
    expect who_may(db => db.services.remove(id)) == nobody
  }

  for id in ["worker", "stopped worker"] {
    expect who_may(db => db.services.remove(id)) == developers
  }
}

test "needs never form a loop" {
  for (id, needed_id) in [
    ("queue", "queue"),
    ("new", "new"),
    ("queue", "worker"),
    ("stopped queue", "stopped worker"),
  ] {
    expect who_may_set_needs(id, ["spare", needed_id]) == nobody
  }

  expect who_may_set_needs("spare", ["queue", "worker"]) == developers
  expect who_may(db => {
    db.services.put("queue", with_needs(a_service("Queue"), ["spare"]))
    db.services.put("spare", with_needs(a_service("Spare"), ["worker"]))
  }) == nobody
}

test "developers and editors change only their own plans" {
  planners: List<Role> = [:developer, :editor, :admin]
  expect who_may(db => db.plans.put("new", a_plan("ann"))) == planners
  expect who_may(db => db.plans.remove("ann's")) == planners
  expect who_may(db => db.plans.remove("bo's")) == [:admin]
  expect who_may(db => db.plans.put("new", a_plan("bo"))) == nobody
}

// Edits a piece, and gives that a true entry under this key and stamp.
fn rule_broken_by_entry(role: Role, key: Str, signed: Stamp) -> Text? {
  rule_broken_by(role, db => {
    _ = db.pieces.update("live", it => { it.details.hours = 2 })
    db.events.put(key, SavedEvent { ..an_event("ann", :edited), stamp: signed })
  })
}

test "the history is only added to, and in one's own name" {
  rule = "the history is only added to, and in one's own name"
  role: Role = each(:developer, :admin)
  expect rule_broken_by_entry(role, "new", stamp) is none
  expect rule_broken_by_entry(role, "new", Stamp { ..stamp, user_id: "bo" }) == rule
  expect rule_broken_by_entry(role, "first", stamp) == rule
  for anyone in Role.all {
    expect rule_broken_by(anyone, db => db.events.remove("first")) == rule
  }
}

test "a new stamp has the caller and the time of the call" {
  forged = each(Stamp { ..stamp, user_id: "bo" }, Stamp { ..stamp, at: stamp.at + 1h })
  expect who_may_edit("live", it => { it.status = :frozen(forged) }) == nobody
  expect who_may_edit("frozen", it => { it.status = :frozen(forged) }) == nobody
  for id in ["live", "protected"] {
    expect who_may_edit(id, it => { it.status = :protected(forged, "It won a prize.") }) == nobody
  }

  for id in ["unused", "stopped"] {
    expect who_may(db => shut_down(edit db, id, forged)) == nobody
  }

  expect who_may(db => db.plans.put("new", SavedPlan { ..a_plan("ann"), stamp: forged })) == nobody
  expect rule_broken_by_entry(:admin, "new", forged) is not none
}
