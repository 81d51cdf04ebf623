import tasks
import test_tabs { css, open_tab }
import server/scenarios { TestClient, anonymous, checkpoint, kill, start }
import ./account
import ./main { play }
import ./people
import ./reset
import ./roles { Role }
import ./testing/accounts { id_of, invited, mailed_code, signed_in }

test "an admin invites another, demotes them, and disables them" with scenarios, test_tabs {
  play(() => {
    (office, since) = (signed_in("admin").open_tab("/account"), checkpoint())
    office.click("People")
    office.type("Their name", "ann")
    office.type("Their email", "ann@example.com")
    office.type("Their role", "admin")
    office.click("Invite")
    anonymous().send(Server.reset.set_password(mailed_code("ann", since), "a-password"))

    ann = signed_in("ann")
    expect ann.send(Server.people.list()).size == 2
    office.click("Change the role of ann@example.com")
    office.click(test_tabs.role(:menuitemradio, "Viewer"))
    expect ann.send(Server.people.list()) fails e and e.kind is :forbidden
    office.click("Disable ann@example.com")
    expect ann.send(Server.people.list()) fails e and e.kind is :signed_out
  })
}

test "only an admin invites, gives a role or disables" with scenarios {
  play(() => {
    ((ann, ann_id), (_, bo_id)) =
      (invited("ann", each(:viewer, :developer, :editor)), invited("bo"))
    inviting = Server.people.invite("cy", "cy@example.com", :editor)
    expect ann.send(inviting) fails e and e.kind is :forbidden
    for id in [ann_id, bo_id] {
      expect ann.send(Server.people.set_role(id, :editor)) fails e and e.kind is :forbidden
      expect ann.send(Server.people.set_disabled(id, true)) fails e and e.kind is :forbidden
    }
  })
}

test "an admin can disable another, even the first, but not themselves" with scenarios {
  play(() => {
    ((ann, ann_id), first) = (invited("ann", :admin), signed_in("admin"))
    ann.send(Server.people.set_disabled(id_of(ann, "admin"), true))
    expect first.send(Server.people.list()) fails e and e.kind is :signed_out
    expect ann.send(Server.people.set_disabled(ann_id, true)) fails e and e.kind is :forbidden
  })
}

// ## Invitations from an admin who has stepped down

// Returns the code in their link.
fn invitation(sender: TestClient, name: Str, role: Role) -> Text {
  since = checkpoint()
  sender.send(Server.people.invite(name, "{name}@example.com", role))
  mailed_code(name, since)
}

fn is_accepted(code: Str) -> Bool {
  anonymous().post_call(Server.reset.set_password(code, "a-password")).status() == 200
}

fn can_sign_in(name: Str) -> Bool {
  anonymous().post_call(Server.account.sign_in("{name}@example.com", "a-password")).status() == 200
}

test "disabling or demoting an admin ends their open invitations for good"
    with scenarios, test_tabs {
  play(() => {
    ((ann, ann_id), boss) = (invited("ann", :admin), signed_in("admin"))
    xia_code = invitation(ann, "xia", :admin)
    expect is_accepted(invitation(ann, "yan", :viewer))
    zoe_code = invitation(boss, "zoe", :viewer)
    if each(false, true) {
      kill()
      start([])
    }

    (removing, restoring) = each(
      (Server.people.set_disabled(ann_id, true), Server.people.set_disabled(ann_id, false)),
      (Server.people.set_role(ann_id, :viewer), Server.people.set_role(ann_id, :admin)),
    )

    for call in [removing, restoring] {
      boss.send(call)
      expect not is_accepted(xia_code) and not can_sign_in("xia")

      // A second link is only mailed ten minutes after the first.
      test_tabs.wait(11m)
      since = checkpoint()
      anonymous().send(Server.reset.send_link("xia@example.com"))
      test_tabs.wait(1m)
      expect since.outgoing_calls("MAIL").is_empty()
      expect boss.open_tab("/people").texts(css(".people small"))
        == ["admin@example.com", "ann@example.com", "yan@example.com", "zoe@example.com"]
    }

    expect can_sign_in("yan") and is_accepted(zoe_code)
    expect is_accepted(invitation(boss, "xia", :editor))
    expect signed_in("xia").send(Server.account.me()).role is :editor
  })
}

test "an admin can be disabled even if a link of theirs has expired, or its guest is disabled"
    with scenarios {
  play(() => {
    ((ann, ann_id), boss) = (invited("ann", :admin), signed_in("admin"))
    _ = invitation(ann, "xia", :admin)
    if each(true, false) {
      scenarios.wait(200h)
    } else {
      boss.send(Server.people.set_disabled(id_of(boss, "xia"), true))
    }

    boss.send(Server.people.set_disabled(ann_id, true))
    expect boss.send(Server.people.list()).map(it => it.name) == ["Admin", "ann"]
  })
}

type Sender = ann | bo
type Guest = xia | yan

type Move =
  | invite(Sender, Guest, Role)
  | accept(Guest)
  | withdraw(Guest)
  | set_disabled(Sender, Bool)
  | set_role(Sender, Role)
  | crash

type Moves = List<Move> where 8 <= it.size <= 14

// All that the model knows of a guest.
type Standing = unknown | invited_by(Sender) | joined

test "a link works exactly while whoever last sent it has stayed an admin" (moves: Moves)
    with scenarios {
  set_time_limit(2m)
  play(() => {
    (boss, ids) = (signed_in("admin"), Sender.all.map(it => invited(it.name, :admin).1))
    var is_admin = [true, true], is_disabled = [false, false]
    var standings = [Standing.unknown, :unknown], codes: List<Text> = ["none", "none"]

    // Each run begins with an invitation from each, and ends by trying both links.
    opening: List<Move> = [:invite(:ann, :xia, :admin), :invite(:bo, :yan, :viewer)]
    for move in opening + moves + Guest.all.map(it => Move.accept(it)) {
      match move {
        :invite(sender, guest, role) => {
          if not is_admin[Int(sender)] or is_disabled[Int(sender)] { continue }
          if standings[Int(guest)] is :joined { continue }
          codes[Int(guest)] = invitation(signed_in(sender.name), guest.name, role)
          standings[Int(guest)] = :invited_by(sender)
        }
        :accept(guest) => {
          is_open = standings[Int(guest)] is :invited_by(_)
          expect is_accepted(codes[Int(guest)]) == is_open
          if is_open { standings[Int(guest)] = :joined }
        }
        :withdraw(guest) => if standings[Int(guest)] is :invited_by(_) {
          boss.send(Server.people.withdraw(id_of(boss, guest.name)))
          standings[Int(guest)] = :unknown
        }
        :set_disabled(sender, is_now) => {
          boss.send(Server.people.set_disabled(ids[Int(sender)], is_now))
          is_disabled[Int(sender)] = is_now
        }
        :set_role(sender, role) => {
          boss.send(Server.people.set_role(ids[Int(sender)], role))
          is_admin[Int(sender)] = role is :admin
        }
        :crash => {
          kill()
          start([])
        }
      }

      for edit standing in standings {
        if standing is :invited_by(it) and (is_disabled[Int(it)] or not is_admin[Int(it)]) {
          standing = :unknown
        }
      }

      everyone = boss.send(Server.people.list())
      for guest in Guest.all {
        standing = standings[Int(guest)]
        expect everyone.first_where(it => it.name == guest.name)?.is_invited
          == if standing is :unknown { none } else { some(standing is not :joined) }
      }
    }
  })
}

test "an invitation that's sent or accepted just as its sender is removed is never left open"
    with scenarios {
  set_time_limit(2m)
  play(() => {
    ((ann, ann_id), boss) = (invited("ann", :admin), signed_in("admin"))
    code = invitation(ann, "yan", :admin)
    removing =
      each(Server.people.set_disabled(ann_id, true), Server.people.set_role(ann_id, :viewer))
    simulate(only: [], () => {
      statuses = tasks.map_index(3, i => match i {
        0 => ann.post_call(Server.people.invite("xia", "xia@example.com", :admin)).status()
        1 => anonymous().post_call(Server.reset.set_password(code, "a-password")).status()
        else => boss.post_call(removing).status()
      })

      everyone = boss.send(Server.people.list())
      expect statuses[2] == 200 and not everyone.any(it => it.is_invited)
      expect everyone.any(it => it.name == "yan") == (statuses[1] == 200)
    })
  })
}
