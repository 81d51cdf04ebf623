import calls { Edit }
import tasks
import test_tabs { css }
import server/scenarios { TestClient, wait }
import ../share/piece { PieceDetails }
import ./main { play }
import ./people
import ./pieces
import ./retiring
import ./testing/accounts { invited, signed_in }
import ./testing/actions { editor_protecting, freezing }
import ./testing/desks { small_desk }
import ./testing/lookups { find_piece }
import ./testing/screens { open_piece }

with scenarios

test "only an editor can protect a piece or lift a protection, and any editor can" {
  play(() => {
    (dev, _) = (small_desk(), editor_protecting("Rent map"))
    lifting = Server.protections.lift(Seen.of(find_piece(dev, "Rent map")))
    protecting = Server.protections.protect(find_piece(dev, "Flood map").id, "I like it.")
    for other in [copy dev, signed_in("admin"), invited("vi").0] {
      expect other.send(lifting) fails e and e.kind is :forbidden
      expect other.send(protecting) fails e and e.kind is :forbidden
    }

    invited("eli", :editor).0.send(lifting)
    dev.send(freezing(dev, ["Rent map"]))
  })
}

test "someone who is no longer an editor can't lift their own protection" {
  play(() => {
    (dev, (editor, id)) = (small_desk(), invited("edith", :editor))
    editor.send(Server.protections.protect(find_piece(dev, "Rent map").id, "It's popular."))
    signed_in("admin").send(Server.people.set_role(id, :developer))
    expect editor.send(Server.protections.lift(Seen.of(find_piece(dev, "Rent map")))) fails e
      and e.message == "Only an editor can protect a piece or lift a protection."
  })
}

test "a late lift doesn't undo a newer protection" {
  play(() => {
    (dev, editor) = (small_desk(), editor_protecting("Rent map"))
    seen = find_piece(dev, "Rent map")
    editor.send(Server.protections.lift(Seen.of(seen)))
    editor.send(Server.protections.protect(seen.id, "It's in a court case."))
    expect editor.send(Server.protections.lift(Seen.of(seen))) fails e
      and e.code == "changed_elsewhere"
  })
}

test "a developer can't get round a protection, but can still correct the hours" {
  play(() => {
    (dev, _) = (small_desk(), editor_protecting("Rent map"))
    seen = find_piece(dev, "Rent map")
    was = seen.details
    expect dev.send(Server.pieces.delete(Seen.of(seen))) fails e
      and e.message == "“Rent map” is protected, so it can't be deleted."
    expect dev.send(Server.retiring.thaw(Seen.of(seen))) fails e
      and e.message == "“Rent map” is already live."
    for edited in [
      PieceDetails { ..was, service_ids: [was.service_ids[0]] },
      PieceDetails { ..was, title: "Something else" },
      PieceDetails { ..was, link: "https://example.com/else" },
    ] {
      expect dev.send(Server.pieces.update(seen.id, Edit.of(was, edited))) fails e
        and e.message.starts_with("This piece is protected")
    }

    _ = dev.send(Server.pieces.update(seen.id, Edit.of(was, PieceDetails { ..was, hours: 3 })))
    expect find_piece(dev, "Rent map").status == seen.status
  })
}

test "when a protection races a freeze, exactly one of them wins" {
  play(() => {
    (dev, (editor, _)) = (small_desk(), invited("edith", :editor))
    protecting = Server.protections.protect(find_piece(dev, "Rent map").id, "Wait!")
    racers = [(editor, protecting), (copy dev, freezing(dev, ["Flood map", "Rent map"]))]
    simulate(only: [], () => {
      won = tasks.map_index(2, i => racers[i].0.post_call(racers[i].1).status() == 200)
      expect won[0] != won[1]
      expect find_piece(dev, "Rent map").is_protected() == won[0]
      expect find_piece(dev, "Flood map").is_live() == won[0]
    })
  })
}

// ## Through the page

test "an editor protects a piece from the list, and a developer's screen follows" with test_tabs {
  play(() => {
    workbench = open_piece(small_desk(), "Rent map")
    tab = invited("edith", :editor).0.open_tab("/pieces")
    tab.click("Protect Rent map")
    tab.type("Why must it stay interactive?", " ")
    tab.click("Protect it")
    expect tab.is_visible("Give a reason of up to 500 characters.")
    tab.type("Why must it stay interactive?", "Renters use it daily.")
    tab.click("Protect it")
    wait(5s)
    expect workbench.texts(css(".alert"))
      == ["Renters use it daily. Protected by edith on Mar 1, 2027. Only an editor can lift this."]
    expect workbench.texts(css("main button")) == ["Edit"]

    tab.click("Lift protection on Rent map")
    expect tab.has_text(css("dialog"), "edith wrote: “Renters use it daily.”")
    tab.click("Lift it")
    wait(5s)
    expect workbench.texts(css("main button")) == ["Delete", "Edit", "Mark frozen"]
    expect open_piece(invited("vi").0, "Rent map").count(css("main button")) == 0
  })
}

test "a screen that was opened before a protection can't freeze the piece" with test_tabs {
  play(() => {
    (dev, (editor, _)) = (small_desk(), invited("edith", :editor))
    tab = open_piece(dev, "Rent map")
    tab.set_network(:late_request(3s))
    tab.click("Mark frozen")
    editor.send(Server.protections.protect(find_piece(dev, "Rent map").id, "Wait!"))
    wait(10s)
    expect tab.has_text(
      css("body"),
      "edith has protected “Rent map”, so nothing was marked frozen.",
    )
    expect find_piece(dev, "Rent map").is_protected()
  })
}
