import calls { Edit, ExportCall }
import tasks
import server/scenarios { TestClient }
import ../share/piece { PieceDetails }
import ./main { play }
import ./protections
import ./testing/actions { editor_protecting, freezing, restoring, shutting_down }
import ./testing/desks { small_desk }
import ./testing/lookups { desk_seen_by, find_piece, find_service }

with scenarios

test "if one piece of a set has since been protected, none of them is frozen" {
  play(() => {
    dev = small_desk()
    late = freezing(dev, ["Flood map", "Rent map"])
    _ = editor_protecting("Rent map")
    for call in [late, freezing(dev, ["Rent map"])] {
      expect dev.send(call) fails e
        and e.message == "edith has protected “Rent map”, so nothing was marked frozen."
    }

    expect desk_seen_by(dev).pieces.all(it => it.is_live())
  })
}

test "a piece isn't frozen over an edit that wasn't seen" {
  play(() => {
    dev = small_desk()
    (seen, late) = (find_piece(dev, "Flood map"), freezing(dev, ["Flood map"]))
    renamed = PieceDetails { ..seen.details, title: "Fire map" }
    _ = dev.send(Server.pieces.update(seen.id, Edit.of(seen.details, renamed)))
    expect dev.send(late) fails e and e.code == "changed_elsewhere"
    expect find_piece(dev, "Fire map").is_live()
  })
}

test "a frozen piece can't be frozen again or protected until it's thawed" {
  play(() => {
    (dev, editor) = (small_desk(), editor_protecting("Rent map"))
    dev.send(freezing(dev, ["Flood map"]))
    expect dev.send(freezing(dev, ["Flood map"])) fails e
      and e.message == "dev has already frozen “Flood map”, so nothing was changed."
    frozen = find_piece(dev, "Flood map")
    protecting = Server.protections.protect(frozen.id, "It's flood season.")
    expect editor.send(protecting) fails e and e.message.contains("has been frozen")
    dev.send(Server.retiring.thaw(Seen.of(frozen)))
    editor.send(protecting)
  })
}

test "a set is frozen whole or not at all, even if the server crashes or its disk fails" {
  play(() => {
    dev = small_desk()
    (same_call, both) =
      (dev.with_header("idempotency-key", "k1"), freezing(dev, ["Flood map", "Rent map"]))
    _ = simulate(() => same_call.post_call(both))
    expect find_piece(dev, "Flood map").status == find_piece(dev, "Rent map").status
    same_call.send(both)
    expect desk_seen_by(dev).pieces.count(it => not it.is_live()) == 2
  })
}

test "a service is shut down only once its last piece is frozen" {
  play(() => {
    dev = small_desk()
    dev.send(freezing(dev, ["Flood map"]))
    expect dev.send(shutting_down(dev, "Tiles")) fails e
      and e.message == "“Rent map” is live and uses Tiles, so it has to keep running."
    dev.send(freezing(dev, ["Rent map"]))
    dev.send(shutting_down(dev, "Tiles"))
    expect dev.send(shutting_down(dev, "Tiles")) fails e
      and e.message == "Tiles has already been shut down."
  })
}

test "a piece isn't thawed until its services are running again" {
  play(() => {
    dev = small_desk()
    dev.send(freezing(dev, ["Election night"]))
    dev.send(shutting_down(dev, "Video"))
    thawing = Server.retiring.thaw(Seen.of(find_piece(dev, "Election night")))
    expect dev.send(thawing) fails e
      and e.message == "Video has been shut down, so a live piece can't use it."
    dev.send(restoring(dev, "Video"))
    dev.send(thawing)
  })
}

test "when a shutdown races a thaw, exactly one of them wins" {
  play(() => {
    dev = small_desk()
    dev.send(freezing(dev, ["Election night"]))
    racers = [
      shutting_down(dev, "Video"),
      Server.retiring.thaw(Seen.of(find_piece(dev, "Election night"))),
    ]
    simulate(only: [], () => {
      won = tasks.map_index(2, i => dev.post_call(racers[i]).status() == 200)
      expect won[0] != won[1]
      expect find_service(dev, "Video").is_running() == find_piece(dev, "Election night").is_live()
    })
  })
}
