import calls { Edit, ExportCall }
import server/scenarios { TestClient }
import ../share/piece { PieceDetails }
import ./inventory { desk_seen_by, find_piece, small_desk }
import ./main { play }
import ./protections { editor_protecting }

with scenarios

// The call that would freeze these pieces, as `dev` sees them now.
pub fn freezing(dev: TestClient, titles: [Str]) -> ExportCall<()> {
  Server.retiring.freeze(Seen.of(titles.map(title => find_piece(dev, title))))
}

test "if one piece of a set has since been protected, none of them is frozen" {
  play(() => {
    dev = small_desk()
    late = freezing(dev, ["Flood map", "Rent map"])
    _ = editor_protecting("Rent map")
    for call in [late, freezing(dev, ["Rent map"])] {
      expect dev.send(call) fails e
        and e.message == "edith has protected “Rent map”, so nothing was marked frozen."
    }

    expect desk_seen_by(dev).pieces.all(it => it.is_live())
  })
}

test "a piece isn't frozen over an edit that wasn't seen" {
  play(() => {
    dev = small_desk()
    (seen, late) = (find_piece(dev, "Flood map"), freezing(dev, ["Flood map"]))
    renamed = PieceDetails { ..seen.details, title: "Fire map" }
    _ = dev.send(Server.pieces.update(seen.id, Edit.of(seen.details, renamed)))
    expect dev.send(late) fails e and e.code == "changed_elsewhere"
    expect find_piece(dev, "Fire map").is_live()
  })
}

test "a frozen piece can't be frozen again or protected until it's thawed" {
  play(() => {
    (dev, editor) = (small_desk(), editor_protecting("Rent map"))
    dev.send(freezing(dev, ["Flood map"]))
    expect dev.send(freezing(dev, ["Flood map"])) fails e
      and e.message == "dev has already frozen “Flood map”, so nothing was changed."
    frozen = find_piece(dev, "Flood map")
    protecting = Server.protections.protect(frozen.id, "It's flood season.")
    expect editor.send(protecting) fails e and e.message.contains("has been frozen")
    dev.send(Server.retiring.thaw(Seen.of(frozen)))
    editor.send(protecting)
  })
}

test "a set is frozen whole or not at all, even if the server crashes or its disk fails" {
  play(() => {
    dev = small_desk()
    (same_call, both) =
      (dev.with_header("idempotency-key", "k1"), freezing(dev, ["Flood map", "Rent map"]))
    _ = simulate(() => same_call.post_call(both))
    expect find_piece(dev, "Flood map").status == find_piece(dev, "Rent map").status
    same_call.send(both)
    expect desk_seen_by(dev).pieces.count(it => not it.is_live()) == 2
  })
}
