import server/scenarios
import ./inventory { find_piece, small_desk }
import ./main { play }

with scenarios

test "a piece needs a title of its own, and services that are listed" {
  play(() => {
    dev = small_desk()
    expect dev.send(Server.pieces.add(PieceDetails { title: "flood  MAP", hours: 1 })) fails e
      and e.message == "There's already a piece called “Flood map”."
    unknown = PieceDetails { title: "Quiz", hours: 1, service_ids: ["gone"] }
    expect dev.send(Server.pieces.add(unknown)) fails e
      and e.message == "One of its services has been deleted."
  })
}

test "a piece isn't edited or deleted over a change that wasn't seen" {
  play(() => {
    dev = small_desk()
    seen = find_piece(dev, "Flood map")
    _ = dev.send(Server.pieces.update(seen.id, Edit.of(seen.details, PieceDetails {
      ..seen.details,
      hours: 5,
    })))

    late = Edit.of(seen.details, PieceDetails { ..seen.details, hours: 6 })
    expect dev.send(Server.pieces.update(seen.id, late)) fails e and e.code == "changed_elsewhere"
    expect dev.send(Server.pieces.delete(Seen.of(seen))) fails e and e.code == "changed_elsewhere"
    expect find_piece(dev, "Flood map").details.hours == 5
  })
}
