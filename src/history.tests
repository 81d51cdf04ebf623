import calls { Edit, Seen }
import test_tabs { css }
import server/scenarios
import ../share/piece { PieceDetails }
import ../share/service { ServiceDetails }
import ./main { play }
import ./pieces
import ./protections
import ./retiring
import ./services
import ./testing/actions { add_piece, editor_protecting, freezing, restoring, shutting_down }
import ./testing/desks { small_desk }
import ./testing/lookups { find_piece, find_service }
import ./testing/screens { history_lines, open_piece }

with scenarios, test_tabs

test "a piece's history has each thing that was done to it, and outlasts it" {
  play(() => {
    (dev, editor) = (small_desk(), editor_protecting("Rent map"))
    expect dev.send(freezing(dev, ["Rent map"])) fails _
    editor.send(Server.protections.lift(Seen.of(find_piece(dev, "Rent map"))))
    dev.send(freezing(dev, ["Rent map"]))
    seen = find_piece(dev, "Rent map")
    dev.send(Server.retiring.thaw(Seen.of(seen)))
    for edited in [seen.details, PieceDetails { ..seen.details, title: "Rents" }] {
      _ = dev.send(Server.pieces.update(seen.id, Edit.of(seen.details, edited)))
    }

    expect history_lines(open_piece(dev, "Rents")) == [
      "dev edited Rents",
      "dev made Rent map live again",
      "dev marked Rent map frozen",
      "edith lifted the protection on Rent map",
      "edith protected Rent map: Readers rely on it.",
      "dev listed Rent map",
    ]

    dev.send(Server.pieces.delete(Seen.of(find_piece(dev, "Rents"))))
    expect history_lines(editor.open_tab("/history"))[0] == "dev deleted Rents"
  })
}

test "a service's history has what its shutdown took off the bill" {
  play(() => {
    dev = small_desk()
    seen = find_service(dev, "Polls")
    dearer = ServiceDetails { ..seen.details, monthly_cost: 60 }
    _ = dev.send(Server.services.update(seen.id, Edit.of(seen.details, dearer)))
    dev.send(shutting_down(dev, "Polls"))
    dev.send(restoring(dev, "Polls"))
    expect history_lines(dev.open_tab("/services/{seen.id}")) == [
      "dev marked Polls as running again",
      "dev shut down Polls, which took $60 a month off the bill",
      "dev edited Polls",
      "dev listed Polls",
    ]
  })
}

test "the second page starts where the first one ends" {
  play(() => {
    dev = small_desk()
    for number in 1..=23 { add_piece(dev, "Quiz {number}", 1, []) }
    tab = dev.open_tab("/history")
    expect history_lines(tab)[29] == "dev listed Search"
    tab.click("Older")
    expect history_lines(tab) == ["dev listed Database", "dev listed Tiles"]
  })
}
