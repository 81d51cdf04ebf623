import test_tabs { css, role }
import server/scenarios
import ./main { play }
import ./testing/actions { deleting }
import ./testing/desks { small_desk }
import ./testing/lookups { find_piece }
import ./testing/screens { open_piece, stats, table_rows, uses_field }

with scenarios

test "a piece needs a title of its own, and services that are listed" {
  play(() => {
    dev = small_desk()
    for title in ["flood  MAP", "Flood\u{a0}map", "Flood\u{2009}\u{2009}map"] {
      expect dev.send(Server.pieces.add(PieceDetails { title, hours: 1 })) fails e
        and e.message == "There's already a piece called “Flood map”."
    }

    unknown = PieceDetails { title: "Quiz", hours: 1, service_ids: ["gone"] }
    expect dev.send(Server.pieces.add(unknown)) fails e
      and e.message == "One of its services has been deleted."
  })
}

test "a piece isn't edited or deleted over a change that wasn't seen" {
  play(() => {
    dev = small_desk()
    seen = find_piece(dev, "Flood map")
    _ = dev.send(Server.pieces.update(seen.id, Edit.of(seen.details, PieceDetails {
      ..seen.details,
      hours: 5,
    })))

    late = Edit.of(seen.details, PieceDetails { ..seen.details, hours: 6 })
    expect dev.send(Server.pieces.update(seen.id, late)) fails e and e.code == "changed_elsewhere"
    expect dev.send(Server.pieces.delete(Seen.of(seen))) fails e and e.code == "changed_elsewhere"
    expect find_piece(dev, "Flood map").details.hours == 5
  })
}

test "a developer lists a piece once, even if the reply is lost" with test_tabs {
  play(() => {
    tab = small_desk().open_tab("/pieces")
    tab.click("Add a piece")
    tab.type("Title", "Budget quiz")
    for name in ["Tiles", "Polls"] {
      tab.type(uses_field, name.first_bytes(3))
      tab.click(role(:option, name))
    }

    tab.type("Year (optional)", "2016")
    tab.type("Views a month (optional)", "1250")
    tab.type("Link (optional)", "javascript:alert(1)")
    tab.type("Hours to freeze it", "0")
    tab.click("Add")
    expect tab.is_visible("Enter hours above 0 and up to 10,000.")
    expect tab.has_text(css("dialog"), "Enter a link that starts with https://")

    tab.type("Link (optional)", "")
    tab.type("Hours to freeze it", "1.5")
    tab.set_network(:lost_reply(1))
    tab.click("Add")
    test_tabs.wait(45s)
    expect table_rows(tab) == [
      "Budget quiz Polls, Tiles Live 2016 1,250 1.5 h",
      "Election night Video Live 10 h",
      "Flood map Tiles Live 4 h",
      "Rent map Database, Tiles Live 2 h",
      "School finder Database, Search Live 1 h",
    ]
  })
}

test "a developer edits, freezes, thaws and deletes a piece from its screen" with test_tabs {
  play(() => {
    tab = open_piece(small_desk(), "School finder")
    expect tab.texts(css("[aria-label=Services] li")) == [
      "Database Used by 1 other live piece In use $600 a month",
      "Search No other live piece uses it In use $100 a month",
    ]

    tab.click("Edit")
    tab.type("Hours to freeze it", "2.25")
    tab.click("Save")
    expect stats(tab) == ["Time to freeze 2.25 h"]

    tab.click("Mark frozen")
    expect tab.is_visible("Marked frozen by dev on Mar 1, 2027.")
    expect tab.texts(css("[aria-label=Services] .badge")) == ["In use", "Unused"]
    tab.click("Make live again")
    expect tab.is_visible("Mark frozen")

    tab.click("Delete")
    tab.click("Delete it")
    expect tab.address() == "/pieces" and tab.count(css("tbody tr")) == 3
    tab.back()
    expect tab.is_visible("That piece isn't listed")
  })
}

test "a service that's deleted while the form is open can be taken off it" with test_tabs {
  play(() => {
    dev = small_desk()
    tab = open_piece(dev, "Flood map")
    tab.click("Edit")
    tab.type(uses_field, "pol")
    tab.click(role(:option, "Polls"))
    dev.send(deleting(dev, "Polls"))
    test_tabs.wait(5s)
    tab.click("Save")
    expect tab.is_visible("One of its services has been deleted.")
    tab.press_in(uses_field, "backspace")
    tab.click("Save")
    expect tab.count(css("dialog")) == 0
  })
}
