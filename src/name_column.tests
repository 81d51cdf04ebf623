// How an import reads a piece's services and a service's needs.
import test_tabs { css }
import server/scenarios
import ./importing
import ./main { play }
import ./testing/actions { add_service, pieces_anyway, shutting_down }
import ./testing/desks { layered_desk, sample_desk, small_desk }
import ./testing/lookups { desk_seen_by, find_piece, find_service, needs_of }
import ./testing/screens { history_lines, table_rows }

with scenarios

test "a service that has spilled into the next column isn't dropped" {
  play(() => {
    dev = small_desk()
    pasted = each(
      "Title;Hours;Services;Notes\nQuiz;1;Tiles;Polls",
      "Title,Hours,Services,Notes\nQuiz,1,Tiles, polls",
      "Title\tHours\tServices\t\nQuiz\t1\tTiles\tPolls",
      "Title\tHours\tServices\tServices 2\nQuiz\t1\tTiles\tTiles; Polls",
    )

    expect pieces_anyway(dev, pasted) fails e
      and e.message.starts_with("Row 2: Polls is in the cell after its services.")
  })
}

test "another column can name a service that the piece has, or one further along" {
  play(() => {
    dev = small_desk()
    pasted: Text = "Title,Hours,Services,Kind,Desk\nQuiz,1,Video,{each("Video,News", "Game,Polls")}"
    _ = pieces_anyway(dev, pasted)
    expect find_piece(dev, "Quiz").details.service_ids == [find_service(dev, "Video").id]
  })
}

// ## Needs

test "a row can need a listed service and a later row, and has one entry in the history"
    with test_tabs {
  play(() => {
    dev = layered_desk()
    pasted = "Name,Cost,Needs\nQueue,20,apps database; Workers\nWorkers,30,"
    expect dev.send(Server.importing.add_services(pasted)) == 2
    expect needs_of(dev, "Queue") == ["Apps database", "Workers"]
    expect table_rows(dev.open_tab("/"))[1..3] == [
      "Workers Waits for Queue to be shut down $30 Unused",
      "Queue No live piece uses it $20 Shut down",
    ]
    expect history_lines(dev.open_tab("/history"))[..3]
      == ["devika listed Workers", "devika listed Queue", "devika edited Elections database"]
  })
}

test "a loop, an unknown name or a service that's shut down keeps every row out" {
  play(() => {
    dev = layered_desk()
    dev.send(shutting_down(dev, "Reader polls"))
    before = desk_seen_by(dev)
    for (rows, problem) in [
      (
        "Queue,20,Workers\nWorkers,30,Queue",
        "Queue can't need Workers, which needs Queue, directly or through others.",
      ),
      ("Queue,20,queue", "Queue can't need itself."),
      ("Queue,20,Redis", "No service is called Redis."),
      (
        "Queue,20,Reader polls",
        "Reader polls has been shut down, so Queue can't run while needing it.",
      ),
      ("Queue,20,Mail,Search cluster", "It has more cells than there are headings."),
    ] {
      // The first row leads to the fault, but isn't at fault.
      pasted: Text = "Name,Cost,Needs\nMail,5,Queue\n{rows}"
      expect dev.send(Server.importing.add_services(pasted)) fails e
        and e.message == "Row 3: {problem} Nothing was imported."
    }

    expect desk_seen_by(dev) == before
  })
}

test "a need that has spilled into the next column isn't dropped" {
  play(() => {
    lost = each("Polls", "Workers")
    typed: Text = "Name,Cost,Needs,Purpose\nQueue,20,Tiles,{lost}\nWorkers,30,,"
    pasted = typed.replace(",", each(",", ";", "\t"))
    expect small_desk().send(Server.importing.add_services(pasted)) fails e
      and e.message.starts_with("Row 2: {lost} is in the cell after its needs.")
  })
}

test "a row's own name can follow its needs, and any name can follow blank ones" {
  play(() => {
    dev = small_desk()
    pasted = "Cost,Needs,Name,Purpose\n20,Tiles,Queue,Search\n30,;,Workers,Search"
    _ = dev.send(Server.importing.add_services(pasted))
    _ = dev.send(Server.importing.add_services("Name,Cost,Needs,Purpose\nMail,5,,Search"))
    expect ["Queue", "Workers", "Mail"].map(it => needs_of(dev, it).join(" ")) == ["Tiles", "", ""]
  })
}

// ## Names with semicolons

test "a name that has a semicolon isn't read as two, and the refusal says to use the form" {
  play(() => {
    dev = sample_desk()
    for name in ["Tiles", "Bom", "Tiles; Bom"] { _ = add_service(dev, name, 10) }
    before = desk_seen_by(dev)
    for call in [
      Server.importing.add_pieces("Title,Hours,Services\nMap,1,Tiles; Bom"),
      Server.importing.add_pieces("Title,Hours,Services\nMap,1,Quiz backend; tiles; bom"),
      Server.importing.add_services("Name,Cost,Needs\nQueue,20,Tiles; Bom"),
      Server.importing.add_services("Name,Cost,Needs\nQueue,20,Tiles;Bom"),
    ] {
      expect dev.send(call) fails e
        and e.message
          == "Row 2: “Tiles; Bom” has a semicolon in its name, so a sheet can't name it. Use the form for this row. Nothing was imported."
    }

    expect desk_seen_by(dev) == before
    _ = dev.send(Server.importing.add_pieces("Title,Hours,Services\nMap,1,Bom; Tiles"))
    expect find_piece(dev, "Map").details.service_ids
      == ["Bom", "Tiles"].map(it => find_service(dev, it).id)
  })
}

test "nor can a row need such a name from its own sheet" {
  play(() => {
    pasted = "Name,Cost,Needs\nQueue,20,Tiles; Search\nTiles; Search,5,"
    expect small_desk().send(Server.importing.add_services(pasted)) fails e
      and e.message.starts_with("Row 2: “Tiles; Search” has a semicolon")
  })
}
