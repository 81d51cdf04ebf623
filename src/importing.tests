import tasks
import test_tabs { BrowserTab, css }
import server/scenarios { TestClient }
import ./main { play }
import ./testing/accounts { invited, signed_in }
import ./testing/actions { add_service, pieces_anyway, shutting_down }
import ./testing/desks { sample_desk, small_desk }
import ./testing/lookups { desk_seen_by, find_piece, find_service, needs_of, newest_entries }
import ./testing/screens { bill, stats, table_rows }

with scenarios

test "the sample files can be imported" {
  play(() => { _ = sample_desk() })
}

test "a developer pastes in services from a spreadsheet, and pieces from a CSV file"
    with test_tabs {
  play(() => {
    tab = invited("dev", :developer).0.open_tab("/services")
    tab.click("Import")
    tab.type("Rows", "NAME\tCost \tOwner\nTiles\t$1,200.50\tAnn\n\nSearch\t80\t\n")
    for button in ["Add them", "Go ahead without it"] { tab.click(button) }
    expect tab.is_visible("Imported 2 services.")
    expect table_rows(tab) == ["Tiles Unused 0 0 $1,200.50", "Search Unused 0 0 $80"]

    tab.visit("/pieces")
    tab.click("Import")
    tab.type(
      "Rows",
      "Hours,Title,Services,Year,Views\n2.5,\"Rent, mapped\",tiles; Search,2016,\"1,400\"",
    )
    tab.click("Add them")
    expect table_rows(tab) == ["Rent, mapped Search, Tiles Live 2016 1,400 2.5 h"]
    tab.click("Rent, mapped")
    expect stats(tab) == ["Time to freeze 2.5 h", "Published 2016", "Views a month 1,400"]
  })
}

test "one bad row is named, and keeps the good ones out too" {
  play(() => {
    dev = small_desk()
    before = desk_seen_by(dev)
    for (row, problem) in [
      ("Game,1,Tyles", "No service is called Tyles."),
      ("Game,1,", "There's nothing under “services”."),
      ("Game,1,;", "It names no service."),
      ("Game,0,Tiles", "“hours” needs a number such as 2.5, above 0 and up to 10,000."),
      ("Game,1,Tiles,Search", "It has more cells than there are headings."),
      ("quiz,1,Tiles", "There's already a piece called “Quiz”."),
    ] {
      pasted: Text = "Title,Hours,Services\nQuiz,1,Polls\n\n{row}"
      expect dev.send(Server.importing.add_pieces(pasted)) fails e
        and e.message == "Row 4: {problem} Nothing was imported."
    }

    expect dev.send(Server.importing.add_services(each("", "Name,Cost"))) fails e
      and e.message == "Paste the headings, and at least one row under them."
    expect desk_seen_by(dev) == before
  })
}

test "an import is saved whole or not at all, even if the server crashes or its disk fails" {
  set_time_limit(120s)
  play(() => {
    admin = signed_in("admin")
    same_call = admin.with_header("idempotency-key", "k1")
    both = Server.importing.add_services("Name,Cost\nMaps,1\nCharts,2")
    _ = simulate(() => same_call.post_call(both))
    expect desk_seen_by(admin).services.size is 0 | 2
    expect same_call.send(both) == 2
    expect desk_seen_by(admin).services.size == 2
    expect newest_entries(admin).size == 2
  })
}

test "when two imports share a name, all of one is saved and none of the other" {
  play(() => {
    admin = signed_in("admin")
    racers =
      ["Charts", "Maps"].map(it => Server.importing.add_services("Name,Cost\n{it},1\nVideo,2"))
    simulate(only: [], () => {
      won = tasks.map_index(2, i => admin.post_call(racers[i]).status() == 200)
      expect won[0] != won[1]
      expect desk_seen_by(admin).services.map(it => Text(it.details.name))
        == [if won[0] { "Charts" } else { "Maps" }, "Video"]
    })
  })
}

// ## Columns that aren't read

fn importing(dev: TestClient, address: Str, lines: [Str]) -> BrowserTab {
  tab = dev.open_tab(address)
  tab.click("Import")
  send_rows(tab, lines)
  tab
}

fn send_rows(tab: BrowserTab, lines: [Str]) {
  tab.type("Rows", lines.join("\n"))
  tab.click("Add them")
}

fn named_columns(tab: BrowserTab) -> List<Text> { tab.texts(css(".unread li")) }

test "columns with unknown headings are named, to be corrected or left out" with test_tabs {
  play(() => {
    dev = sample_desk()
    before = desk_seen_by(dev)
    rows: List<Str> = ["App server,100,Apps database,Graphics", "Apps database,1410,,"]
    tab = importing(dev, "/services", ["Name,Cost,Services it needs,Owner"] + rows)
    expect desk_seen_by(dev) == before
    expect named_columns(tab) == ["“Services it needs” (column 3)", "“Owner” (column 4)"]

    send_rows(tab, ["Name,Cost,Needs,Owner"] + rows)
    expect desk_seen_by(dev) == before and named_columns(tab) == ["“Owner” (column 4)"]
    tab.click("Go ahead without it")
    expect tab.is_visible("Imported 2 services.")
    expect needs_of(dev, "App server") == ["Apps database"]
    expect bill(dev.open_tab("/"))[0] == "Monthly bill $8,818.99 $105,827.88 a year"
  })
}

test "a column with no heading is named by its number, and a later one has to be named too"
    with test_tabs {
  play(() => {
    dev = sample_desk()
    before = desk_seen_by(dev)
    (headings, row) = ("Title,Hours,Services,Year,", "Poll quiz,2,Quiz backend,2016,Reader polls")
    tab = importing(dev, "/pieces", [headings, row])
    expect desk_seen_by(dev) == before
    expect named_columns(tab) == ["column 5 (no heading)"]

    tab.type("Rows", "{headings},Notes\n{row},Ask Ann")
    expect not tab.is_visible("Go ahead without it")
    tab.click("Add them")
    expect desk_seen_by(dev) == before
    expect named_columns(tab) == ["column 5 (no heading)", "“Notes” (column 6)"]
    tab.click("Go ahead without them")
    expect find_piece(dev, "Poll quiz").details.service_ids
      == [find_service(dev, "Quiz backend").id]
  })
}

test "an agreement covers just its own column, and not another with its number or its heading" {
  play(() => {
    dev = small_desk()
    owner = Set.of([Column { number: 3, heading: "Owner" }])
    for (pasted, label) in [
      ("Name,Cost,Depends on\nQueue,20,Tiles", "“Depends on” (column 3)"),
      ("Name,Cost,Owner,Owner\nQueue,20,Ann,\nMail,5,,Tiles", "“Owner” (column 4)"),
    ] {
      expect dev.send(Server.importing.add_services(pasted, left_out: owner)) fails e
        and e.message == "This would leave out {label}. Nothing was imported."
    }
  })
}

test "going ahead without a column doesn't get past another refusal" with test_tabs {
  play(() => {
    dev = small_desk()
    before = desk_seen_by(dev)
    tab = importing(dev, "/pieces", ["Title,Hours,Services,Notes", "Quiz,1,Tyles,Ask Ann"])
    tab.click("Go ahead without it")
    expect tab.is_visible("Row 2: No service is called Tyles. Nothing was imported.")

    // The usual button isn't an agreement, however often it's pressed.
    send_rows(tab, ["Title,Hours,Services,Notes", "Quiz,1,Tiles,Ask Ann"])
    tab.click("Add them")
    expect desk_seen_by(dev) == before and named_columns(tab) == ["“Notes” (column 4)"]
  })
}

test "an unknown heading with nothing under it doesn't hold up an import" with test_tabs {
  play(() => {
    lines: List<Str> = ["Title,Hours,Services,Notes", "Poll quiz,2,Quiz backend,"]
    expect importing(sample_desk(), "/pieces", lines).is_visible("Imported 1 piece.")
  })
}

test "two columns with no heading can be left out, but not two with the same one" with test_tabs {
  play(() => {
    dev = sample_desk()
    tab = importing(dev, "/services", ["Name,Cost,,", "Fonts,40,Ann,Bo"])
    expect named_columns(tab) == ["column 3 (no heading)", "column 4 (no heading)"]
    tab.click("Go ahead without them")
    expect find_service(dev, "Fonts").details.monthly_cost == 40

    expect importing(dev, "/services", ["Name,Cost,Notes,Notes", "Charts,60,Ann,Bo"])
      .is_visible("Row 2: It has two cells under “notes”. Nothing was imported.")
  })
}

// ## What an import can't notice

test "a Total row is imported as a service" with test_tabs {
  play(() => {
    dev = sample_desk()
    expect dev.send(Server.importing.add_services("Name,Cost\nFonts,40\nCharts,60\nTotal,100")) == 3
    expect bill(dev.open_tab("/"))[..2]
      == ["Monthly bill $7,508.99 $90,107.88 a year", "Unused $295 can be shut down now"]
  })
}

test "an unquoted comma can shift a number between the views and the hours" {
  play(() => {
    dev = small_desk()
    _ = pieces_anyway(dev, "Title,Services,Views,Hours,Notes\nQuiz,Polls,1,200,2")
    details = find_piece(dev, "Quiz").details
    expect details.monthly_views == 1 and details.hours == 200
  })
}

// ## A sheet with several faults

test "a semicolon in a name is found before a bad cell of a piece, but after one of a service" {
  play(() => {
    dev = sample_desk()
    _ = add_service(dev, "Tiles; Bom", 10)
    before = desk_seen_by(dev)
    pieces = "Title,Hours,Services\nMap,soon,Reader polls\nQuiz,1,Tiles; Bom"
    expect dev.send(Server.importing.add_pieces(pieces)) fails e
      and e.message.starts_with("Row 3: “Tiles; Bom” has a semicolon in its name")
    services = "Name,Cost,Needs\nQueue,20,Tiles; Bom\nMail,lots,"
    expect dev.send(Server.importing.add_services(services)) fails e
      and e.message.starts_with("Row 3: “cost” needs an amount")
    expect desk_seen_by(dev) == before
  })
}

// The small desk, with a service that's shut down, and one that has a semicolon in its name.
fn awkward_desk() -> TestClient {
  dev = small_desk()
  dev.send(shutting_down(dev, "Polls"))
  _ = add_service(dev, "A; B", 10)
  dev
}

// In each of these two, a sheet is refused for its first fault in the list, which is then mended.
test "a sheet of services is refused for its faults in a fixed order" {
  play(() => {
    dev = awkward_desk()
    var pasted = """
      Name,Cost,Needs,Purpose,Owner
      Loop,1,Loop,,
      Queue,1,Polls; Redis,Search,
      Mail,1,A; B,,
      Tiles,lots,,,
      Fonts,1,,,Ann
      Maps,1,200,,
      Charts,1,,,,Extra
      """
    for (problem, fault, mended) in [
      ("Row 8: It has more cells", ",Extra", ""),
      ("Row 7: 1,200 could be one number", "1,200", "1200"),
      ("This would leave out “Owner”", "Ann", ""),
      ("Row 5: “cost” needs", "lots", "1"),
      ("Row 5: There's already a service", "Tiles", "Cache"),
      ("Row 4: “A; B” has a semicolon", "A; B", ""),
      ("Row 3: No service is called Redis", "; Redis", ""),
      ("Row 3: Search is in the cell after", "Search", ""),
      ("Row 3: Polls has been shut down", "Polls", ""),
      ("Row 2: Loop can't need itself", "1,Loop", "1,"),
    ] {
      expect dev.send(Server.importing.add_services(pasted)) fails e
        and e.message.starts_with(problem)
      pasted = pasted.replace(fault, mended)
    }

    expect dev.send(Server.importing.add_services(pasted)) == 7
  })
}

test "a sheet of pieces is refused for its faults in a fixed order" {
  play(() => {
    dev = awkward_desk()
    var pasted = """
      Title,Hours,Services,Year,Owner
      Rent map,soon,;,Search,
      Quiz,1,A; B,,
      Game,1,Tiles,,Ann
      """
    for (problem, fault, mended) in [
      ("This would leave out “Owner”", "Ann", ""),
      ("Row 3: “A; B” has a semicolon", "A; B", "Tiles"),
      ("Row 2: “hours” needs", "soon", "1"),
      ("Row 2: It names no service", ";", "Polls; Redis"),
      ("Row 2: No service is called Redis", "; Redis", ""),
      ("Row 2: Search is in the cell after", "Search", "long ago"),
      ("Row 2: “year” needs", "long ago", "2016"),
      ("Row 2: There's already a piece", "Rent map", "Map"),
      ("Row 2: Polls has been shut down", "Polls", "Video"),
    ] {
      expect dev.send(Server.importing.add_pieces(pasted)) fails e
        and e.message.starts_with(problem)
      pasted = pasted.replace(fault, mended)
    }

    expect dev.send(Server.importing.add_pieces(pasted)) == 3
  })
}
