import tasks
import test_tabs { BrowserTab, css }
import server/saved_state
import server/scenarios { TestClient }
import ../share/names { name_key }
import ./main { play }
import ./roles { Role }
import ./state { SavedPiece, SavedService }
import ./testing/accounts { invited, signed_in }
import ./testing/actions { add_service, shutting_down }
import ./testing/desks { layered_desk, sample_desk, small_desk }
import ./testing/lookups { desk_seen_by, find_piece, find_service, needs_of, newest_entries }
import ./testing/saved_rows { a_service }
import ./testing/screens { bill, history_lines, stats, table_rows }

with scenarios

// These import a sheet as a developer does who goes ahead without any columns that are named.
fn services_anyway(dev: TestClient, pasted: Str) -> Int {
  named = dev.send(Server.importing.unread_columns(:services, pasted))
  dev.send(Server.importing.add_services(pasted, left_out: Set.of(named)))
}

fn pieces_anyway(dev: TestClient, pasted: Str) -> Int {
  named = dev.send(Server.importing.unread_columns(:pieces, pasted))
  dev.send(Server.importing.add_pieces(pasted, left_out: Set.of(named)))
}

test "the sample files can be imported" {
  play(() => { _ = sample_desk() })
}

test "a developer pastes in services from a spreadsheet, and pieces from a CSV file"
    with test_tabs {
  play(() => {
    tab = invited("dev", :developer).0.open_tab("/services")
    tab.click("Import")
    tab.type("Rows", "NAME\tCost \tOwner\nTiles\t$1,200.50\tAnn\n\nSearch\t80\t\n")
    for button in ["Add them", "Go ahead without it"] { tab.click(button) }
    expect tab.is_visible("Imported 2 services.")
    expect table_rows(tab) == ["Tiles Unused 0 0 $1,200.50", "Search Unused 0 0 $80"]

    tab.visit("/pieces")
    tab.click("Import")
    tab.type(
      "Rows",
      "Hours,Title,Services,Year,Views\n2.5,\"Rent, mapped\",tiles; Search,2016,\"1,400\"",
    )
    tab.click("Add them")
    expect table_rows(tab) == ["Rent, mapped Search, Tiles Live 2016 1,400 2.5 h"]
    tab.click("Rent, mapped")
    expect stats(tab) == ["Time to freeze 2.5 h", "Published 2016", "Views a month 1,400"]
  })
}

test "one bad row is named, and keeps the good ones out too" {
  play(() => {
    dev = small_desk()
    before = desk_seen_by(dev)
    for (row, problem) in [
      ("Game,1,Tyles", "No service is called Tyles."),
      ("Game,1,", "There's nothing under “services”."),
      ("Game,1,;", "It names no service."),
      ("Game,0,Tiles", "“hours” needs a number such as 2.5, above 0 and up to 10,000."),
      ("Game,1,Tiles,Search", "It has more cells than there are headings."),
      ("quiz,1,Tiles", "There's already a piece called “Quiz”."),
    ] {
      pasted: Text = "Title,Hours,Services\nQuiz,1,Polls\n\n{row}"
      expect dev.send(Server.importing.add_pieces(pasted)) fails e
        and e.message == "Row 4: {problem} Nothing was imported."
    }

    expect dev.send(Server.importing.add_services(each("", "Name,Cost"))) fails e
      and e.message == "Paste the headings, and at least one row under them."
    expect desk_seen_by(dev) == before
  })
}

test "blank rows above the headings are skipped, but counted" with test_tabs {
  play(() => {
    dev = sample_desk()
    (blank, separator) = each(("", ","), ("", "\t"), ("\t", "\t"))
    lines: List<Text> = [blank, "Name{separator}Cost", "Fonts{separator}abc"]
    tab = dev.open_tab("/services")
    tab.click("Import")
    tab.paste("Rows", lines.join("\n"))
    tab.click("Add them")
    expect tab.has_text(css("dialog"), "Row 3: “cost” needs an amount")
    tab.type("Rows", lines.join("\n").replace("abc", "40"))
    tab.click("Add them")
    expect find_service(dev, "Fonts").details.monthly_cost == 40
  })
}

test "no service or row is silently lost to a repeated heading or an unclosed quote" {
  play(() => {
    dev = small_desk()
    repeated = "Title,Hours,Services,Services\nQuiz,1,Polls,Tiles"
    expect dev.send(Server.importing.add_pieces(repeated)) fails e
      and e.message == "Row 2: It has two cells under “services”. Nothing was imported."
    unclosed = "Name,Cost,Purpose\nMaps,1,\"Old\nCharts,2,New"
    expect dev.send(Server.importing.add_services(unclosed)) fails e
      and e.message.starts_with("That can't be read as a table")
  })
}

test "a service that has spilled into the next column isn't dropped" {
  play(() => {
    dev = small_desk()
    pasted = each(
      "Title;Hours;Services;Notes\nQuiz;1;Tiles;Polls",
      "Title,Hours,Services,Notes\nQuiz,1,Tiles, polls",
      "Title\tHours\tServices\t\nQuiz\t1\tTiles\tPolls",
      "Title\tHours\tServices\tServices 2\nQuiz\t1\tTiles\tTiles; Polls",
    )

    expect pieces_anyway(dev, pasted) fails e
      and e.message.starts_with("Row 2: Polls is in the cell after its services.")
  })
}

test "another column can name a service that the piece has, or one further along" {
  play(() => {
    dev = small_desk()
    pasted: Text = "Title,Hours,Services,Kind,Desk\nQuiz,1,Video,{each("Video,News", "Game,Polls")}"
    _ = pieces_anyway(dev, pasted)
    expect find_piece(dev, "Quiz").details.service_ids == [find_service(dev, "Video").id]
  })
}

test "many semicolons between services aren't taken for the separator" {
  play(() => {
    dev = small_desk()
    _ = dev.send(
      Server.importing.add_pieces("Title,Hours,Services\nQuiz,1,Polls;Tiles;Video;Search")
    )
    expect find_piece(dev, "Quiz").details.service_ids.size == 4
  })
}

test "commas in every pasted row aren't taken for the separator" {
  play(() => {
    pasted =
      "Cost\tPurpose\tName\n$1,000\t\"Maps\nand more\"\tA, old\n$2,000\t\"Polls\nand more\"\tB, new"
    expect signed_in("admin").send(Server.importing.add_services(pasted)) == 2
  })
}

test "a pasted headline keeps its quotes" {
  play(() => {
    (dev, title) = (small_desk(), each(`The "big" flood`, `"Never again" mapped`))
    _ = dev.send(Server.importing.add_pieces("Title\tHours\tServices\n{title}\t1\tTiles"))
    expect find_piece(dev, title).details.hours == 1
  })
}

test "a row that would be misread is refused" {
  play(() => {
    dev = small_desk()
    split_cost = "Name,Cost,Purpose\nMaps,1,200,"
    expect dev.send(Server.importing.add_services(split_cost)) fails e
      and e.message == "Row 2: It has more cells than there are headings. Nothing was imported."
    decimal_comma: Text = "Title\tHours\tServices\nQuiz\t{each("0,125", ",500")}\tPolls"
    expect dev.send(Server.importing.add_pieces(decimal_comma)) fails e
      and e.message.starts_with("Row 2: “hours” needs a number")
    run_together = "Title\tHours\tServices\n\"Never again\t1\tTiles\nSnow hits 12\"\t2\tPolls"
    expect dev.send(Server.importing.add_pieces(run_together)) fails e
      and e.message == "Row 2: A quote in it isn't closed until a later row. Nothing was imported."
  })
}

test "an unquoted 1,200 isn't read as 1 when there's a column to spare" {
  play(() => {
    dev = small_desk()
    cost: Text = "Name,Cost,{each("Purpose", "Owner", "")}\nMaps,1,200"
    expect dev.send(Server.importing.add_services(cost)) fails e
      and e.message.starts_with("Row 2: 1,200 could be one number or two cells.")
    views = "Title,Hours,Services,Views,Notes\nQuiz,1,Polls,48,000"
    expect dev.send(Server.importing.add_pieces(views)) fails e
      and e.message.starts_with("Row 2: 48,000 could be one number or two cells.")
  })
}

test "quoted cells that could be one number are refused, with advice that works" {
  play(() => {
    dev = signed_in("admin")
    quoted = `"Name","Cost","Seats"` + "\n" + `"Chat","900","250"`
    expect dev.send(Server.importing.add_services(quoted)) fails e
      and e.message.starts_with("Row 2: 900,250 could be one number or two cells.")
      and e.message.contains("straight from a spreadsheet")
    expect desk_seen_by(dev).services.is_empty()

    with_tabs = quoted.replace(",", "\t")
    _ = services_anyway(dev, each(with_tabs, with_tabs.replace(`"`, "")))
    expect find_service(dev, "Chat").details.monthly_cost == 900
  })
}

test "a cost of 1.200 isn't read as $1.20" {
  play(() => {
    expect signed_in("admin").send(Server.importing.add_services("Name;Cost\nMaps;1.200")) fails e
      and e.message.starts_with("Row 2: “cost” needs an amount")
  })
}

test "two numbers side by side are imported if they can't be one, or both have a heading" {
  play(() => {
    dev = small_desk()
    costs = "Name,Cost,Seats\nA,900, 850\nB,\"1,200\",850\nC,1200,850\nD,9.50,850\nE,9,85"
    expect services_anyway(dev, costs) == 5
    expect services_anyway(dev, "Name\tCost\tSeats\nF\t900\t850") == 1
    _ = dev.send(Server.importing.add_pieces("Title,Services,Hours,Views\nQuiz,Polls,2,310"))
    details = find_piece(dev, "Quiz").details
    expect details.hours == 2 and details.monthly_views == 310
  })
}

test "no row is lost between two ditto marks, or two headlines with a lone quote" {
  play(() => {
    dev = small_desk()
    typed = each(
      "Title,Hours,Services,Notes\nQuiz,1,Tiles,\"\nGame,2,Polls,\"",
      "Title,Hours,Services,Notes\nQuiz,1,Tiles,\"\nGame,soon,Polls,\"",
      "Title,Hours,Services,Notes\n\"Never again,1,Polls\nSnow hits 12\",2,Tiles",
    )

    pasted = typed.replace(",", each("\t", ",", ";"))
    expect dev.send(Server.importing.add_pieces(pasted)) fails e
      and e.message == "Row 2: A quote in it isn't closed until a later row. Nothing was imported."
  })
}

test "a note of several lines isn't taken for several rows" {
  play(() => {
    pasted = each(
      "Name,Cost,Purpose,Seats\nMaps,900,\"Base maps, old\nand new\",5",
      "Name\tCost\tPurpose\tSeats\nMaps\t900\t\"Base maps, old\nand new\"\t5",
    )

    expect services_anyway(signed_in("admin"), pasted) == 1
  })
}

test "an import is saved whole or not at all, even if the server crashes or its disk fails" {
  set_time_limit(120s)
  play(() => {
    admin = signed_in("admin")
    same_call = admin.with_header("idempotency-key", "k1")
    both = Server.importing.add_services("Name,Cost\nMaps,1\nCharts,2")
    _ = simulate(() => same_call.post_call(both))
    expect desk_seen_by(admin).services.size is 0 | 2
    expect same_call.send(both) == 2
    expect desk_seen_by(admin).services.size == 2
    expect newest_entries(admin).size == 2
  })
}

test "when two imports share a name, all of one is saved and none of the other" {
  play(() => {
    admin = signed_in("admin")
    racers =
      ["Charts", "Maps"].map(it => Server.importing.add_services("Name,Cost\n{it},1\nVideo,2"))
    simulate(only: [], () => {
      won = tasks.map_index(2, i => admin.post_call(racers[i]).status() == 200)
      expect won[0] != won[1]
      expect desk_seen_by(admin).services.map(it => Text(it.details.name))
        == [if won[0] { "Charts" } else { "Maps" }, "Video"]
    })
  })
}

// ## Needs

test "a row can need a listed service and a later row, and has one entry in the history"
    with test_tabs {
  play(() => {
    dev = layered_desk()
    pasted = "Name,Cost,Needs\nQueue,20,apps database; Workers\nWorkers,30,"
    expect dev.send(Server.importing.add_services(pasted)) == 2
    expect needs_of(dev, "Queue") == ["Apps database", "Workers"]
    expect table_rows(dev.open_tab("/"))[1..3] == [
      "Workers Waits for Queue to be shut down $30 Unused",
      "Queue No live piece uses it $20 Shut down",
    ]
    expect history_lines(dev.open_tab("/history"))[..3]
      == ["devika listed Workers", "devika listed Queue", "devika edited Elections database"]
  })
}

test "a loop, an unknown name or a service that's shut down keeps every row out" {
  play(() => {
    dev = layered_desk()
    dev.send(shutting_down(dev, "Reader polls"))
    before = desk_seen_by(dev)
    for (rows, problem) in [
      (
        "Queue,20,Workers\nWorkers,30,Queue",
        "Queue can't need Workers, which needs Queue, directly or through others.",
      ),
      ("Queue,20,queue", "Queue can't need itself."),
      ("Queue,20,Redis", "No service is called Redis."),
      (
        "Queue,20,Reader polls",
        "Reader polls has been shut down, so Queue can't run while needing it.",
      ),
      ("Queue,20,Mail,Search cluster", "It has more cells than there are headings."),
    ] {
      // The first row leads to the fault, but isn't at fault.
      pasted: Text = "Name,Cost,Needs\nMail,5,Queue\n{rows}"
      expect dev.send(Server.importing.add_services(pasted)) fails e
        and e.message == "Row 3: {problem} Nothing was imported."
    }

    expect desk_seen_by(dev) == before
  })
}

test "a need that has spilled into the next column isn't dropped" {
  play(() => {
    lost = each("Polls", "Workers")
    typed: Text = "Name,Cost,Needs,Purpose\nQueue,20,Tiles,{lost}\nWorkers,30,,"
    pasted = typed.replace(",", each(",", ";", "\t"))
    expect small_desk().send(Server.importing.add_services(pasted)) fails e
      and e.message.starts_with("Row 2: {lost} is in the cell after its needs.")
  })
}

test "a row's own name can follow its needs, and any name can follow blank ones" {
  play(() => {
    dev = small_desk()
    pasted = "Cost,Needs,Name,Purpose\n20,Tiles,Queue,Search\n30,;,Workers,Search"
    _ = dev.send(Server.importing.add_services(pasted))
    _ = dev.send(Server.importing.add_services("Name,Cost,Needs,Purpose\nMail,5,,Search"))
    expect ["Queue", "Workers", "Mail"].map(it => needs_of(dev, it).join(" ")) == ["Tiles", "", ""]
  })
}

// ## Names with semicolons

test "a name that has a semicolon isn't read as two, and the refusal says to use the form" {
  play(() => {
    dev = sample_desk()
    for name in ["Tiles", "Bom", "Tiles; Bom"] { _ = add_service(dev, name, 10) }
    before = desk_seen_by(dev)
    for call in [
      Server.importing.add_pieces("Title,Hours,Services\nMap,1,Tiles; Bom"),
      Server.importing.add_pieces("Title,Hours,Services\nMap,1,Quiz backend; tiles; bom"),
      Server.importing.add_services("Name,Cost,Needs\nQueue,20,Tiles; Bom"),
      Server.importing.add_services("Name,Cost,Needs\nQueue,20,Tiles;Bom"),
    ] {
      expect dev.send(call) fails e
        and e.message
          == "Row 2: “Tiles; Bom” has a semicolon in its name, so a sheet can't name it. Use the form for this row. Nothing was imported."
    }

    expect desk_seen_by(dev) == before
    _ = dev.send(Server.importing.add_pieces("Title,Hours,Services\nMap,1,Bom; Tiles"))
    expect find_piece(dev, "Map").details.service_ids
      == ["Bom", "Tiles"].map(it => find_service(dev, it).id)
  })
}

test "nor can a row need such a name from its own sheet" {
  play(() => {
    pasted = "Name,Cost,Needs\nQueue,20,Tiles; Search\nTiles; Search,5,"
    expect small_desk().send(Server.importing.add_services(pasted)) fails e
      and e.message.starts_with("Row 2: “Tiles; Search” has a semicolon")
  })
}

// ## Columns that aren't read

fn importing(dev: TestClient, address: Str, lines: [Str]) -> BrowserTab {
  tab = dev.open_tab(address)
  tab.click("Import")
  send_rows(tab, lines)
  tab
}

fn send_rows(tab: BrowserTab, lines: [Str]) {
  tab.type("Rows", lines.join("\n"))
  tab.click("Add them")
}

fn named_columns(tab: BrowserTab) -> List<Text> { tab.texts(css(".unread li")) }

test "columns with unknown headings are named, to be corrected or left out" with test_tabs {
  play(() => {
    dev = sample_desk()
    before = desk_seen_by(dev)
    rows: List<Str> = ["App server,100,Apps database,Graphics", "Apps database,1410,,"]
    tab = importing(dev, "/services", ["Name,Cost,Services it needs,Owner"] + rows)
    expect desk_seen_by(dev) == before
    expect named_columns(tab) == ["“Services it needs” (column 3)", "“Owner” (column 4)"]

    send_rows(tab, ["Name,Cost,Needs,Owner"] + rows)
    expect desk_seen_by(dev) == before and named_columns(tab) == ["“Owner” (column 4)"]
    tab.click("Go ahead without it")
    expect tab.is_visible("Imported 2 services.")
    expect needs_of(dev, "App server") == ["Apps database"]
    expect bill(dev.open_tab("/"))[0] == "Monthly bill $8,818.99 $105,827.88 a year"
  })
}

test "a column with no heading is named by its number, and a later one has to be named too"
    with test_tabs {
  play(() => {
    dev = sample_desk()
    before = desk_seen_by(dev)
    (headings, row) = ("Title,Hours,Services,Year,", "Poll quiz,2,Quiz backend,2016,Reader polls")
    tab = importing(dev, "/pieces", [headings, row])
    expect desk_seen_by(dev) == before
    expect named_columns(tab) == ["column 5 (no heading)"]

    tab.type("Rows", "{headings},Notes\n{row},Ask Ann")
    expect not tab.is_visible("Go ahead without it")
    tab.click("Add them")
    expect desk_seen_by(dev) == before
    expect named_columns(tab) == ["column 5 (no heading)", "“Notes” (column 6)"]
    tab.click("Go ahead without them")
    expect find_piece(dev, "Poll quiz").details.service_ids
      == [find_service(dev, "Quiz backend").id]
  })
}

test "an agreement covers just its own column, and not another with its number or its heading" {
  play(() => {
    dev = small_desk()
    owner = Set.of([Column { number: 3, heading: "Owner" }])
    for (pasted, label) in [
      ("Name,Cost,Depends on\nQueue,20,Tiles", "“Depends on” (column 3)"),
      ("Name,Cost,Owner,Owner\nQueue,20,Ann,\nMail,5,,Tiles", "“Owner” (column 4)"),
    ] {
      expect dev.send(Server.importing.add_services(pasted, left_out: owner)) fails e
        and e.message == "This would leave out {label}. Nothing was imported."
    }
  })
}

test "going ahead without a column doesn't get past another refusal" with test_tabs {
  play(() => {
    dev = small_desk()
    before = desk_seen_by(dev)
    tab = importing(dev, "/pieces", ["Title,Hours,Services,Notes", "Quiz,1,Tyles,Ask Ann"])
    tab.click("Go ahead without it")
    expect tab.is_visible("Row 2: No service is called Tyles. Nothing was imported.")

    // The usual button isn't an agreement, however often it's pressed.
    send_rows(tab, ["Title,Hours,Services,Notes", "Quiz,1,Tiles,Ask Ann"])
    tab.click("Add them")
    expect desk_seen_by(dev) == before and named_columns(tab) == ["“Notes” (column 4)"]
  })
}

test "an unknown heading with nothing under it doesn't hold up an import" with test_tabs {
  play(() => {
    lines: List<Str> = ["Title,Hours,Services,Notes", "Poll quiz,2,Quiz backend,"]
    expect importing(sample_desk(), "/pieces", lines).is_visible("Imported 1 piece.")
  })
}

test "two columns with no heading can be left out, but not two with the same one" with test_tabs {
  play(() => {
    dev = sample_desk()
    tab = importing(dev, "/services", ["Name,Cost,,", "Fonts,40,Ann,Bo"])
    expect named_columns(tab) == ["column 3 (no heading)", "column 4 (no heading)"]
    tab.click("Go ahead without them")
    expect find_service(dev, "Fonts").details.monthly_cost == 40

    expect importing(dev, "/services", ["Name,Cost,Notes,Notes", "Charts,60,Ann,Bo"])
      .is_visible("Row 2: It has two cells under “notes”. Nothing was imported.")
  })
}

// ## What an import can't notice

test "a Total row is imported as a service" with test_tabs {
  play(() => {
    dev = sample_desk()
    expect dev.send(Server.importing.add_services("Name,Cost\nFonts,40\nCharts,60\nTotal,100")) == 3
    expect bill(dev.open_tab("/"))[..2]
      == ["Monthly bill $7,508.99 $90,107.88 a year", "Unused $295 can be shut down now"]
  })
}

test "an unquoted comma can shift a number between the views and the hours" {
  play(() => {
    dev = small_desk()
    _ = pieces_anyway(dev, "Title,Services,Views,Hours,Notes\nQuiz,Polls,1,200,2")
    details = find_piece(dev, "Quiz").details
    expect details.monthly_views == 1 and details.hours == 200
  })
}

// ## A sheet with several faults

test "a semicolon in a name is found before a bad cell of a piece, but after one of a service" {
  play(() => {
    dev = sample_desk()
    _ = add_service(dev, "Tiles; Bom", 10)
    before = desk_seen_by(dev)
    pieces = "Title,Hours,Services\nMap,soon,Reader polls\nQuiz,1,Tiles; Bom"
    expect dev.send(Server.importing.add_pieces(pieces)) fails e
      and e.message.starts_with("Row 3: “Tiles; Bom” has a semicolon in its name")
    services = "Name,Cost,Needs\nQueue,20,Tiles; Bom\nMail,lots,"
    expect dev.send(Server.importing.add_services(services)) fails e
      and e.message.starts_with("Row 3: “cost” needs an amount")
    expect desk_seen_by(dev) == before
  })
}

// The small desk, with a service that's shut down, and one that has a semicolon in its name.
fn awkward_desk() -> TestClient {
  dev = small_desk()
  dev.send(shutting_down(dev, "Polls"))
  _ = add_service(dev, "A; B", 10)
  dev
}

// In each of these two, a sheet is refused for its first fault in the list, which is then mended.
test "a sheet of services is refused for its faults in a fixed order" {
  play(() => {
    dev = awkward_desk()
    var pasted = """
      Name,Cost,Needs,Purpose,Owner
      Loop,1,Loop,,
      Queue,1,Polls; Redis,Search,
      Mail,1,A; B,,
      Tiles,lots,,,
      Fonts,1,,,Ann
      Maps,1,200,,
      Charts,1,,,,Extra
      """
    for (problem, fault, mended) in [
      ("Row 8: It has more cells", ",Extra", ""),
      ("Row 7: 1,200 could be one number", "1,200", "1200"),
      ("This would leave out “Owner”", "Ann", ""),
      ("Row 5: “cost” needs", "lots", "1"),
      ("Row 5: There's already a service", "Tiles", "Cache"),
      ("Row 4: “A; B” has a semicolon", "A; B", ""),
      ("Row 3: No service is called Redis", "; Redis", ""),
      ("Row 3: Search is in the cell after", "Search", ""),
      ("Row 3: Polls has been shut down", "Polls", ""),
      ("Row 2: Loop can't need itself", "1,Loop", "1,"),
    ] {
      expect dev.send(Server.importing.add_services(pasted)) fails e
        and e.message.starts_with(problem)
      pasted = pasted.replace(fault, mended)
    }

    expect dev.send(Server.importing.add_services(pasted)) == 7
  })
}

test "a sheet of pieces is refused for its faults in a fixed order" {
  play(() => {
    dev = awkward_desk()
    var pasted = """
      Title,Hours,Services,Year,Owner
      Rent map,soon,;,Search,
      Quiz,1,A; B,,
      Game,1,Tiles,,Ann
      """
    for (problem, fault, mended) in [
      ("This would leave out “Owner”", "Ann", ""),
      ("Row 3: “A; B” has a semicolon", "A; B", "Tiles"),
      ("Row 2: “hours” needs", "soon", "1"),
      ("Row 2: It names no service", ";", "Polls; Redis"),
      ("Row 2: No service is called Redis", "; Redis", ""),
      ("Row 2: Search is in the cell after", "Search", "long ago"),
      ("Row 2: “year” needs", "long ago", "2016"),
      ("Row 2: There's already a piece", "Rent map", "Map"),
      ("Row 2: Polls has been shut down", "Polls", "Video"),
    ] {
      expect dev.send(Server.importing.add_pieces(pasted)) fails e
        and e.message.starts_with(problem)
      pasted = pasted.replace(fault, mended)
    }

    expect dev.send(Server.importing.add_pieces(pasted)) == 3
  })
}

// ## Generated sheets
// Each test draws records, writes them out as a spreadsheet would, and expects the same ones back.

type Choice = Int where 0 <= it < 8
type SeparatorNumber = Int where 0 <= it < 3

const separators: List<Text> = [",", "\t", ";"]

const awkward_words: List<Text> = [
  "Maps",
  "a, b",
  "a; b",
  `the "big" one`,
  `"Open`,
  "a|b",
  "1,200",
  "Café’s",
]

data Layout { separator: SeparatorNumber, first_column: Choice, is_windows: Bool, is_padded: Bool }

// The first line has the headings.
fn Layout.write(self, lines: [List<Text>]) -> Text {
  separator = separators[@separator]
  written =
    lines.map(cells => @moved(cells).map(cell => @write_cell(cell, separator)).join(separator))

  written.join((if @is_windows { "\r\n" } else { "\n" }).repeat(if @is_padded { 2 } else { 1 }))
}

fn Layout.moved(self, cells: [Text]) -> List<Text> {
  List.filled_by(cells.size, at => copy cells[(at + @first_column) % cells.size])
}

fn Layout.write_cell(self, cell: Str, separator: Str) -> Text {
  if cell.contains(separator) or cell.has('"') or cell.has('\n') {
    return `"` + cell.replace(`"`, `""`) + `"`
  }

  if @is_padded { " {cell} " } else { cell }
}

fn developers_tx() -> Tx {
  saved_state.fake_tx("dev", Moment.epoch(), Role.developer.rank())
}

fn eight_hosts() -> State {
  var db = State {}
  for number in 0..8 { db.services.insert("s{number}", a_service("Host {number}")) }
  db
}

// Agrees to leave out any column, so that it's the other checks that are tried.
fn any_column(pasted: Str) -> Set<Column> { Set.of(sheet.read(pasted, []).filled_columns) }

data DrawnService { name: Choice, monthly_cost: MonthlyCost, purpose: Choice? }
type DrawnServices = List<DrawnService> where 1 <= it.size <= 25

test "services are imported just as they were written" (drawn: DrawnServices, layout: Layout) {
  var lines: List<List<Text>> = [["Name", "COST", "purpose", "Owner"]]
  var expected = List<SavedService>()
  for number, one in drawn {
    name: Text = "{awkward_words[one.name]} {number}"
    purpose: Text = if one.purpose is some(at) { "{awkward_words[at]}\nand more" } else { "" }
    cents = one.monthly_cost.units
    lines.push([name, "${(cents / 100).with_commas()}.{(cents % 100).zero_pad(2)}", purpose, "Ann"])
    expected.push(SavedService {
      details: ServiceDetails { name, monthly_cost: one.monthly_cost, purpose },
    })
  }

  var db = State {}, tx = developers_tx()
  pasted = layout.write(lines)
  expect add_services(edit db, edit tx, pasted, left_out: any_column(pasted)) == drawn.size
  expect db.services.all().values() == expected
}

// Each row needs some of the others, or of the hosts, whose numbers start at 4.
type DrawnNeeds = List<Choice> where it.size <= 2

test "needs are imported just as they were written, unless a row that's named is in a loop" (
  drawn: [DrawnNeeds; 4],
  layout: Layout,
) {
  names: List<Text> = List.filled_by(8, at => if at < 4 { "Row {at}" } else { "Host {at}" })
  var lines: List<List<Text>> = [["Needs", "Name", "Cost"]]
  for at, needed in drawn {
    lines.push([needed.map(it => names[it].upper_ascii()).join("; "), names[at], "1"])
  }

  var reached = drawn.map(needed => Set.of(needed))
  for _ in 0..4 {
    for edit all in reached {
      for at in all.keys().filter(it => it < 4) {
        for next in drawn[at] { all.add(next) }
      }
    }
  }

  looped = [0, 1, 2, 3].filter(at => reached[at].any(it => it == at))
  var db = eight_hosts(), tx = developers_tx()
  _ = add_services(edit db, edit tx, layout.write(lines)) catch e {
    expect looped.any(at => "{e}".contains(": Row {at} can't need"))
    return
  }

  expect looped.is_empty()
  for at, needed in drawn {
    (_, saved) = db.services.find(it => it.name, name_key(names[at])) else panic("it's missing")
    saved_names = saved.details.needed_ids
      .filter_map(id => db.services.get(id))
      .map(it => Text(it.details.name))
    expect Set.of(saved_names) == Set.of(needed.map(it => copy names[it]))
  }
}

data DrawnPiece {
  title: Choice,
  hours: FreezingHours,
  services: (Choice, Choice),
  has_link: Bool,
  year: Year?,
  monthly_views: Views?,
}

type DrawnPieces = List<DrawnPiece> where 1 <= it.size <= 25

test "pieces are imported just as they were written" (drawn: DrawnPieces, layout: Layout) {
  var lines: List<List<Text>> = [["Title", "Hours", "Services", "Link", "Year", "Views"]]
  var expected = List<SavedPiece>()
  for number, one in drawn {
    (first, second) = one.services
    details = PieceDetails {
      title: "{awkward_words[one.title]} {number}",
      hours: one.hours,
      service_ids: if first == second { ["s{first}"] } else { ["s{first}", "s{second}"] },
      link: if one.has_link { Link.of("https://example.com/{number}?at=1,2;3") } else { none },
      year: one.year,
      monthly_views: one.monthly_views,
    }

    lines.push([
      details.title,
      "{one.hours}",
      "Host {first}; HOST  {second}",
      details.link.map(it => Text(it)) else "",
      one.year.map(it => "{it}") else "",
      one.monthly_views.map(it => it.with_commas()) else "",
    ])
    expected.push(SavedPiece { details })
  }

  var db = eight_hosts(), tx = developers_tx()
  expect add_pieces(edit db, edit tx, layout.write(lines)) == drawn.size
  expect db.pieces.all().values() == expected
}

type Figure = Int where 0 <= it < 1_200

test "if a good file of numbers is refused, it's told to paste the cells, and that works" (
  figure: Figure,
  beside: Figure,
  is_of_pieces: Bool,
  is_all_quoted: Bool,
) {
  lines: List<List<Text>> = if is_of_pieces {
    [["Title", "Services", "Hours", "Words"], ["Quiz", "Host 0", "{figure + 1}", "{beside}"]]
  } else {
    [["Name", "Cost", "Seats"], ["Chat", "{figure}", "{beside}"]]
  }

  quote = if is_all_quoted { `"` } else { "" }
  file = lines.map(cells => cells.map(cell => Text("{quote}{cell}{quote}")).join(",")).join("\n")
  last = Set.of([Column { number: lines[0].size, heading: lines[0][lines[0].size - 1] }])
  if refusal_of(file, is_of_pieces, last) is some(message) {
    expect message.contains("straight from a spreadsheet")
    expect refusal_of(lines.map(cells => cells.join("\t")).join("\n"), is_of_pieces, last) is none
  }
}

fn refusal_of(pasted: Str, is_of_pieces: Bool, left_out: Set<Column>) -> Text? {
  var db = eight_hosts(), tx = developers_tx()
  _ = {
    if is_of_pieces {
      add_pieces(edit db, edit tx, pasted, left_out: left_out)
    } else {
      add_services(edit db, edit tx, pasted, left_out: left_out)
    }
  } catch e {
    return "{e}"
  }

  none
}

// Each of the two imports reads one of the last two, and not the other.
const spare_headings: List<Text> = ["", "", " ", "Notes", "Need", "Services 2", "Purpose", "YEAR"]

data SpareColumn { heading: Choice, fills_first_row: Bool, fills_second_row: Bool, is_agreed: Bool }

type SpareColumns = List<SpareColumn>
  where it.size <= 4 and Set.of(it.map(one => one.heading)).size == it.size

test "a sheet is imported only if each filled column is read or agreed to, and the rest are named" (
  spare: SpareColumns,
  is_of_pieces: Bool,
  layout: Layout,
) {
  var lines: List<List<Text>> = if is_of_pieces {
    [["Title", "Hours", "Services"], ["Quiz", "1", "Host 0"], ["Game", "2", "Host 1"]]
  } else {
    [["Name", "Cost", "Needs"], ["Chat", "1", "Host 0"], ["Mail", "2", "Host 1"]]
  }

  read_heading = if is_of_pieces { "YEAR" } else { "Purpose" }
  width = 3 + spare.size
  var agreed = Set<Column>(), would_be_lost = List<Column>()
  for at, one in spare {
    heading = spare_headings[one.heading]
    lines[0].push(heading)
    lines[1].push(if one.fills_first_row { "2016" } else { "" })
    lines[2].push(if one.fills_second_row { "2017" } else { " " })
    number = (3 + at - layout.first_column).floor_mod(width) + 1
    column = Column { number, heading: heading.trim() }
    if one.is_agreed {
      agreed.add(column)
    } else if heading != read_heading and (one.fills_first_row or one.fills_second_row) {
      would_be_lost.push(column)
    }
  }

  refusal = refusal_of(layout.write(lines), is_of_pieces, agreed)
  expect (refusal is none) == would_be_lost.is_empty()
  if refusal is some(message) {
    labels = would_be_lost.sorted_by(it => it.number).map(it => it.label()).join(", ")
    expect message.contains("This would leave out {labels}. Nothing")
  }
}

type BlankRows = List<Choice> where it.size <= 4

test "blank rows above the headings change nothing but the rows' numbers" (
  blanks: BlankRows,
  word: Choice,
  layout: Layout,
) {
  between = separators[layout.separator]
  kinds: List<Text> = [
    "",
    " ",
    "\t",
    "\u{a0}",
    "\u{feff}",
    between,
    between.repeat(5),
    `""` + between + `""`,
  ]
  above = blanks.map(it => kinds[it] + if layout.is_windows { "\r\n" } else { "\n" }).join("")
  pasted = layout.write([
    ["Name", "Cost", ""],
    [awkward_words[word], "$1,200", "Ann"],
    ["Fonts", "40", ""],
  ])

  (plain, lowered) = (
    sheet.read(pasted, Listing.services.numbers),
    sheet.read(above + pasted, Listing.services.numbers),
  )
  expect lowered.rows.map(it => it.cells) == plain.rows.map(it => it.cells)
  expect lowered.filled_columns == plain.filled_columns
  expect lowered.rows[0].problem("").message
    .starts_with("Row {blanks.size + if layout.is_padded { 3 } else { 2 }}:")
}

const tangled_names: List<Text> = ["A", "B", "C", "A; B", "B;C", "C ; A ; B", "A;", "A; Z"]

test "a row gets just the services that its writer meant, or is told to use the form" (
  meant: DrawnHosts,
  is_of_pieces: Bool,
  is_spaced: Bool,
  layout: Layout,
) {
  var db = State {}, tx = developers_tx()
  for at, name in tangled_names { db.services.insert("s{at}", a_service(name)) }
  cell = meant.map(it => tangled_names[it].lower_ascii()).join(if is_spaced { "; " } else { ";" })
  lines: List<List<Text>> = if is_of_pieces {
    [["Title", "Hours", "Services"], ["Map", "1", cell]]
  } else {
    [["Name", "Cost", "Needs"], ["Map", "1", cell]]
  }

  _ = {
    if is_of_pieces {
      add_pieces(edit db, edit tx, layout.write(lines))
    } else {
      add_services(edit db, edit tx, layout.write(lines))
    }
  } catch e {
    // A and then B, or B and then C, reads just like one of the longer names.
    bare = cell.replace(" ", "")
    expect meant.any(it => it > 2) or bare.contains("a;b") or bare.contains("b;c")
    expect "{e}".contains("Use the form")
    return
  }

  saved_ids = if is_of_pieces {
    db.pieces.all().values().flat_map(it => it.details.service_ids)
  } else {
    db.services.all().values().flat_map(it => it.details.needed_ids)
  }

  expect Set.of(saved_ids) == Set.of(meant.map(it => Text("s{it}")))
}

// ## Careless sheets
// These have no quotes around any cell, and a row leaves off its last cells if they're blank. Such
// a sheet may have to be refused, but it must never be read as something else.

fn Layout.write_carelessly(self, lines: [List<Text>]) -> Text {
  written = lines.map(cells => {
    var moved = @moved(cells)
    while moved.last() == "" { _ = moved.pop() }
    moved.join(separators[@separator])
  })

  written.join(if @is_windows { "\r\n" } else { "\n" })
}

const quoted_notes: List<Text> = [
  "",
  "Ask Ann",
  `"`,
  `"`,
  `"Open`,
  `12"`,
  `the "big" one`,
  `"Whole"`,
]

data QuotedPiece { opens: Bool, closes: Bool, hours: FreezingHours, service: Choice, note: Choice }
type QuotedPieces = List<QuotedPiece> where 1 <= it.size <= 5

test "whatever quotes a sheet has, each row is a piece or the import is refused" (
  drawn: QuotedPieces,
  layout: Layout,
) {
  var lines: List<List<Text>> = [["Title", "Hours", "Services", "Notes"]]
  for number, one in drawn {
    title: Text = "{if one.opens { `"` } else { "" }}P{number}{if one.closes { `"` } else { "" }}"
    lines.push([title, "{one.hours}", "Host {one.service}", quoted_notes[one.note]])
  }

  var db = eight_hosts(), tx = developers_tx()
  pasted = layout.write_carelessly(lines)
  _ = add_pieces(edit db, edit tx, pasted, left_out: any_column(pasted)) catch _ { return }
  expect db.pieces.all().values().map(it => (it.details.hours, it.details.service_ids.join(" ")))
    == drawn.map(it => (it.hours, Text("s{it.service}")))
}

type DrawnHosts = List<Choice> where 1 <= it.size <= 4

test "however a row's services are separated, the piece gets them all or the import is refused" (
  hosts: DrawnHosts,
  between: Choice,
  spare_columns: Choice,
  layout: Layout,
) {
  names = hosts.map(it => Text("Host {it}"))
  typed = names.join([";", "; ", ",", ", ", "\t", "\t\t", " and ", " "][between])
  spare = List.filled_by(spare_columns, at => Text(if at == 1 { "" } else { "Other {at}" }))
  headings: List<Text> = ["Title", "Hours", "Services"]
  row: List<Text> = ["Quiz", "1", typed]
  pasted = layout.write_carelessly([headings + spare, row + spare.map(_ => Text(""))])

  var db = eight_hosts(), tx = developers_tx()
  _ = add_pieces(edit db, edit tx, pasted, left_out: any_column(pasted)) catch _ { return }
  saved = db.pieces.all().values()
  expect saved.size == 1 and hosts.all(it => saved[0].details.service_ids.has("s{it}"))
}

test "however a row's needs are separated, the service gets them all or the import is refused" (
  hosts: DrawnHosts,
  between: Choice,
  spare_columns: Choice,
  layout: Layout,
) {
  names = hosts.map(it => Text("Host {it}"))
  typed = names.join([";", "; ", ",", ", ", "\t", "\t\t", " and ", " "][between])
  spare = List.filled_by(spare_columns, at => Text(if at == 1 { "Purpose" } else { "Other {at}" }))
  headings: List<Text> = ["Name", "Cost", "Needs"]
  row: List<Text> = ["Queue", "1", typed]
  pasted = layout.write_carelessly([headings + spare, row + spare.map(_ => Text(""))])

  var db = eight_hosts(), tx = developers_tx()
  _ = add_services(edit db, edit tx, pasted, left_out: any_column(pasted)) catch _ { return }
  (_, saved) = db.services.find(it => it.name, name_key("Queue")) else panic("it's missing")
  expect hosts.all(it => saved.needs("s{it}"))
}

test "however a cost's thousands are set off, it's imported as that amount or refused" (
  cost: MonthlyCost,
  has_sign: Bool,
  spare_columns: Choice,
  layout: Layout,
) {
  (dollars, cents) = (cost.units / 100, cost.units % 100)
  sign = if has_sign { "$" } else { "" }
  for (thousands, point) in [(",", "."), (".", ","), (" ", ","), ("'", ".")] {
    typed: Text = "{sign}{dollars.with_commas().replace(",", thousands)}"
    expect_cost_or_refusal(typed, Usd.units(dollars * 100), spare_columns, layout)

    // Between commas, 9,50 is two good cells, and nothing shows that it was meant as one.
    if point == "," and separators[layout.separator] == "," { continue }
    expect_cost_or_refusal("{typed}{point}{cents.zero_pad(2)}", cost, spare_columns, layout)
  }
}

fn expect_cost_or_refusal(typed: Str, cost: Usd, spare_columns: Int, layout: Layout) {
  var headings: List<Text> = ["Name", "Cost"], row: List<Text> = ["Maps", typed]
  for at in 0..spare_columns {
    headings.push(if at == 1 { "Purpose" } else { "Other {at}" })
    row.push("")
  }

  var db = State {}, tx = developers_tx()
  pasted = layout.write_carelessly([headings, row])
  _ = add_services(edit db, edit tx, pasted, left_out: any_column(pasted)) catch _ { return }
  saved = db.services.all().values()
  expect saved.size == 1 and saved[0].details.monthly_cost == cost
}
