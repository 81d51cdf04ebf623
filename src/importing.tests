import test_tabs { css }
import server/scenarios { TestClient }
import ./inventory { desk_seen_by, find_piece, small_desk }
import ./main { play }
import ./people { invited }

with scenarios

const sample_services: Str = embed "../sample/services.csv"
const sample_pieces: Str = embed "../sample/pieces.csv"

// Returns the developer who has imported the files in sample/.
pub fn sample_desk() -> TestClient {
  (dev, _) = invited("devika", :developer)
  expect dev.send(Server.importing.add_services(sample_services)) == 10
  expect dev.send(Server.importing.add_pieces(sample_pieces)) == 20
  dev
}

test "the sample files can be imported" {
  play(() => { _ = sample_desk() })
}

test "a developer pastes in services from a spreadsheet, and pieces from a CSV file"
    with test_tabs {
  play(() => {
    tab = invited("dev", :developer).0.open_tab("/services")
    tab.click("Import")
    tab.type("Rows", "NAME\tCost \tOwner\nTiles\t$1,200.50\tAnn\n\nSearch\t80\t\n")
    tab.click("Add them")
    expect tab.is_visible("Imported 2 services.")
    expect tab.texts(css("tbody tr")) == ["Tiles Unused 0 0 $1,200.50", "Search Unused 0 0 $80"]

    tab.visit("/pieces")
    tab.click("Import")
    tab.type(
      "Rows",
      "Hours,Title,Services,Year,Views\n2.5,\"Rent, mapped\",tiles; Search,2016,\"1,400\"",
    )
    tab.click("Add them")
    expect tab.texts(css("tbody tr")) == ["Rent, mapped Search, Tiles Live 2016 1,400 2.5 h"]
    tab.click("Rent, mapped")
    expect tab.texts(css(".stats > div"))
      == ["Time to freeze 2.5 h", "Published 2016", "Views a month 1,400"]
  })
}

test "one bad row is named, and keeps the good ones out too" {
  play(() => {
    dev = small_desk()
    before = desk_seen_by(dev)
    for (row, problem) in [
      ("Game,1,Tyles", "No service is called Tyles."),
      ("Game,1,", "There's nothing under “services”."),
      ("Game,1,;", "It names no service."),
      ("Game,0,Tiles", "“hours” needs a number such as 2.5, above 0 and up to 10,000."),
      ("Game,1,Tiles,Search", "It has more cells than there are headings."),
      ("quiz,1,Tiles", "There's already a piece called “Quiz”."),
    ] {
      pasted: Text = "Title,Hours,Services\nQuiz,1,Polls\n\n{row}"
      expect dev.send(Server.importing.add_pieces(pasted)) fails e
        and e.message == "Row 4: {problem} Nothing was imported."
    }

    expect dev.send(Server.importing.add_services(each("", "Name,Cost"))) fails e
      and e.message == "Paste the headings, and at least one row under them."
    expect desk_seen_by(dev) == before
  })
}

test "no service or row is silently lost to a repeated heading or an unclosed quote" {
  play(() => {
    dev = small_desk()
    repeated = "Title,Hours,Services,Services\nQuiz,1,Polls,Tiles"
    expect dev.send(Server.importing.add_pieces(repeated)) fails e
      and e.message == "Row 2: It has two cells under “services”. Nothing was imported."
    unclosed = "Name,Cost,Purpose\nMaps,1,\"Old\nCharts,2,New"
    expect dev.send(Server.importing.add_services(unclosed)) fails e
      and e.message.starts_with("That can't be read as a table")
  })
}

test "many semicolons between services aren't taken for the separator" {
  play(() => {
    dev = small_desk()
    _ = dev.send(
      Server.importing.add_pieces("Title,Hours,Services\nQuiz,1,Polls;Tiles;Video;Search")
    )
    expect find_piece(dev, "Quiz").details.service_ids.size == 4
  })
}

test "a pasted headline keeps its quotes" {
  play(() => {
    (dev, title) = (small_desk(), each(`The "big" flood`, `"Never again" mapped`))
    _ = dev.send(Server.importing.add_pieces("Title\tHours\tServices\n{title}\t1\tTiles"))
    expect find_piece(dev, title).details.hours == 1
  })
}

test "a row that would be misread is refused" {
  play(() => {
    dev = small_desk()
    split_cost = "Name,Cost,Purpose\nMaps,1,200,"
    expect dev.send(Server.importing.add_services(split_cost)) fails e
      and e.message == "Row 2: It has more cells than there are headings. Nothing was imported."
    decimal_comma: Text = "Title\tHours\tServices\nQuiz\t{each("0,125", ",500")}\tPolls"
    expect dev.send(Server.importing.add_pieces(decimal_comma)) fails e
      and e.message.starts_with("Row 2: “hours” needs a number")
    run_together = "Title\tHours\tServices\n\"Never again\t1\tTiles\nSnow hits 12\"\t2\tPolls"
    expect dev.send(Server.importing.add_pieces(run_together)) fails e
      and e.message == "Row 2: A quote in it isn't closed until a later row. Nothing was imported."
  })
}
