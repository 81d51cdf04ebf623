// How pasted text is split into rows and cells, and the signs that it was split wrongly.
import test_tabs { css }
import server/scenarios
import ./importing
import ./main { play }
import ./testing/accounts { signed_in }
import ./testing/actions { services_anyway }
import ./testing/desks { sample_desk, small_desk }
import ./testing/lookups { desk_seen_by, find_piece, find_service }

with scenarios

test "blank rows above the headings are skipped, but counted" with test_tabs {
  play(() => {
    dev = sample_desk()
    (blank, separator) = each(("", ","), ("", "\t"), ("\t", "\t"))
    lines: List<Text> = [blank, "Name{separator}Cost", "Fonts{separator}abc"]
    tab = dev.open_tab("/services")
    tab.click("Import")
    tab.paste("Rows", lines.join("\n"))
    tab.click("Add them")
    expect tab.has_text(css("dialog"), "Row 3: “cost” needs an amount")
    tab.type("Rows", lines.join("\n").replace("abc", "40"))
    tab.click("Add them")
    expect find_service(dev, "Fonts").details.monthly_cost == 40
  })
}

test "no service or row is silently lost to a repeated heading or an unclosed quote" {
  play(() => {
    dev = small_desk()
    repeated = "Title,Hours,Services,Services\nQuiz,1,Polls,Tiles"
    expect dev.send(Server.importing.add_pieces(repeated)) fails e
      and e.message == "Row 2: It has two cells under “services”. Nothing was imported."
    unclosed = "Name,Cost,Purpose\nMaps,1,\"Old\nCharts,2,New"
    expect dev.send(Server.importing.add_services(unclosed)) fails e
      and e.message.starts_with("That can't be read as a table")
  })
}

test "many semicolons between services aren't taken for the separator" {
  play(() => {
    dev = small_desk()
    _ = dev.send(
      Server.importing.add_pieces("Title,Hours,Services\nQuiz,1,Polls;Tiles;Video;Search")
    )
    expect find_piece(dev, "Quiz").details.service_ids.size == 4
  })
}

test "commas in every pasted row aren't taken for the separator" {
  play(() => {
    pasted =
      "Cost\tPurpose\tName\n$1,000\t\"Maps\nand more\"\tA, old\n$2,000\t\"Polls\nand more\"\tB, new"
    expect signed_in("admin").send(Server.importing.add_services(pasted)) == 2
  })
}

test "a pasted headline keeps its quotes" {
  play(() => {
    (dev, title) = (small_desk(), each(`The "big" flood`, `"Never again" mapped`))
    _ = dev.send(Server.importing.add_pieces("Title\tHours\tServices\n{title}\t1\tTiles"))
    expect find_piece(dev, title).details.hours == 1
  })
}

test "a row that would be misread is refused" {
  play(() => {
    dev = small_desk()
    split_cost = "Name,Cost,Purpose\nMaps,1,200,"
    expect dev.send(Server.importing.add_services(split_cost)) fails e
      and e.message == "Row 2: It has more cells than there are headings. Nothing was imported."
    decimal_comma: Text = "Title\tHours\tServices\nQuiz\t{each("0,125", ",500")}\tPolls"
    expect dev.send(Server.importing.add_pieces(decimal_comma)) fails e
      and e.message.starts_with("Row 2: “hours” needs a number")
    run_together = "Title\tHours\tServices\n\"Never again\t1\tTiles\nSnow hits 12\"\t2\tPolls"
    expect dev.send(Server.importing.add_pieces(run_together)) fails e
      and e.message == "Row 2: A quote in it isn't closed until a later row. Nothing was imported."
  })
}

test "an unquoted 1,200 isn't read as 1 when there's a column to spare" {
  play(() => {
    dev = small_desk()
    cost: Text = "Name,Cost,{each("Purpose", "Owner", "")}\nMaps,1,200"
    expect dev.send(Server.importing.add_services(cost)) fails e
      and e.message.starts_with("Row 2: 1,200 could be one number or two cells.")
    views = "Title,Hours,Services,Views,Notes\nQuiz,1,Polls,48,000"
    expect dev.send(Server.importing.add_pieces(views)) fails e
      and e.message.starts_with("Row 2: 48,000 could be one number or two cells.")
  })
}

test "quoted cells that could be one number are refused, with advice that works" {
  play(() => {
    dev = signed_in("admin")
    quoted = `"Name","Cost","Seats"` + "\n" + `"Chat","900","250"`
    expect dev.send(Server.importing.add_services(quoted)) fails e
      and e.message.starts_with("Row 2: 900,250 could be one number or two cells.")
      and e.message.contains("straight from a spreadsheet")
    expect desk_seen_by(dev).services.is_empty()

    with_tabs = quoted.replace(",", "\t")
    _ = services_anyway(dev, each(with_tabs, with_tabs.replace(`"`, "")))
    expect find_service(dev, "Chat").details.monthly_cost == 900
  })
}

test "a cost of 1.200 isn't read as $1.20" {
  play(() => {
    expect signed_in("admin").send(Server.importing.add_services("Name;Cost\nMaps;1.200")) fails e
      and e.message.starts_with("Row 2: “cost” needs an amount")
  })
}

test "two numbers side by side are imported if they can't be one, or both have a heading" {
  play(() => {
    dev = small_desk()
    costs = "Name,Cost,Seats\nA,900, 850\nB,\"1,200\",850\nC,1200,850\nD,9.50,850\nE,9,85"
    expect services_anyway(dev, costs) == 5
    expect services_anyway(dev, "Name\tCost\tSeats\nF\t900\t850") == 1
    _ = dev.send(Server.importing.add_pieces("Title,Services,Hours,Views\nQuiz,Polls,2,310"))
    details = find_piece(dev, "Quiz").details
    expect details.hours == 2 and details.monthly_views == 310
  })
}

test "no row is lost between two ditto marks, or two headlines with a lone quote" {
  play(() => {
    dev = small_desk()
    typed = each(
      "Title,Hours,Services,Notes\nQuiz,1,Tiles,\"\nGame,2,Polls,\"",
      "Title,Hours,Services,Notes\nQuiz,1,Tiles,\"\nGame,soon,Polls,\"",
      "Title,Hours,Services,Notes\n\"Never again,1,Polls\nSnow hits 12\",2,Tiles",
    )

    pasted = typed.replace(",", each("\t", ",", ";"))
    expect dev.send(Server.importing.add_pieces(pasted)) fails e
      and e.message == "Row 2: A quote in it isn't closed until a later row. Nothing was imported."
  })
}

test "a note of several lines isn't taken for several rows" {
  play(() => {
    pasted = each(
      "Name,Cost,Purpose,Seats\nMaps,900,\"Base maps, old\nand new\",5",
      "Name\tCost\tPurpose\tSeats\nMaps\t900\t\"Base maps, old\nand new\"\t5",
    )

    expect services_anyway(signed_in("admin"), pasted) == 1
  })
}
