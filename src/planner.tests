// The planner's scenes. Each figure is worked out by hand from `small_desk`.
import test_tabs { BrowserTab, css }
import server/scenarios { TestClient, wait }
import ./importing
import ./main { play }
import ./protections
import ./testing/accounts { invited, signed_in }
import ./testing/actions { editor_protecting, freezing, needing, set_needs, shutting_down }
import ./testing/desks { layered_desk, sample_desk, small_desk }
import ./testing/lookups { desk_seen_by, find_piece }
import ./testing/screens {
  bill, freed_services, header_buttons, history_lines, open_piece, saving, still_paid_for,
  table_rows,
}

with scenarios, test_tabs

test "an empty desk says where to begin" {
  play(() => {
    tab = signed_in("admin").open_tab("/")
    tab.click("List the services")
    expect tab.is_visible("Add a service")
  })
}

test "services are ranked by money saved per hour, and not by cost" {
  play(() => {
    tab = small_desk().open_tab("/")
    expect table_rows(tab) == [
      "Polls No live piece uses it $50 Shut down",
      "Database 2 live pieces · also frees Search $600 3 h $200.00",
      "Tiles 2 live pieces $900 6 h $150.00",
      "Video 1 live piece $1,200 10 h $120.00",
      "Search 1 live piece $100 1 h $100.00",
    ]
    expect (tab.attribute(css("tbody tr:nth-child(3) .bar > span"), "style") else "").contains(
      "75%"
    )
  })
}

test "the ranking and the bill follow a protection, a freeze and a shutdown" {
  play(() => {
    (dev, _) = (small_desk(), editor_protecting("Flood map"))
    dev.send(freezing(dev, ["School finder"]))
    tab = dev.open_tab("/")
    tab.click("Shut down Search")
    tab.click("Shut it down")
    expect table_rows(tab) == [
      "Polls No live piece uses it $50 Shut down",
      "Database 1 live piece $600 2 h $300.00",
      "Video 1 live piece $1,200 10 h $120.00",
      "Tiles 2 live pieces · held by “Flood map” $900 Held",
    ]
    expect tab.texts(css(".strip > .freeable")) == ["Database", "Video"]
    expect (tab.attribute(css(".strip > .held"), "style") else "").contains("flex-grow: 90000")
    expect bill(tab) == [
      "Monthly bill $2,750 $33,000 a year",
      "Unused $50 can be shut down now",
      "Within reach $1,800 by freezing pieces",
      "Held $900 by protected pieces",
      "No longer paid $100 $1,200 a year",
    ]
  })
}

// ## The preview

fn ask_for(tab: BrowserTab, hours: Str) {
  tab.type("Hours to spare", hours)
  tab.click("Suggest")
}

test "a viewer sees a service count only once its last live piece is ticked" {
  play(() => {
    _ = small_desk()
    tab = invited("vi").0.open_tab("/")
    tab.click("By piece")
    tab.click("Tick Rent map")
    expect saving(tab) == "$0 a month | $0 a year, for 2 h of work. | Each hour saves $0 a month."
    expect still_paid_for(tab) == [
      "Database, $600 Still used by “School finder” +1 h",
      "Tiles, $900 Still used by “Flood map” +4 h",
    ]

    tab.click("Tick the rest on Database")
    expect tab.is_checked("Tick School finder")
    expect tab.count(css(".strip > .struck")) == 2
    expect tab.attribute(css(".strip > .struck:last-child"), "data-tip") == "Search, $100"
    expect freed_services(tab) == ["Database $600", "Search $100"]
    expect saving(tab)
      == "$700 a month | $8,400 a year, for 3 h of work. | Each hour saves $233.33 a month."

    // Both services use the rent map, whose hours count once.
    tab.click("By service")
    expect tab.is_checked("Tick every piece on Search")
      and not tab.is_checked("Tick every piece on Tiles")
    tab.click("Tick every piece on Tiles")
    expect saving(tab)
      == "$1,600 a month | $19,200 a year, for 7 h of work. | Each hour saves $228.57 a month."

    tab.click("3 pieces ticked")
    tab.click("Untick Rent map")
    expect tab.texts(css(".ticked li")) == ["Flood map 4 h", "School finder 1 h"]
    expect freed_services(tab) == ["Search $100"]
    expect not tab.is_visible("Mark frozen") and not tab.is_visible("Shut down Polls")
  })
}

test "unticking a service takes off its shared pieces too, and Clear takes off the rest" {
  play(() => {
    tab = small_desk().open_tab("/")
    for name in ["Database", "Tiles", "Tiles"] { tab.click("Tick every piece on {name}") }
    expect freed_services(tab) == ["Search $100"]
    tab.click("Clear")
    expect saving(tab).starts_with("$0 a month | Tick some")
  })
}

test "a piece that's frozen and then made live again doesn't come back ticked" {
  play(() => {
    dev = small_desk()
    tab = dev.open_tab("/?pick=piece")
    for button in ["Tick Flood map", "Mark frozen", "Yes, mark frozen"] { tab.click(button) }
    open_piece(dev, "Flood map").click("Make live again")
    wait(5s)
    expect not tab.is_checked("Tick Flood map")
  })
}

test "a phone keeps the total in view" {
  play(() => {
    tab = small_desk().open_tab("/")
    tab.resize(390, 800)
    tab.click("Tick every piece on Database")
    expect tab.is_visible("$700 a month for 3 h")
  })
}

test "ticks outlast a search, and never take in a protected piece" {
  play(() => {
    (dev, _) = (small_desk(), editor_protecting("Flood map"))
    tab = dev.open_tab("/?pick=piece")
    expect tab.is_disabled("Tick Flood map")
    tab.click("Tick Election night")
    tab.type(css("input[type=search]"), "tiles")
    wait(1s)
    tab.click("Tick all that match")
    expect saving(tab).starts_with("$1,200 a month | $14,400 a year, for 12 h")
    expect still_paid_for(tab)[1] == "Tiles, $900 Held by “Flood map”"
    expect tab.count(css(".preview .alert")) == 0
  })
}

test "a ticked piece drops out of the preview when it's protected" {
  play(() => {
    tab = small_desk().open_tab("/")
    tab.click("Tick every piece on Database")
    _ = editor_protecting("Rent map")
    wait(5s)
    expect tab.is_visible("Protected, so left out: “Rent map”.")
    expect saving(tab).starts_with("$100 a month | $1,200 a year, for 1 h")
  })
}

test "a developer freezes the ticked set, which leaves its services unused" {
  play(() => {
    tab = small_desk().open_tab("/")
    tab.click("Tick every piece on Database")
    tab.click("Mark frozen")
    tab.set_network(each(:ok, :lost_reply(1)))
    tab.click("Yes, mark frozen")
    expect test_tabs.becomes_true(45s, () => tab.is_visible("Marked 2 pieces frozen."))
    expect bill(tab)[1] == "Unused $750 can be shut down now"
    expect tab.is_disabled("Mark frozen")
  })
}

test "a protection that comes while the question is open stops the whole freeze" {
  play(() => {
    dev = small_desk()
    tab = dev.open_tab("/")
    tab.click("Tick every piece on {each("Database", "Search")}")
    tab.click("Mark frozen")
    _ = editor_protecting("School finder")
    wait(5s)
    tab.click("Yes, mark frozen")
    expect tab.has_text(css("body"), "edith has protected “School finder”, so nothing was marked")
    expect desk_seen_by(dev).pieces.all(it => it.is_live())
  })
}

test "a suggestion replaces the ticks, unless nothing fits" {
  play(() => {
    tab = small_desk().open_tab("/")
    tab.click("Tick every piece on Video")
    ask_for(tab, "0.5")
    expect tab.is_visible("No paid service can be freed in 0.5 h.")
    expect freed_services(tab) == ["Video $1,200"]

    ask_for(tab, "10")
    expect freed_services(tab) == ["Database $600", "Search $100", "Tiles $900"]
  })
}

// ## Suggestions on larger desks

fn says_it_guessed(tab: BrowserTab) -> Bool { tab.screen().contains("a better set may exist") }

fn expect_ticked(tab: BrowserTab, count: Str, figures: Str, freed: List<Text>) {
  expect tab.texts(css(".preview summary")) == ["{count} ticked"]
  expect saving(tab).starts_with(figures)
  expect tab.texts(css(".freed li > div")) == freed
}

// README.md walks through this one, with the same figures.
test "on the sample desk, ten hours of freezing take $729 off the monthly bill" {
  play(() => {
    tab = sample_desk().open_tab("/")
    expect bill(tab)[..2]
      == ["Monthly bill $7,308.99 $87,707.88 a year", "Unused $95 can be shut down now"]
    ask_for(tab, "10")
    freed: List<Text> = ["Live scores feed", "Quiz backend"]
    expect_ticked(tab, "5 pieces", "$729 a month | $8,748 a year, for 10 h", freed)
    [missed] = still_paid_for(tab) else panic("just one service is missed")
    expect missed.starts_with("Legacy app server, $760") and missed.ends_with(" +32 h")

    for button in ["Mark frozen", "Yes, mark frozen"] { tab.click(button) }
    expect bill(tab)[1] == "Unused $824 can be shut down now"
    for name in freed {
      tab.click("Shut down {name}")
      tab.click("Shut it down")
    }

    expect bill(tab)[..2]
      == ["Monthly bill $6,579.99 $78,959.88 a year", "Unused $95 can be shut down now"]
    expect bill(tab)[4] == "No longer paid $729 $8,748 a year"
  })
}

test "on the sample desk, a suggestion saves the most that its hours can" {
  play(() => {
    tab = sample_desk().open_tab("/")
    ask_for(tab, "24")
    expect_ticked(tab, "6 pieces", "$2,430 a month | $29,160 a year, for 22.5 h", [
      "Elections database",
      "Map tile server",
    ])
    expect not says_it_guessed(tab)

    ask_for(tab, "61")
    expect_ticked(tab, "11 pieces", "$4,644.99 a month | $55,739.88 a year, for 61 h", [
      "Geocoding API",
      "Live scores feed",
      "Map tile server",
      "Panorama hosting",
      "Video streaming",
    ])
    expect not says_it_guessed(tab)
  })
}

test "on the sample desk, a suggestion goes round a protected piece" {
  play(() => {
    tab = sample_desk().open_tab("/")
    _ = editor_protecting("Election night 2012")
    wait(5s)
    for hours in ["24", "2"] {
      ask_for(tab, hours)
      expect_ticked(tab, "7 pieces", "$2,315 a month | $27,780 a year, for 21 h", [
        "Geocoding API",
        "Live scores feed",
        "Map tile server",
      ])
    }

    expect tab.is_visible("No paid service can be freed in 2 h.")
  })
}

// Eighteen paid services fit in 10 hours, and the five cheapest are all on one piece.
fn crowded_desk() -> TestClient {
  var services = "Name,Cost\nA,900\nB,900\nC,900\nD,900\nE,900"
  var pieces = "Title,Hours,Services\nShared,10,A;B;C;D;E"
  for number in 1..=13 {
    services.add("\nLarge {number},1000")
    pieces.add("\nOwn {number},10,Large {number}")
  }

  imported_desk(services, pieces)
}

fn imported_desk(services: Str, pieces: Str) -> TestClient {
  (dev, _) = invited("dev", :developer)
  _ = dev.send(Server.importing.add_services(services))
  _ = dev.send(Server.importing.add_pieces(pieces))
  dev
}

test "the page says that a better set may exist only if more than 16 paid services fit" {
  play(() => {
    (tab, editor) = (crowded_desk().open_tab("/"), invited("edith", :editor).0)
    for fitting in [18, 17, 16] {
      ask_for(tab, "10")
      expect_ticked(tab, "1 piece", "$4,500 a month", ["A", "B", "C", "D", "E"])
      expect says_it_guessed(tab) == (fitting > 16)

      piece = find_piece(editor, "Own {19 - fitting}")
      editor.send(Server.protections.protect(piece.id, "Readers rely on it."))
      wait(5s)
    }
  })
}

test "it says so for as long as the suggested ticks are unchanged" {
  play(() => {
    tab = crowded_desk().open_tab("/")
    ask_for(tab, "10")
    ask_for(tab, "2")
    for link in ["Plans", "Planner"] { tab.click(link) }
    expect says_it_guessed(tab)
    tab.click(each("Clear", "Tick every piece on Large 1"))
    expect not says_it_guessed(tab)
  })
}

test "a guess can save less than half of what the best set would" {
  play(() => {
    var services = "Name,Cost", pieces = "Title,Hours,Services"
    for n in 1..=10 {
      services.add("\nOwn {n},50\nA{n},40\nB{n},40\nC{n},40")
      pieces.add("\nSingle {n},1,Own {n}\nTriple {n},1,A{n};B{n};C{n}")
    }

    tab = imported_desk(services, pieces).open_tab("/")
    ask_for(tab, "10")
    expect saving(tab).starts_with("$570 a month") and says_it_guessed(tab)
    for button in ["Clear", "By piece"] { tab.click(button) }
    for n in 1..=10 { tab.click("Tick Triple {n}") }
    expect saving(tab).starts_with("$1,200 a month | $14,400 a year, for 10 h")
  })
}

// ## Services that need others
// These start from `layered_desk`.

test "a service is ranked by the pieces that depend on it, each counted once" {
  play(() => {
    tab = layered_desk().open_tab("/")
    expect bill(tab)[..2]
      == ["Monthly bill $8,778.99 $105,347.88 a year", "Unused $95 can be shut down now"]
    rows = table_rows(tab)
    at = rows.find_where(it => it.starts_with("Apps database")) else panic("it isn't ranked")
    expect rows[at]
      == "Apps database 6 live pieces · also frees Quiz backend, Legacy app server $1,410 39.5 h $35.70"
    expect rows[at - 1].starts_with("Geocoding API") and rows[at + 1].starts_with("Quiz backend")
    expect rows.last() is some(last)
      and last.starts_with("Backup storage 9 live pieces")
      and last.ends_with("$60 50.5 h $1.19")

    for (name, figure) in [("Apps database", "$2,359"), ("Backup storage", "$3,399")] {
      tab.click("Tick every piece on {name}")
      expect saving(tab).starts_with("{figure} a month")
      tab.click("Clear")
    }
  })
}

test "the preview and a suggestion follow needs to any depth" {
  play(() => {
    tab = layered_desk().open_tab("/")
    tab.click("Tick every piece on Legacy app server")
    expect saving(tab).starts_with("$760 a month | $9,120 a year, for 37 h")
    quizzes = "“Draw the unemployment line” and “How well do you know the harbor?”"
    expect still_paid_for(tab) == [
      "Apps database, $1,410 Still used by {quizzes} +2.5 h",
      "Quiz backend, $189 Still used by {quizzes} +2.5 h",
      "Search cluster, $640 Still used by “City salaries 2014” +3 h",
      "Backup storage, $60 Still used by “Draw the unemployment line”, “Election night 2012” and 3 more +13.5 h",
    ]

    ask_for(tab, "56")
    expect_ticked(tab, "12 pieces", "$4,579 a month | $54,948 a year, for 56 h", [
      "Apps database",
      "Backup storage",
      "Elections database",
      "Legacy app server",
      "Live scores feed",
      "Quiz backend",
      "Search cluster",
    ])
  })
}

test "a protection holds all that its piece depends on, and any need that's added" {
  play(() => {
    dev = layered_desk()
    cuts = ["Legacy app server", "Apps database"].map(name => needing(dev, name, []))
    _ = editor_protecting("Look up your school")
    tab = dev.open_tab("/")
    expect bill(tab)[3] == "Held $2,870 by protected pieces"
    expect tab.texts(css("tbody tr:has(.badge.warning) a"))
      == ["Apps database", "Legacy app server", "Search cluster", "Backup storage"]
    for cut in cuts {
      expect dev.send(cut) fails e and e.message.starts_with("“Look up your school” is protected")
    }

    set_needs(dev, "Quiz backend", [])
    set_needs(dev, "Legacy app server", ["Apps database", "Reader polls"])
    wait(5s)
    expect bill(tab)[1] == "Unused $0 can be shut down now"
    expect bill(tab)[3] == "Held $2,965 by protected pieces"
  })
}

test "an unused service doesn't stop what it needs from being saved, but has to go first" {
  play(() => {
    dev = layered_desk()
    set_needs(dev, "Reader polls", ["Live scores feed"])
    expect history_lines(dev.open_tab("/history"))[..2]
      == ["devika edited Reader polls", "devika edited Elections database"]
    tab = dev.open_tab("/")
    expect table_rows(tab)[0] == "Reader polls No live piece uses it $95 Shut down"
    tab.click("Tick every piece on Live scores feed")
    expect saving(tab).starts_with("$540 a month")
    for button in ["Mark frozen", "Yes, mark frozen"] { tab.click(button) }

    waiting = "Waits for Reader polls to be shut down"
    for reader in [copy tab, invited("vi").0.open_tab("/")] {
      expect table_rows(reader)[0] == "Live scores feed {waiting} $540 Unused"
    }

    tab.click("Live scores feed")
    expect tab.texts(css("main .alert")) == ["{waiting}."]
    expect header_buttons(tab) == ["Edit", "Replace"]
    dev.send(shutting_down(dev, "Reader polls"))
    wait(5s)
    expect tab.count(css("main .alert")) == 0
    expect header_buttons(tab) == ["Edit", "Shut down"]
  })
}
