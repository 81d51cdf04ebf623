import calls { Edit, ExportCall, Seen }
import tasks
import test_tabs { BrowserTab, css }
import server/scenarios { TestClient }
import ../share/service { ServiceDetails }
import ./main { play }
import ./protections
import ./services
import ./testing/accounts { invited }
import ./testing/actions {
  deleting, editor_protecting, freezing, needing, restoring, set_needs, shutting_down,
}
import ./testing/desks { layered_desk, small_desk }
import ./testing/lookups { desk_seen_by, find_piece, find_service, needs_of, newest_entries }
import ./testing/screens { listed_under, needs_field, open_piece, open_service, table_rows }

with scenarios

fn adding_queue(dev: TestClient, needed: [Str]) -> ExportCall<Text> {
  needed_ids = needed.map(it => find_service(dev, it).id)
  Server.services.add(ServiceDetails { name: "Queue", monthly_cost: 20, needed_ids })
}

test "changing needs is an edit of that service alone, which only a developer can make" {
  play(() => {
    dev = small_desk()
    for other in [invited("edith", :editor).0, invited("vi").0] {
      expect other.send(needing(dev, "Polls", ["Video"])) fails e and e.kind is :forbidden
    }

    (video, earlier) = (find_service(dev, "Video"), newest_entries(dev))
    set_needs(dev, "Polls", ["Video", "Tiles"])
    expect needs_of(dev, "Polls") == ["Video", "Tiles"] and find_service(dev, "Video") == video
    entries = newest_entries(dev)
    expect entries[1..] == earlier
    expect entries[0].subject.name == "Polls" and entries[0].deed is :edited
  })
}

test "services are shut down before what they need, and run again after it" {
  play(() => {
    dev = small_desk()
    _ = dev.send(adding_queue(dev, ["Polls"]))
    expect dev.send(shutting_down(dev, "Polls")) fails e
      and e.message == "Queue is running and needs Polls, so that has to keep running."
    for name in ["Queue", "Polls"] { dev.send(shutting_down(dev, name)) }
    expect needs_of(dev, "Queue") == ["Polls"]

    expect dev.send(restoring(dev, "Queue")) fails e
      and e.message == "Polls has been shut down, so Queue can't run while needing it."
    for name in ["Polls", "Queue"] { dev.send(restoring(dev, name)) }
  })
}

test "only a service that's shut down can be made to need another that is" {
  play(() => {
    dev = small_desk()
    (adding, editing) = (adding_queue(dev, ["Polls"]), needing(dev, "Video", ["Polls"]))
    dev.send(shutting_down(dev, "Polls"))
    expect dev.send(adding) fails e and e.message.starts_with("Polls has been shut down")
    expect dev.send(editing) fails e and e.message.starts_with("Polls has been shut down")

    _ = dev.send(adding_queue(dev, []))
    dev.send(shutting_down(dev, "Queue"))
    set_needs(dev, "Queue", ["Polls", "Video"])
  })
}

test "a needed service isn't deleted, even if what needs it is shut down" {
  play(() => {
    dev = small_desk()
    _ = dev.send(adding_queue(dev, ["Polls"]))
    if each(false, true) { dev.send(shutting_down(dev, "Queue")) }
    expect dev.send(deleting(dev, "Polls")) fails e
      and e.message == "Queue needs Polls, so that can't be deleted."
    for name in ["Queue", "Polls"] { dev.send(deleting(dev, name)) }
  })
}

test "an old form can't bring back a deleted service as a need" {
  play(() => {
    dev = small_desk()
    (adding, editing) = (adding_queue(dev, ["Polls"]), needing(dev, "Video", ["Polls"]))
    dev.send(deleting(dev, "Polls"))
    expect dev.send(adding) fails e
      and e.message == "Polls has been deleted, so Queue can't need it."
    expect dev.send(editing) fails e
      and e.message == "Polls has been deleted, so Video can't need it."
  })
}

test "when a new need races a shutdown or a deletion, exactly one of them wins" {
  play(() => {
    (dev, (other, _)) = (layered_desk(), invited("dan", :developer))
    editing = needing(dev, "Quiz backend", ["Apps database", "Reader polls"])
    ending = each(shutting_down(other, "Reader polls"), deleting(other, "Reader polls"))
    simulate(only: [], () => {
      won = tasks.map_index(2, i => {
        (if i == 0 { dev.post_call(editing) } else { other.post_call(ending) }).status() == 200
      })

      expect won[0] != won[1]
      expect needs_of(dev, "Quiz backend").join(", ")
        == if won[0] { "Apps database, Reader polls" } else { "Apps database" }
      expect desk_seen_by(dev).services.count(it => it.is_running()) == 12 - Int(won[1])
    })
  })
}

test "a service can't need itself, directly or through others, but routes may meet" {
  play(() => {
    dev = small_desk()
    set_needs(dev, "Video", ["Tiles", "Search"])
    for name in ["Tiles", "Search"] { set_needs(dev, name, ["Database"]) }
    before = desk_seen_by(dev)
    expect dev.send(needing(dev, "Database", ["Polls", "Database"])) fails e
      and e.message == "Database can't need itself."
    for name in ["Tiles", "Video"] {
      expect dev.send(needing(dev, "Database", ["Polls", name])) fails e
        and e.message
          == "Database can't need {name}, which needs Database, directly or through others."
    }

    expect desk_seen_by(dev) == before
  })
}

test "backup storage can't need itself, or the app server that's two above it" {
  play(() => {
    (dev, name) = (layered_desk(), each("Backup storage", "Legacy app server"))
    expect dev.send(needing(dev, "Backup storage", [name])) fails e
      and e.message.starts_with("Backup storage can't need")
      and e.message.contains(name)
  })
}

test "services that are shut down can't form a loop either" {
  play(() => {
    dev = small_desk()
    _ = dev.send(adding_queue(dev, ["Polls"]))
    for name in ["Queue", "Polls"] { dev.send(shutting_down(dev, name)) }
    expect dev.send(needing(dev, "Polls", ["Queue"])) fails e
      and e.message.starts_with("Polls can't need Queue")
  })
}

test "when two people each add half of a loop, exactly one of them wins" {
  play(() => {
    (dev, (other, _)) = (layered_desk(), invited("dan", :developer))
    racers = [
      (copy dev, needing(dev, "Geocoding API", ["Panorama hosting"])),
      (copy other, needing(other, "Panorama hosting", ["Geocoding API"])),
    ]
    simulate(only: [], () => {
      statuses = tasks.map_index(2, i => racers[i].0.post_call(racers[i].1).status())
      expect statuses.sorted() == [200, 400]
      expect needs_of(dev, "Geocoding API").is_empty() == (statuses[1] == 200)
      expect needs_of(dev, "Panorama hosting").is_empty() == (statuses[0] == 200)
    })
  })
}

test "needs can be added under a protected piece, and taken off only once that's lifted" {
  play(() => {
    dev = small_desk()
    set_needs(dev, "Video", ["Search", "Polls"])
    set_needs(dev, "Search", ["Polls"])
    set_needs(dev, "Tiles", ["Polls"])
    late = needing(dev, "Search", [])
    editor = editor_protecting("Election night")

    // That the piece has another route to Polls makes no difference.
    expect dev.send(late) fails e
      and e.message
        == "“Election night” is protected and depends on Search, so that has to keep needing Polls."
    expect dev.send(needing(dev, "Video", ["Tiles", "Polls"])) fails e
      and e.message.ends_with("depends on Video, so that has to keep needing Search.")
    set_needs(dev, "Tiles", [])
    set_needs(dev, "Video", ["Polls", "Database", "Search"])

    editor.send(Server.protections.lift(Seen.of(find_piece(dev, "Election night"))))
    _ = dev.send(late)
  })
}

test "when taking off a need races a protection, it's accepted only if it came first" {
  play(() => {
    (dev, (editor, _)) = (small_desk(), invited("edith", :editor))
    set_needs(dev, "Video", ["Polls"])
    cutting = needing(dev, "Video", [])
    protecting = Server.protections.protect(find_piece(dev, "Election night").id, "Wait!")
    simulate(only: [], () => {
      won = tasks.map_index(2, i => {
        (if i == 0 { dev.post_call(cutting) } else { editor.post_call(protecting) }).status() == 200
      })

      expect won[1] and needs_of(dev, "Video").is_empty() == won[0]
      expect newest_entries(dev)[0].deed is :protected(_)
    })
  })
}

// ## Through the page

fn offered(tab: BrowserTab) -> List<Text> {
  tab.click(needs_field)
  tab.texts(css("[role=option]"))
}

fn pick(tab: BrowserTab, name: Str) {
  tab.type(needs_field, name)
  tab.click(css("[role=option]", text: name))
}

test "a developer chooses needs from the running services, and takes one off" with test_tabs {
  play(() => {
    dev = small_desk()
    dev.send(shutting_down(dev, "Polls"))
    tab = dev.open_tab("/services")
    tab.click("Add a service")
    tab.type("Name", "Queue")
    tab.type("Dollars a month", "20")
    expect offered(tab) == ["Database", "Search", "Tiles", "Video"]
    for name in ["Video", "Search"] { pick(tab, name) }
    tab.click("Add")
    expect needs_of(dev, "Queue") == ["Video", "Search"]

    for button in ["Queue", "Edit"] { tab.click(button) }
    tab.press_in(needs_field, "backspace")
    tab.click("Save")
    expect needs_of(dev, "Queue") == ["Video"]
  })
}

test "a service that's shut down is offered every other, and is told of a loop" with test_tabs {
  play(() => {
    dev = small_desk()
    _ = dev.send(adding_queue(dev, ["Polls"]))
    for name in ["Queue", "Polls"] { dev.send(shutting_down(dev, name)) }
    tab = open_service(dev, "Polls")
    tab.click("Edit")
    expect offered(tab) == ["Database", "Queue", "Search", "Tiles", "Video"]
    pick(tab, "Queue")
    tab.click("Save")
    expect tab.has_text(css("dialog"), "Polls can't need Queue, which needs Polls")
  })
}

test "a form that was opened before a protection can't take a need off" with test_tabs {
  play(() => {
    dev = layered_desk()
    tab = open_service(dev, "Apps database")
    tab.click("Edit")
    tab.press_in(needs_field, "backspace")
    _ = editor_protecting("Look up your school")
    tab.click("Save")
    expect tab.has_text(css("dialog"), "“Look up your school” is protected and depends on Apps")
    expect needs_of(dev, "Apps database") == ["Backup storage"]
  })
}

test "a form that was opened earlier doesn't drop a need that's added meanwhile" with test_tabs {
  play(() => {
    dev = small_desk()
    tab = open_service(dev, "Video")
    tab.click("Edit")
    tab.type("Dollars a month", "75")
    set_needs(invited("dan", :developer).0, "Video", ["Polls"])
    test_tabs.wait(5s)

    // The first press only shows the other person's change.
    for _ in 0..2 { tab.click("Save") }
    expect find_service(dev, "Video").details.monthly_cost == 75
    expect needs_of(dev, "Video") == ["Polls"]
  })
}

test "a service's page links to its direct needs both ways, and marks indirect pieces"
    with test_tabs {
  play(() => {
    dev = small_desk()
    set_needs(dev, "Video", ["Tiles"])
    set_needs(dev, "Tiles", ["Database"])
    set_needs(dev, "Database", ["Polls"])
    dev.send(freezing(dev, ["Election night"]))
    tab = open_service(dev, "Database")
    expect listed_under(tab, "Needs") == ["Polls In use $50 a month"]
    expect listed_under(tab, "Needed by") == ["Tiles In use $900 a month"]
    expect tab.texts(css("tbody .titled")) == [
      "Election night Video Through other services",
      "Flood map Tiles Through other services",
      "Rent map Database, Tiles",
      "School finder Database, Search",
    ]

    for link in ["Tiles", "Video"] { tab.click(css("li a", text: link)) }
    expect listed_under(tab, "Needs") == ["Tiles In use $900 a month"]
    expect tab.is_visible("No other service needs it.")
    tab.click("Services")
    expect table_rows(tab).has("Polls In use 3 1 $50")
  })
}

test "a piece's page has the services that it lists apart from the rest" with test_tabs {
  play(() => {
    dev = layered_desk()
    tab = open_piece(dev, "Restaurant inspections")
    expect listed_under(tab, "Services")
      == ["Legacy app server Used by 3 other live pieces In use $760 a month"]
    expect listed_under(tab, "Through those services") == [
      "Apps database Used by 5 other live pieces In use $1,410 a month",
      "Backup storage Used by 8 other live pieces In use $60 a month",
    ]

    tab.click("Backup storage")
    expect tab.texts(css("h1")) == ["Backup storage"]

    // This piece lists a service that it also reaches through the other.
    set_needs(dev, "Legacy app server", ["Quiz backend"])
    budget = open_piece(dev, "Balance the city budget")
    expect budget.texts(css("section[aria-label] li a"))
      == ["Legacy app server", "Quiz backend", "Apps database", "Backup storage"]
  })
}
