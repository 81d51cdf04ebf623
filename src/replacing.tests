import calls { Edit, ExportCall }
import tasks
import test_tabs { BrowserTab, css }
import server/scenarios { TestClient, wait }
import ./main { play }
import ./plans
import ./protections
import ./testing/accounts { invited, signed_in }
import ./testing/actions {
  add_piece, add_service, deleting, editor_protecting, freezing, moving_on, set_needs,
  shutting_down,
}
import ./testing/desks { sample_desk, small_desk }
import ./testing/lookups {
  desk_seen_by, find_piece, find_service, needs_of, newest_entries, services_of,
}
import ./testing/screens {
  bill, header_buttons, history_lines, listed_under, open_piece, open_service, saving, stats,
  table_rows,
}

with scenarios

test swapped {
  ["a", "old", "b"], "old", "new"        => ["a", "new", "b"]
  ["old", "a", "new"], "old", "new"      => ["new", "a"]
  ["new", "a", "old"], "old", "new"      => ["new", "a"]
  ["old", "a", "old", "a"], "old", "new" => ["new", "a", "a"]
}

// The sample desk, with a database that two services need, and two cheaper services to move to.
fn moving_desk() -> TestClient {
  dev = sample_desk()
  _ = add_service(dev, "Apps database", 1_410)
  _ = add_service(dev, "Managed database", 500)
  _ = add_service(dev, "Static tiles", 40)
  for name in ["Legacy app server", "Quiz backend"] { set_needs(dev, name, ["Apps database"]) }
  dev
}

// The call that would replace a service, from a dialog that's opened now.
fn replacing(dev: TestClient, old_name: Str, new_name: Str) -> ExportCall<()> {
  (old_id, new_id) = (find_service(dev, old_name).id, find_service(dev, new_name).id)
  Server.replacing.replace(old_id, Seen.of(moving_on(desk_seen_by(dev), old_id)), new_id)
}

// Makes the call, and returns the name in each entry that it adds to the history.
fn edits_made_by(dev: TestClient, call: ExportCall<()>) -> List<Text> {
  last = newest_entries(dev)[0]
  dev.send(call)
  added = newest_entries(dev).filter(it => it.id > last.id)
  expect added.all(it => it.deed is :edited)
  added.map(it => it.subject.name).sorted()
}

fn expect_refused(client: TestClient, call: ExportCall<()>, message: Str) {
  before = (desk_seen_by(client), newest_entries(client))
  expect client.send(call) fails e and e.message == message
  expect (desk_seen_by(client), newest_entries(client)) == before
}

const maps: List<Text> = [
  "Every pothole reported last winter",
  "How your precinct voted in 2016",
  "Is your street in the flood zone?",
  "Where rents rose fastest",
]

test "each live piece lists the new service in the old one's place, and that's all" {
  play(() => {
    dev = moving_desk()
    var expected = desk_seen_by(dev)
    (old_id, new_id) =
      (find_service(dev, "Map tile server").id, find_service(dev, "Static tiles").id)
    for edit piece in expected.pieces {
      if maps.has(piece.details.title) {
        expect piece.details.service_ids[0] == old_id
        piece.details.service_ids[0] = new_id
      }
    }

    expect edits_made_by(dev, replacing(dev, "Map tile server", "Static tiles")) == maps
    expect desk_seen_by(dev) == expected
    expect services_of(dev, maps[1]) == ["Static tiles", "Elections database"]
    dev.send(shutting_down(dev, "Map tile server"))
  })
}

test "the services that directly need the old one move, and the pieces above them don't" {
  play(() => {
    (dev, admin) = (moving_desk(), signed_in("admin"))
    set_needs(dev, "Reader polls", ["Quiz backend"])
    set_needs(dev, "Quiz backend", ["Managed database", "Apps database"])
    before = desk_seen_by(dev)
    expect edits_made_by(admin, replacing(admin, "Apps database", "Managed database"))
      == ["Legacy app server", "Quiz backend"]
    for name in ["Legacy app server", "Quiz backend"] {
      expect find_service(dev, name).details.needed_ids
        == [find_service(dev, "Managed database").id]
    }

    expect desk_seen_by(dev).pieces == before.pieces
    expect needs_of(dev, "Reader polls") == ["Quiz backend"]
  })
}

test "a piece that had both services lists the new one once" {
  play(() => {
    dev = moving_desk()
    expect edits_made_by(dev, replacing(dev, "Quiz backend", "Legacy app server")).size == 3
    expect services_of(dev, "Balance the city budget") == ["Legacy app server"]
    expect needs_of(dev, "Quiz backend") == ["Apps database"]
  })
}

test "the old service passes on none of its needs, and can be replaced by one of them" {
  play(() => {
    (dev, name) = (moving_desk(), each("Static tiles", "Apps database"))
    dev.send(replacing(dev, "Quiz backend", name))
    expect needs_of(dev, "Quiz backend") == ["Apps database"] and needs_of(dev, name).is_empty()
  })
}

test "a frozen piece keeps the old service, which can then be shut down but not deleted" {
  play(() => {
    dev = moving_desk()
    dev.send(freezing(dev, [maps[0]]))
    expect edits_made_by(dev, replacing(dev, "Map tile server", "Static tiles")) == maps[1..]
    expect services_of(dev, maps[0]) == ["Map tile server"]
    expect_refused(
      dev,
      deleting(dev, "Map tile server"),
      "“{maps[0]}” lists Map tile server, so it can't be deleted.",
    )
    dev.send(shutting_down(dev, "Map tile server"))
  })
}

fn retire_quizzes(dev: TestClient) {
  dev.send(freezing(dev, [
    "Balance the city budget",
    "Draw the unemployment line",
    "How well do you know the harbor?",
  ]))
  dev.send(shutting_down(dev, "Quiz backend"))
}

test "a service that's shut down keeps needing the old one" {
  play(() => {
    dev = moving_desk()
    retire_quizzes(dev)
    expect edits_made_by(dev, replacing(dev, "Apps database", "Managed database"))
      == ["Legacy app server"]
    expect needs_of(dev, "Quiz backend") == ["Apps database"]
  })
}

// ## Refusals

test "an editor or a viewer can't replace a service" {
  play(() => {
    (dev, (other, _)) = (moving_desk(), invited("bo", each(:editor, :viewer)))
    call = replacing(dev, "Map tile server", "Static tiles")
    expect_refused(other, call, "Only a developer can do that.")
  })
}

test "a service isn't replaced by itself, or when there's nothing to move" {
  play(() => {
    dev = moving_desk()
    expect_refused(
      dev,
      replacing(dev, "Map tile server", "Map tile server"),
      "Map tile server can't replace itself.",
    )
    expect_refused(
      dev,
      replacing(dev, "Reader polls", "Static tiles"),
      "Nothing uses Reader polls, so there's nothing to move.",
    )
  })
}

test "both services have to be running still" {
  play(() => {
    (dev, (other, _)) = (moving_desk(), invited("dan", :developer))
    late = replacing(dev, "Map tile server", "Static tiles")
    name = each("Static tiles", "Map tile server")
    other.send(replacing(other, "Map tile server", "Reader polls"))
    other.send(shutting_down(other, name))
    expect_refused(dev, late, "{name} has been shut down, so nothing was moved.")
    other.send(deleting(other, name))
    expect_refused(dev, late, "{name} has been deleted, so nothing was moved.")
  })
}

test "nothing moves if a protected piece depends on the old service, at any depth" {
  play(() => {
    dev = small_desk()
    set_needs(dev, "Database", ["Polls"])
    set_needs(dev, "Polls", ["Search"])

    // The piece has Tiles already, and would still lose the other.
    name = each("Database", "Polls", "Search")
    late = replacing(dev, name, "Tiles")
    editor = editor_protecting("Rent map")
    expect_refused(
      dev,
      late,
      "“Rent map” is protected and depends on {name}, so nothing was moved.",
    )
    editor.send(Server.protections.lift(Seen.of(find_piece(dev, "Rent map"))))
    dev.send(late)
  })
}

test "a protected piece doesn't stop a move to its service, or from one above it" {
  play(() => {
    (dev, _) = (small_desk(), editor_protecting("Election night"))
    set_needs(dev, "Tiles", ["Video"])
    expect edits_made_by(dev, replacing(dev, "Tiles", "Video")) == ["Flood map", "Rent map"]
  })
}

test "a service isn't replaced by one that needs it, directly or through others" {
  play(() => {
    dev = small_desk()
    set_needs(dev, "Video", ["Polls"])
    set_needs(dev, "Polls", ["Tiles"])
    for name in ["Polls", "Video"] {
      expect_refused(
        dev,
        replacing(dev, "Tiles", name),
        "{name} needs Tiles, directly or through others, so it would end up needing itself.",
      )
    }
  })
}

const look_again = "so nothing was moved. Look again, and then confirm."

test "it's refused if other pieces or services would move than were shown" {
  play(() => {
    dev = small_desk()
    shown_two = replacing(dev, "Tiles", "Video")
    set_needs(dev, "Polls", ["Tiles"])
    expect_refused(dev, shown_two, "Polls would now move too, {look_again}")

    shown_three = replacing(dev, "Tiles", "Video")
    dev.send(shutting_down(dev, "Polls"))
    expect_refused(dev, shown_three, "Polls would no longer move, {look_again}")
    dev.send(Server.pieces.delete(Seen.of(find_piece(dev, "Flood map"))))
    expect_refused(dev, shown_two, "“Flood map” would no longer move, {look_again}")

    // There are two again, but not the same two.
    add_piece(dev, "Fire map", 1, [find_service(dev, "Tiles").id])
    expect_refused(dev, shown_two, "“Fire map” would now move too, {look_again}")
  })
}

test "other edits to what's moving don't stop it, and aren't undone" {
  play(() => {
    dev = small_desk()
    set_needs(dev, "Polls", ["Tiles"])
    (late, seen) = (replacing(dev, "Tiles", "Video"), find_piece(dev, "Flood map"))
    renamed = PieceDetails { ..seen.details, title: "Water map", hours: 9 }
    _ = dev.send(Server.pieces.update(seen.id, Edit.of(seen.details, renamed)))
    set_needs(dev, "Polls", ["Tiles", "Search"])
    expect edits_made_by(dev, late) == ["Polls", "Rent map", "Water map"]
    expect find_piece(dev, "Water map").details.hours == 9
    expect needs_of(dev, "Polls") == ["Video", "Search"]
  })
}

// ## Crashes and races

test "a replacement is made in full or not at all, even if the server crashes or its disk fails" {
  play(() => {
    dev = small_desk()
    set_needs(dev, "Polls", ["Tiles"])
    (same_call, call) = (dev.with_header("idempotency-key", "k1"), replacing(dev, "Tiles", "Video"))
    (before, entry_count) = (desk_seen_by(dev), newest_entries(dev).size)
    _ = simulate(() => same_call.post_call(call))
    halfway = desk_seen_by(dev)
    same_call.send(call)
    expect halfway == before or halfway == desk_seen_by(dev)
    expect services_of(dev, "Flood map") == ["Video"] and needs_of(dev, "Polls") == ["Video"]
    expect newest_entries(dev).size == entry_count + 3
  })
}

test "when a replacement races a shutdown of the new service, exactly one of them wins" {
  play(() => {
    dev = small_desk()
    racers = [replacing(dev, "Tiles", "Polls"), shutting_down(dev, "Polls")]
    simulate(only: [], () => {
      won = tasks.map_index(2, i => dev.post_call(racers[i]).status() == 200)
      expect won[0] != won[1] and find_service(dev, "Polls").is_running() == won[0]
      expect services_of(dev, "Flood map")[0] == if won[0] { "Polls" } else { "Tiles" }
    })
  })
}

test "when two people replace the same service, everything goes where the winner chose" {
  play(() => {
    (dev, (other, _)) = (small_desk(), invited("dan", :developer))
    racers = [
      (copy dev, replacing(dev, "Tiles", "Polls")),
      (copy other, replacing(other, "Tiles", "Video")),
    ]
    simulate(only: [], () => {
      won = tasks.map_index(2, i => racers[i].0.post_call(racers[i].1).status() == 200)
      (winner, loser) = if won[0] { ("Polls", 1) } else { ("Video", 0) }
      expect services_of(dev, "Flood map") == [winner]
      expect services_of(dev, "Rent map") == [winner, "Database"]
      expect not won[loser]
      expect_refused(dev, racers[loser].1, "Nothing uses Tiles, so there's nothing to move.")
    })
  })
}

test "when a replacement races a protection, it's accepted only if it came first" {
  play(() => {
    (dev, (editor, _)) = (small_desk(), invited("edith", :editor))
    racers = [
      (copy dev, replacing(dev, "Tiles", "Polls")),
      (copy editor, Server.protections.protect(find_piece(dev, "Rent map").id, "Wait!")),
    ]
    simulate(only: [], () => {
      won = tasks.map_index(2, i => racers[i].0.post_call(racers[i].1).status() == 200)
      expect won[1] and newest_entries(dev)[0].deed is :protected(_)
      for title in ["Flood map", "Rent map"] {
        expect services_of(dev, title)[0] == if won[0] { "Polls" } else { "Tiles" }
      }
    })
  })
}

// ## Through the page

const new_service_field = "Replace it with"

fn choosing(dev: TestClient, old_name: Str, new_name: Str) -> BrowserTab {
  tab = open_service(dev, old_name)
  tab.click("Replace")
  tab.type(new_service_field, new_name)
  tab.click(css("[role=option]", text: new_name))
  tab
}

fn shown_moving(tab: BrowserTab) -> List<Text> { tab.texts(css(".moving h3, .moving li")) }

fn expect_figures(dev: TestClient, name: Str, pieces: Int, hours: Str, rate: Str) {
  expect stats(open_service(dev, name))[1..]
    == ["Live pieces {pieces}", "Time to freeze them {hours} h", "Each hour saves {rate} a month"]
}

fn expect_bill(dev: TestClient, unused: Str) {
  expect bill(dev.open_tab("/"))[..2]
    == ["Monthly bill $9,258.99 $111,107.88 a year", "Unused {unused} can be shut down now"]
}

// Returns what the preview says.
fn tick_row(dev: TestClient, name: Str) -> Text {
  tab = dev.open_tab("/")
  tab.click("Tick every piece on {name}")
  saving(tab)
}

test "a developer sees which pieces will move, and the figures and plans follow" with test_tabs {
  play(() => {
    dev = moving_desk()
    expect_bill(dev, "$635")
    plan_id = dev.send(Server.plans.add(maps.map(it => find_piece(dev, it).id), "Maps"))
    plan = dev.open_tab("/plans/{plan_id}")
    expect stats(plan)[0] == "Still to save each month $1,450 Map tile server"

    tab = choosing(dev, "Map tile server", "Static tiles")
    expect shown_moving(tab)[0] == "4 pieces will move" and shown_moving(tab)[1..] == maps
    tab.click("Replace it")
    expect tab.is_visible("Moved 4 pieces off Map tile server.")
    expect shown_moving(tab).is_empty() and header_buttons(tab) == ["Delete", "Edit", "Shut down"]
    expect_figures(dev, "Static tiles", 4, "16.5", "$2.42")
    expect_bill(dev, "$2,045")
    plan.reload()
    expect stats(plan)[0] == "Still to save each month $40 Static tiles"
  })
}

test "a database is replaced under the services that need it" with test_tabs {
  play(() => {
    dev = moving_desk()
    tab = choosing(dev, "Apps database", "Managed database")
    expect shown_moving(tab) == ["2 services will move", "Legacy app server", "Quiz backend"]
    tab.click("Replace it")
    expect tab.is_visible("Moved 2 services off Apps database.")
    expect tab.is_visible("Unused") and tab.count(css("main .alert")) == 0
    expect_figures(dev, "Managed database", 6, "39.5", "$12.66")
    expect tick_row(dev, "Managed database").starts_with("$1,449 a month")
  })
}

test "two services are merged, and pieces and services are counted apart" with test_tabs {
  play(() => {
    dev = moving_desk()
    is_needed = each(false, true)
    if is_needed { set_needs(dev, "Reader polls", ["Quiz backend"]) }
    tab = choosing(dev, "Quiz backend", "Legacy app server")
    tab.click("Replace it")
    expect tab.is_visible(
      "Moved 3 pieces{if is_needed { " and 1 service" } else { "" }} off Quiz backend."
    )
    expect tab.is_visible("Unused")
    expect tick_row(dev, "Legacy app server")
      .starts_with("$2,170 a month | $26,040 a year, for 39.5 h")
  })
}

test "what's frozen or shut down isn't shown as moving, or offered" with test_tabs {
  play(() => {
    dev = moving_desk()
    retire_quizzes(dev)
    legacy = open_service(dev, "Legacy app server")
    legacy.click("Replace")
    expect shown_moving(legacy) == [
      "3 pieces will move",
      "Look up your school",
      "Police misconduct records",
      "Restaurant inspections",
    ]
    legacy.type(new_service_field, "c")
    expect legacy.texts(css("[role=option]")) == [
      "Elections database", "Geocoding API", "Live scores feed", "Search cluster", "Static tiles",
    ]

    tab = choosing(dev, "Apps database", "Managed database")
    expect shown_moving(tab) == ["1 service will move", "Legacy app server"]
    tab.click("Replace it")
    expect_figures(dev, "Managed database", 3, "32", "$15.63")
    expect header_buttons(tab) == ["Edit", "Shut down"]
  })
}

test "Replace is offered to developers and admins, when there's something to move" with test_tabs {
  play(() => {
    dev = moving_desk()
    for client in [copy dev, signed_in("admin")] {
      expect header_buttons(open_service(client, "Map tile server")) == ["Edit", "Replace"]
    }

    for other in [invited("edith", :editor).0, invited("vi").0] {
      expect header_buttons(open_service(other, "Map tile server")).is_empty()
    }

    expect header_buttons(open_service(dev, "Reader polls")) == ["Delete", "Edit", "Shut down"]
    retire_quizzes(dev)
    expect header_buttons(open_service(dev, "Quiz backend")) == ["Edit", "Mark as running again"]
  })
}

test "a piece that's added meanwhile stops it, until the developer has seen it" with test_tabs {
  play(() => {
    (dev, (other, _)) = (moving_desk(), invited("dan", :developer))
    tab = choosing(dev, "Map tile server", "Static tiles")
    add_piece(other, "Wildfire map", 1, [find_service(other, "Map tile server").id])
    before = desk_seen_by(dev)

    // The page may or may not have heard of it.
    if each(false, true) { wait(5s) }
    tab.click("Replace it")
    expect tab.has_text(css("dialog"), "“Wildfire map” would now move too, {look_again}")
    expect desk_seen_by(dev) == before
    expect shown_moving(tab)[0] == "5 pieces will move" and shown_moving(tab)[5] == "Wildfire map"
    tab.click("Replace it")
    expect tab.is_visible("Moved 5 pieces off Map tile server.")
  })
}

test "the dialog says what has got in the way since it was opened" with test_tabs {
  play(() => {
    dev = moving_desk()
    tab = choosing(dev, "Map tile server", "Static tiles")
    dev.send(shutting_down(dev, "Static tiles"))
    wait(5s)
    tab.click("Replace it")
    expect tab.has_text(css("dialog"), "Static tiles has been shut down, so nothing was moved.")

    _ = editor_protecting(maps[0])
    tab.type(new_service_field, "Reader polls")
    tab.click(css("[role=option]", text: "Reader polls"))
    tab.click("Replace it")
    expect tab.has_text(css("dialog"), "“{maps[0]}” is protected and depends on Map tile server")
  })
}

test "if someone else has moved everything, the dialog says so and keeps its old list"
    with test_tabs {
  play(() => {
    (dev, (other, _)) = (sample_desk(), invited("dan", :developer))
    tab = choosing(dev, "Map tile server", "Reader polls")
    other.send(replacing(other, "Map tile server", "Search cluster"))
    wait(5s)
    tab.click("Replace it")
    expect tab.has_text(css("dialog"), "Nothing uses Map tile server, so there's nothing to move.")
    expect shown_moving(tab)[0] == "4 pieces will move" and shown_moving(tab)[1..] == maps
    expect table_rows(dev.open_tab("/")).has("Reader polls No live piece uses it $95 Shut down")
  })
}

test "a frozen piece keeps what it listed, but what's under that follows a replacement"
    with test_tabs {
  play(() => {
    dev = sample_desk()
    _ = add_service(dev, "Apps database", 1_410)
    _ = add_service(dev, "Managed database", 500)
    set_needs(dev, "Legacy app server", ["Apps database"])
    dev.send(freezing(dev, ["Restaurant inspections"]))
    tab = open_piece(dev, "Restaurant inspections")
    in_use = "Used by 3 other live pieces In use"
    expect listed_under(tab, "Through those services") == ["Apps database {in_use} $1,410 a month"]

    dev.send(replacing(dev, "Apps database", "Managed database"))
    wait(5s)
    expect tab.is_visible("Ran on")
    expect listed_under(tab, "Services") == ["Legacy app server {in_use} $760 a month"]
    expect listed_under(tab, "Through those services") == ["Managed database {in_use} $500 a month"]
  })
}

// ## What a shutdown is said to do

// Returns the page on which a developer has shut down Video streaming, after replacing it.
fn after_replacing_video(dev: TestClient, new_cost: service.MonthlyCost) -> BrowserTab {
  _ = add_service(dev, "New video", new_cost)
  tab = choosing(dev, "Video streaming", "New video")
  for button in ["Replace it", "Shut down Video streaming", "Shut it down"] { tab.click(button) }
  tab
}

test "a shutdown takes its cost off the bill, even if a dearer service replaced it" with test_tabs {
  play(() => {
    dev = sample_desk()
    tab = after_replacing_video(dev, 2_500)
    expect tab.is_visible("Video streaming is shut down, which takes $26,400 a year off the bill.")
    expect history_lines(tab)[0]
      == "devika shut down Video streaming, which took $2,200 a month off the bill"
    figures = bill(dev.open_tab("/"))
    expect figures[0] == "Monthly bill $7,608.99 $91,307.88 a year"
    expect figures[4] == "No longer paid $2,200 $26,400 a year"
  })
}

// The desk can't tell whether a replacement is a new expense.
test "no screen calls a shut-down service's cost a saving, whatever replaced it" with test_tabs {
  play(() => {
    dev = sample_desk()
    (video, river) = (find_service(dev, "Video streaming"), find_piece(dev, "The river that moved"))
    plan_id = dev.send(Server.plans.add([river.id], "River"))
    tab = after_replacing_video(dev, each(0, 2_500))
    var said = tab.texts(css(".toast"))
    for address in [
      "/",
      "/services",
      "/services/{video.id}",
      "/pieces/{river.id}",
      "/plans",
      "/plans/{plan_id}",
      "/history",
    ] {
      tab.visit(address)
      said.append(tab.texts(css("p, li, tr, .stats > div")))
    }

    about_it = said.filter(it => it.contains("$2,200") or it.contains("$26,400"))
    expect not about_it.is_empty()
    expect about_it.filter(it => it.lower_ascii().contains("sav")) == []
  })
}
