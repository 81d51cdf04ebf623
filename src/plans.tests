import calls { Seen }
import test_tabs { BrowserTab, css }
import server/scenarios { TestClient, wait }
import ./importing
import ./main { play }
import ./pieces
import ./retiring
import ./protections
import ./testing/accounts { invited, signed_in }
import ./testing/actions { deleting, freezing, restoring, shutting_down }
import ./testing/desks { layered_desk, sample_desk, small_desk }
import ./testing/lookups { desk_seen_by, find_piece }
import ./testing/screens { freed_services, stats, table_rows }

with scenarios

test "an editor reviews a developer's plan, whose figures follow the desk" with test_tabs {
  play(() => {
    dev = small_desk()
    tab = dev.open_tab("/plans")
    expect tab.is_visible("No plans have been saved")
    tab.click("Planner")
    tab.click("Tick every piece on Database")
    tab.click("Tick every piece on Tiles")
    tab.click("Save as a plan")
    tab.type("Name", "Spring")
    tab.click("Save")
    expect stats(tab) == [
      "Still to save each month $1,600 Database, Search, Tiles",
      "Work left 7 h 3 pieces",
      "Frozen 0 of 3",
    ]

    dev.send(freezing(dev, ["Rent map"]))
    review = invited("edith", :editor).0.open_tab(tab.address())
    expect not review.is_visible("Delete")
    review.click("Protect Flood map")
    review.type("Why must it stay interactive?", "It's flood season.")
    review.click("Protect it")
    expect stats(review) == [
      "Still to save each month $700 Database, Search",
      "Work left 1 h 1 piece",
      "Frozen 1 of 3",
    ]

    review.click("Plans")
    expect review.texts(css("article > *")).filter(it => not it.is_empty()) == [
      "Spring Saved by dev on Mar 1, 2027.",
      "$700 a month still to save, for 1 h of work.",
      "1 of 3 frozen 1 protected",
    ]

    expect (review.attribute(css("article .bar > span"), "style") else "").contains("33%")
    review.click("Spring")
    review.click("Open in the planner")
    expect freed_services(review) == ["Database $600", "Search $100"]
    expect review.is_visible("Protected, so left out: “Flood map”.")

    tab.click("Delete")
    tab.click("Delete it")
    expect tab.is_visible("No plans have been saved")
  })
}

test "a viewer can't save a plan, and only its author or an admin can delete one" {
  play(() => {
    dev = small_desk()
    adding = Server.plans.add([find_piece(dev, "Rent map").id], "Spring")
    expect invited("vi").0.send(adding) fails e and e.kind is :forbidden
    removing = Server.plans.delete(dev.send(adding))
    for other in [invited("edith", :editor).0, invited("dan", :developer).0] {
      expect other.send(removing) fails e
        and e.message
          == "Only the developer or editor who saved a plan, or an admin, can delete it."
    }

    signed_in("admin").send(removing)
    expect dev.send(removing) fails e and e.message == "That plan has been deleted."
    expect dev.send(Server.plans.add([], "Empty")) fails e and e.kind is :invalid
    expect dev.send(Server.plans.add(["gone"], "Stale")) fails e and e.kind is :invalid
  })
}

test "a plan's figures leave out its deleted pieces" with test_tabs {
  play(() => {
    dev = sample_desk()
    titles: [Str] = ["Marathon tracker 2018", "Every shot of the title run"]
    (page, list) = (dev.open_tab("/plans/{save_plan(dev, titles)}"), dev.open_tab("/plans"))
    expect_left(page, "$540 Live scores feed", "2.5 h 2 pieces")

    dev.send(Server.pieces.delete(Seen.of(find_piece(dev, titles[0]))))
    expect_ready(page, list, [], none)
    expect_left(page, "$540 Live scores feed", "1.5 h 1 piece")
    expect stats(page).last() == "Frozen 0 of 1" and list.is_visible("0 of 1 frozen")

    dev.send(Server.pieces.delete(Seen.of(find_piece(dev, titles[1]))))
    expect_ready(page, list, [], none)
    expect_left(page, "$0", "0 h 0 pieces")
    expect page.is_visible("Its pieces have all been deleted.")
    expect list.is_visible("Nothing is left to freeze.")
  })
}

// ## Services that are ready to shut down

fn save_plan(dev: TestClient, titles: [Str]) -> Text {
  dev.send(Server.plans.add(titles.map(title => find_piece(dev, title).id), "Spring"))
}

// Reads a plan's page and its card. `total` is none if they shouldn't speak of shutting down.
fn expect_ready(page: BrowserTab, list: BrowserTab, services: List<Text>, total: Str?) {
  wait(5s)
  expect page.texts(css(".ready li")) == services
  if total is some(figure) {
    expect stats(page).has("Ready to shut down {figure} still paid each month")
    expect list.texts(css("article p")).has("{figure} a month ready to shut down.")
  } else {
    expect not (page.screen() + list.screen()).lower_ascii().contains("shut down")
  }
}

fn expect_left(page: BrowserTab, to_save: Str, work: Str) {
  expect stats(page).has("Still to save each month {to_save}")
  expect stats(page).has("Work left {work}")
}

test "a plan shows the services that its frozen pieces have left running" with test_tabs {
  play(() => {
    dev = sample_desk()
    titles: [Str] = [
      "Marathon tracker 2018",
      "Every shot of the title run",
      "How well do you know the harbor?",
      "Draw the unemployment line",
      "Balance the city budget",
    ]

    id = save_plan(dev, titles)
    reader = if each(false, true) { invited("vi").0 } else { dev }
    (page, list) = (reader.open_tab("/plans/{id}"), reader.open_tab("/plans"))
    expect_ready(page, list, [], none)
    expect_left(page, "$729 Live scores feed, Quiz backend", "10 h 5 pieces")

    dev.send(freezing(dev, titles[..2]))
    expect_ready(page, list, ["Live scores feed $540"], "$540")
    expect_left(page, "$189 Quiz backend", "7.5 h 3 pieces")

    dev.send(freezing(dev, titles[2..]))
    expect_ready(page, list, ["Live scores feed $540", "Quiz backend $189"], "$729")
    expect_left(page, "$0", "0 h 0 pieces")

    dev.send(shutting_down(dev, "Live scores feed"))
    expect_ready(page, list, ["Quiz backend $189"], "$189")

    dev.send(Server.retiring.thaw(Seen.of(find_piece(dev, "Draw the unemployment line"))))
    expect_ready(page, list, [], none)
    expect_left(page, "$189 Quiz backend", "1.5 h 1 piece")
  })
}

test "a service that's ready links to where it's shut down, even if it's free" with test_tabs {
  play(() => {
    dev = small_desk()
    _ = dev.send(Server.importing.add_services("Name,Cost\nFonts,0"))
    _ = dev.send(Server.importing.add_pieces("Title,Hours,Services\nQuiz,1,Fonts"))
    id = save_plan(dev, ["Quiz"])
    dev.send(freezing(dev, ["Quiz"]))
    (page, list) = (dev.open_tab("/plans/{id}"), dev.open_tab("/plans"))
    expect_ready(page, list, ["Fonts $0"], "$0")

    page.click(css(".ready a"))
    for button in ["Shut down Fonts", "Shut it down"] { page.click(button) }
    page.back()
    expect_ready(page, list, [], none)
  })
}

test "a plan lists its ready services in an order in which they can be shut down" with test_tabs {
  play(() => {
    dev = layered_desk()
    titles: [Str] = [
      "Look up your school",
      "Police misconduct records",
      "Restaurant inspections",
      "Balance the city budget",
      "How well do you know the harbor?",
      "Draw the unemployment line",
    ]

    id = save_plan(dev, titles)
    dev.send(freezing(dev, titles))
    (page, list) = (dev.open_tab("/plans/{id}"), dev.open_tab("/plans"))
    planner = dev.open_tab("/")
    both = "Waits for Legacy app server and Quiz backend to be shut down"
    expect_ready(
      page,
      list,
      ["Legacy app server $760", "Quiz backend $189", "Apps database {both} $1,410"],
      "$2,359",
    )
    expect table_rows(planner).has("Apps database {both} $1,410 Unused")
    expect table_rows(planner)
      .any(it => it.starts_with("Backup storage 3 live pieces") and it.contains("$60 11 h"))
    expect dev.send(shutting_down(dev, "Apps database")) fails e and e.kind is :invalid

    dev.send(shutting_down(dev, "Legacy app server"))
    one = "Waits for Quiz backend to be shut down"
    expect_ready(page, list, ["Quiz backend $189", "Apps database {one} $1,410"], "$1,599")
    expect table_rows(planner).has("Apps database {one} $1,410 Unused")
    expect dev.send(shutting_down(dev, "Apps database")) fails e
      and e.message.starts_with("Quiz backend is running")

    dev.send(shutting_down(dev, "Quiz backend"))
    expect_ready(page, list, ["Apps database $1,410"], "$1,410")
    for button in ["Shut down Apps database", "Shut it down"] { planner.click(button) }
    expect_ready(page, list, [], none)

    expect dev.send(deleting(dev, "Apps database")) fails e
      and e.message.ends_with("needs Apps database, so that can't be deleted.")
    expect dev.send(restoring(dev, "Legacy app server")) fails e
      and e.message.starts_with("Apps database has been shut down")
    for name in ["Apps database", "Legacy app server"] { dev.send(restoring(dev, name)) }
  })
}

type Fate = frozen | frozen_and_planned | live | live_and_planned | protected_and_planned
data Progress { fates: [Fate; 4], tries_shutting_down: [Bool; 5] }

test "however far a plan has got, it shows each running service that it has left unused" (
  progress: Progress,
) with test_tabs {
  set_time_limit(120s)
  play(() => {
    (dev, editor) = (small_desk(), invited("edith", :editor).0)
    before = desk_seen_by(dev)
    var planned = List<Text>(), listed = Set<Text>(), in_use = Set<Text>()
    for at, piece in before.pieces {
      fate = progress.fates[at]
      is_planned = fate is not (:frozen | :live)
      is_frozen = fate is :frozen | :frozen_and_planned
      if is_planned { planned.push(piece.id) }
      if is_frozen { dev.send(freezing(dev, [piece.details.title])) }
      if fate is :protected_and_planned { editor.send(Server.protections.protect(piece.id, "No.")) }
      for id in piece.details.service_ids {
        if is_planned { listed.add(id) }
        if not is_frozen { in_use.add(id) }
      }
    }

    if planned.is_empty() { return }
    var expected = List<Text>(), dollars = 0
    for at, service in before.services {
      if in_use.has(service.id) { continue }
      (name, cost) = (service.details.name, service.details.monthly_cost.units / 100)
      if progress.tries_shutting_down[at] {
        dev.send(shutting_down(dev, name))
      } else if listed.has(service.id) {
        expected.push("{name} ${cost.with_commas()}")
        dollars += cost
      }
    }

    id = dev.send(Server.plans.add(planned, "Spring"))
    total: Text? = if expected.is_empty() { none } else { "${dollars.with_commas()}" }
    expect_ready(dev.open_tab("/plans/{id}"), dev.open_tab("/plans"), expected, total)
  })
}
