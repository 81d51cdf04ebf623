import test_tabs { css }
import server/scenarios
import ./main { play }
import ./testing/accounts { invited }
import ./testing/actions { deleting, editor_protecting, freezing, shutting_down }
import ./testing/desks { small_desk }
import ./testing/lookups { find_service }
import ./testing/screens { stats, table_rows }

with scenarios

test "a developer lists a service, and is told of each mistake" with test_tabs {
  play(() => {
    tab = invited("dev", :developer).0.open_tab("/services")
    expect tab.is_visible("No services have been listed yet.")
    tab.click("Add a service")
    tab.type("Name", "Tiles")
    tab.type("Dollars a month", "-5")
    tab.click("Add")
    expect tab.is_visible("Enter a cost from $0 to $10,000,000.")
    tab.type("Dollars a month", "1200.50")
    tab.click("Add")
    expect tab.texts(css("tbody td")) == ["Tiles", "Unused", "0", "0", "$1,200.50"]

    tab.click("Add a service")
    tab.type("Name", " TILES ")
    tab.type("Dollars a month", "3")
    tab.click("Add")
    expect tab.is_visible("There's already a service called Tiles.")
  })
}

test "a service is deleted only if no piece lists it" {
  play(() => {
    dev = small_desk()
    expect dev.send(deleting(dev, "Search")) fails e
      and e.message == "“School finder” lists Search, so it can't be deleted."
    call = deleting(dev, "Polls")
    dev.send(call)
    expect dev.send(call) fails e and e.message == "That service has been deleted."
  })
}

test "the list and each service's screen show where it stands" with test_tabs {
  play(() => {
    (dev, editor) = (small_desk(), editor_protecting("Election night"))
    dev.send(freezing(dev, ["School finder"]))
    dev.send(shutting_down(dev, "Polls"))
    tab = editor.open_tab("/services")
    expect not tab.is_visible("Add a service")
    expect table_rows(tab) == [
      "Video Held 1 0 $1,200",
      "Tiles In use 2 0 $900",
      "Database In use 1 1 $600",
      "Search Unused 0 1 $100",
      "Polls Shut down 0 0 $50",
    ]

    tab.click("Database")
    expect stats(tab) == [
      "Monthly cost $600 $7,200 a year",
      "Live pieces 1",
      "Time to freeze them 2 h",
      "Each hour saves $300 a month",
    ]
    expect tab.texts(css("tbody a")) == ["Rent map", "School finder"]
  })
}

test "a developer corrects a cost, shuts the service down, and takes that back" with test_tabs {
  play(() => {
    tab = small_desk().open_tab("/services")
    tab.click("Polls")
    tab.click("Edit")
    tab.type("Dollars a month", "75")
    tab.click("Save")
    tab.click("Shut down Polls")
    tab.click("Shut it down")
    expect tab.is_visible("Polls is shut down, which takes $900 a year off the bill.")
    expect tab.is_visible("Shut down by dev on Mar 1, 2027.")
    tab.click("Mark as running again")
    expect tab.is_visible("Unused")
    tab.click("Delete")
    tab.click("Delete it")
    expect tab.texts(css("tbody a")) == ["Video", "Tiles", "Database", "Search"]
  })
}

test "a service stays shut down when its cost is corrected" {
  play(() => {
    dev = small_desk()
    dev.send(shutting_down(dev, "Polls"))
    seen = find_service(dev, "Polls")
    details = ServiceDetails { ..seen.details, monthly_cost: 55 }
    _ = dev.send(Server.services.update(seen.id, Edit.of(seen.details, details)))
    expect find_service(dev, "Polls") == Service { ..seen, details }
  })
}
